// A heap snapshot: its objects, and which of them are pinned or adjacent.

// These limits are far above any real heap's, and keep every total within an Int.
pub const max_objects = 1_000_000
pub const max_object_bytes = 1 << 40

pub type Tag = Int where 0 <= it <= 15
pub type ObjectSize = Int where 1 <= it <= max_object_bytes
pub type Age = Int where it >= 0

// `end` is the first address after the object, and `age` is the epochs since it was last retagged.
// A pinned object can't be retagged.
pub data Object { start: u64, end: u64, tag: Tag, age: Age, is_pinned: Bool = false }
  where start < end and end - start <= max_object_bytes

pub fn Object.size(self) -> ObjectSize { Int(@end - @start) }

pub fn Object.touches(self, next: Object) -> Bool { @end == next.start }

// Whether one of the two has to be retagged in the first epoch.
pub fn Object.clashes_with(self, next: Object) -> Bool { @touches(next) and @tag == next.tag }

// Each list is in order of address, and no two objects overlap.
pub type Snapshot { pub readonly unpinned: List<Object>, pub readonly pinned: List<Object> }
  claim every i in 1..@unpinned.size { @unpinned[i - 1].end <= @unpinned[i].start }
  claim every object in @unpinned { not object.is_pinned }
  claim are_in_order(@pinned) and pins_can_stay(@pinned)
  claim every pin in @pinned {
    pin.is_pinned
      and every object in @unpinned { object.end <= pin.start or pin.end <= object.start }
  }

pub proof fn Snapshot.is_in_order(self) { claim are_in_order(@unpinned) }

// It has each of these objects once, and no others.
pub spec fn Snapshot.has_just(self, objects: [Object]) -> Bool {
  is_permutation(@unpinned + @pinned, objects)
}

pub fn Snapshot.into_objects(take self) -> List<Object> {
  claim result == old @unpinned + old @pinned

  var objects = take @unpinned
  objects.extend(@pinned)
  objects
}

// The next object below `unpinned[i]`, even across a gap, if that's a pinned one.
pub fn Snapshot.pin_before(self, i: Int) -> Object? {
  require 0 <= i < @unpinned.size
  claim every pin in @pinned {
    if pin.end == @unpinned[i].start { result == pin }
  }

  claim if result is some(pin) {
    @pinned.has(pin)
      and pin.end <= @unpinned[i].start
      and (i == 0 or @unpinned[i - 1].end <= pin.start)
  }

  pin = try @pinned.get(@count_pins_below(@unpinned[i]) - 1)
  if i > 0 and @unpinned[i - 1].start > pin.start { none } else { pin }
}

// The same, above it.
pub fn Snapshot.pin_after(self, i: Int) -> Object? {
  require 0 <= i < @unpinned.size
  claim every pin in @pinned {
    if pin.start == @unpinned[i].end { result == pin }
  }

  claim if result is some(pin) {
    @pinned.has(pin)
      and @unpinned[i].end <= pin.start
      and (i + 1 == @unpinned.size or pin.end <= @unpinned[i + 1].start)
  }

  pin = try @pinned.get(@count_pins_below(@unpinned[i]))
  if i + 1 < @unpinned.size and @unpinned[i + 1].start < pin.start { none } else { pin }
}

// Whether `unpinned[i]` has to go in the first epoch, since the object that it clashes with can't.
pub fn Snapshot.clashes_with_pin(self, i: Int) -> Bool {
  require 0 <= i < @unpinned.size
  claim result == any pin in @pinned {
    pin.tag == @unpinned[i].tag and (pin.end == @unpinned[i].start or pin.start == @unpinned[i].end)
  }

  (@pin_before(i) is some(before) and before.clashes_with(@unpinned[i]))
    or (@pin_after(i) is some(after) and @unpinned[i].clashes_with(after))
}

fn Snapshot.count_pins_below(self, object: Object) -> Int {
  claim 0 <= result <= @pinned.size
  claim every at, pin in @pinned { (at < result) == (pin.start < object.start) }

  @pinned.partition_point(pin => pin.start < object.start)
}

// Why a file isn't a snapshot, in words for whoever uploaded it.
pub data Invalid { message: Text }

pub fn Snapshot.new(take objects: List<Object>) -> Snapshot {
  // It has just the objects that it was given. They're only refused if two of them overlap, or if
  // no plan could leave the pinned ones alone.
  claim if succeeds { result.has_just(old objects) }
  claim succeeds == (are_apart(old objects) and pins_can_stay(old objects))

  objects.sort_by(object => object.start)
  for i in 1..objects.size {
    if objects[i - 1].end > objects[i].start {
      starts = "{address_text(objects[i - 1].start)} and {address_text(objects[i].start)}"
      fail Invalid { message: "the objects at {starts} overlap" }
    }
  }

  pinned = objects.filter(object => object.is_pinned)
  check_pins(pinned)
  objects.retain(object => not object.is_pinned)
  Snapshot { unpinned: objects, pinned }
}

// Only a retag would end a tag of 0 or a clash, so no budget or `max_age` can help with these.
fn check_pins(pinned: [Object]) {
  proved require are_in_order(pinned) and every pin in pinned { pin.is_pinned }
  claim succeeds == pins_can_stay(pinned)

  for i, pin in pinned {
    if pin.tag == 0 {
      fail Invalid {
        message: "the pinned object at {address_text(pin.start)} has the reserved tag 0",
      }
    }

    if i > 0 and pinned[i - 1].clashes_with(pin) {
      starts = "{address_text(pinned[i - 1].start)} and {address_text(pin.start)}"
      fail Invalid { message: "the pinned objects at {starts} are adjacent and share a tag" }
    }
  }
}

// No pinned object has tag 0, and no two that are adjacent share a tag.
pub spec fn pins_can_stay(objects: [Object]) -> Bool {
  every pin in objects {
    if pin.is_pinned {
      pin.tag != 0 and every other in objects {
        if other.is_pinned and pin.end == other.start { pin.tag != other.tag }
      }
    }
  }
}

pub spec fn are_apart(objects: [Object]) -> Bool {
  every j in 0..objects.size {
    every i in 0..j {
      objects[i].end <= objects[j].start or objects[j].end <= objects[i].start
    }
  }
}

pub spec fn are_in_order(objects: [Object]) -> Bool {
  every j in 0..objects.size {
    every i in 0..j { objects[i].end <= objects[j].start }
  }
}

pub fn address_text(address: u64) -> Text { "0x{address.hex(1)}" }
