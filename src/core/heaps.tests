// Heaps for the tests, and a slow model of the rules that's written from the documents alone.
import ./plan { Retag }
import ./policy { Policy }
import ./snapshot { Object, Snapshot, Tag }

// Returns objects that lie end to end. Each row is a size, a tag and an age.
pub fn packed_heap(rows: [(Int, Tag, Int)]) -> Snapshot {
  var objects = List<Object>(), start: u64 = 0
  for (size, tag, age) in rows {
    objects.push(Object { start, end: start + u64(size), tag, age })
    start += u64(size)
  }

  Snapshot(objects)
}

// The same, with a gap after each object, so that none clash. Each row is a size and an age.
pub fn spaced_heap(rows: [(Int, Int)]) -> Snapshot {
  var objects = List<Object>(), start: u64 = 0
  for i, (size, age) in rows {
    objects.push(Object { start, end: start + u64(size), tag: 1 + i % 15, age })
    start += u64(size) + 16
  }

  Snapshot(objects)
}

// Each row is a start, an end, a tag, an age and whether it's pinned.
pub fn heap_of(rows: [(u64, u64, Tag, Int, Bool)]) -> Snapshot {
  Snapshot(rows.map(((start, end, tag, age, is_pinned)) => Object {
    start,
    end,
    tag,
    age,
    is_pinned,
  }))
}

// Plays the retags on a copy of the heap, an epoch at a time.
pub fn keeps_rules(snapshot: Snapshot, policy: Policy, retags: [Retag]) -> Bool {
  var heap = snapshot.unpinned + snapshot.pinned
  for epoch in 1..=policy.max_age {
    var spent = 0
    for edit object in heap {
      object.age += 1
      for retag in retags {
        if retag.epoch != epoch or retag.object.start != object.start { continue }
        if object.is_pinned or retag.tag == object.tag { return false }
        object.tag = retag.tag
        object.age = 0
        spent += Int(object.end - object.start)
      }

      if object.tag == 0 or (object.age >= policy.max_age and not object.is_pinned) { return false }
    }

    if spent > policy.budget_bytes { return false }
    if heap.any(a => heap.any(b => a.end == b.start and a.tag == b.tag)) { return false }
  }

  true
}

// Few tags and small numbers, so that clashes and tight budgets are common.
pub type SmallSize = Int where 1 <= it <= 9
type SmallTag = Int where 0 <= it <= 3
type SmallAge = Int where 0 <= it <= 4
pub type FewEpochs = Int where 1 <= it <= 4
pub data SmallObject { size: SmallSize, tag: SmallTag, age: SmallAge, follows_gap: Bool }

pub fn small_heap(rows: [SmallObject]) -> Snapshot {
  var objects = List<Object>(), end: u64 = 0
  for row in rows {
    start = if row.follows_gap { end + 1 } else { end }
    end = start + u64(row.size)
    objects.push(Object { start, end, tag: row.tag, age: row.age })
  }

  Snapshot(objects)
}

// Pins the objects that are marked. Returns none if that's refused.
pub fn small_pinned_heap(rows: [(SmallObject, Bool)]) -> Snapshot? {
  var objects = small_heap(rows.map(row => row.0)).into_objects()
  for i, (_, is_pinned) in rows { objects[i].is_pinned = is_pinned }

  Snapshot(objects) catch _ { return none }
}

// Tries every epoch for every unpinned object. It makes up a tag for each that no other object has
// or gets, so it suits up to 12 objects from `small_heap`.
pub fn has_plan(heap: Snapshot, policy: Policy) -> Bool {
  objects = heap.unpinned
  for choice in 0..policy.max_age.pow(objects.size) {
    retags = List.filled_by(objects.size, i => {
      epoch = choice / policy.max_age.pow(i) % policy.max_age + 1
      Retag { object: objects[i], epoch, tag: 4 + i }
    })

    if keeps_rules(heap, policy, retags) { return true }
  }

  false
}
