// A heap snapshot, the policy that it's planned under, and reading one from CSV.
import csv

// These limits are far above any real heap's, and keep every total within an Int.
pub const max_objects = 1_000_000
pub const max_object_bytes = 1 << 40
pub const max_budget_bytes = 1 << 48
pub const max_epochs = 10_000

pub type Tag = Int where 0 <= it <= 15
pub type Epoch = Int where 1 <= it <= max_epochs
pub type Budget = Int where 1 <= it <= max_budget_bytes
pub type ObjectSize = Int where 1 <= it <= max_object_bytes
pub type Age = Int where it >= 0

// `end` is the first address after the object, and `age` is the epochs since it was last retagged.
pub data Object { start: u64, end: u64, tag: Tag, age: Age }
  where start < end and end - start <= max_object_bytes

pub fn Object.size(self) -> ObjectSize { Int(@end - @start) }

pub fn Object.touches(self, next: Object) -> Bool { @end == next.start }

// Whether one of the two has to be retagged in the first epoch.
pub fn Object.clashes_with(self, next: Object) -> Bool { @touches(next) and @tag == next.tag }

// A plan covers `max_age` epochs, so each object needs one retag in it.
pub data Policy { budget_bytes: Budget, max_age: Epoch }

// What a team asks for. With no `budget_bytes`, it wants the least that can be found.
pub data Goal { budget_bytes: Budget?, max_age: Epoch }

// The policy that a report is about. The least budget only gets one if the largest would.
pub fn Goal.widest_policy(self) -> Policy {
  Policy { budget_bytes: @budget_bytes else max_budget_bytes, max_age: @max_age }
}

// The last epoch in which the object may be retagged.
pub fn Policy.deadline(self, object: Object) -> Epoch {
  if object.tag == 0 { 1 } else { max(@max_age - object.age, 1) }
}

// The objects are in order of address, and none overlaps another.
pub type Snapshot { pub readonly unpinned: List<Object> }
  claim every i in 1..@unpinned.size { @unpinned[i - 1].end <= @unpinned[i].start }

pub proof fn Snapshot.is_in_order(self) { claim are_in_order(@unpinned) }

// Why a file isn't a snapshot, in words for whoever uploaded it.
pub data Invalid { message: Text }

pub fn Snapshot.new(take objects: List<Object>) -> Snapshot {
  // It has just the objects that it was given, and they're only refused if two of them overlap.
  claim if succeeds { is_permutation(result.unpinned, old objects) }
  claim succeeds == are_apart(old objects)

  // So the workers get back the snapshot that was stored.
  claim if are_in_order(old objects) { succeeds and result.unpinned == old objects }

  objects.sort_by(object => object.start)
  for i in 1..objects.size {
    if objects[i - 1].end > objects[i].start {
      starts = "{address_text(objects[i - 1].start)} and {address_text(objects[i].start)}"
      fail Invalid { message: "the objects at {starts} overlap" }
    }
  }

  Snapshot { unpinned: objects }
}

pub spec fn are_apart(objects: [Object]) -> Bool {
  every j in 0..objects.size {
    every i in 0..j {
      objects[i].end <= objects[j].start or objects[j].end <= objects[i].start
    }
  }
}

pub spec fn are_in_order(objects: [Object]) -> Bool {
  every j in 0..objects.size {
    every i in 0..j { objects[i].end <= objects[j].start }
  }
}

pub fn address_text(address: u64) -> Text { "0x{address.hex(1)}" }

const columns: List<Text> = ["start", "end", "tag", "age"]
const max_columns = 100

// Reads CSV whose header names `columns`, in any order. Other columns are ignored.
pub fn parse(contents: [u8], object_limit: Int = max_objects) -> Snapshot {
  // The snapshot has the objects that were read, each once, and no others.
  claim if succeeds {
    any read_objects(_, _) returned objects { is_permutation(result.unpinned, objects) }
  }

  text = contents.utf8() else fail Invalid { message: "the file isn't UTF-8 text" }
  objects = read_objects(text, object_limit) catch csv.ParseError(e) {
    fail invalid_line(e.line, "{e.kind.message()}")
  }

  Snapshot(objects)
}

fn read_objects(text: Str, object_limit: Int) -> List<Object> {
  // There's an object for each row.
  claim if succeeds {
    result.size == read_object.calls.size and last csv.Reader.next returned false
  }

  var reader = csv.named_reader(text, ',', max_cells: max_columns), objects = List<Object>()
  reader.rename_columns(name => name.trim().lower_ascii())
  for name in columns {
    if not reader.names.has(name) { fail invalid_line(1, "the header has no column \"{name}\"") }
  }

  while reader.next() {
    if objects.size >= object_limit {
      fail invalid_line(reader.line, "a snapshot can have {object_limit} objects at most")
    }

    objects.push(read_object(reader))
  }

  objects
}

fn read_object(reader: csv.Reader) -> Object {
  (start, end) = (read_number(reader, "start"), read_number(reader, "end"))
  (tag, age) = (read_number(reader, "tag"), read_number(reader, "age"))
  if end <= start {
    fail invalid_line(reader.line, "end must be greater than start")
  }

  if end - start > max_object_bytes {
    fail invalid_line(reader.line, "an object can have {max_object_bytes} bytes at most")
  }

  if tag > 15 { fail invalid_line(reader.line, "tag must be from 0 to 15") }
  if age > u64(Int.max_value()) { fail invalid_line(reader.line, "age must be less than 2^63") }
  Object { start, end, tag: Int(tag), age: Int(age) }
}

fn read_number(reader: csv.Reader, column: Str) -> u64 {
  cell = (reader.get(column) else panic("the header has every column")).trim()
  hex_digits = cell.strip_prefix("0x") else cell.strip_prefix("0X")
  number = if hex_digits is some(digits) {
    digits.bytes.parse_digits_u64(16)
  } else {
    cell.to_u64()
  }

  number else fail invalid_line(
    reader.line,
    "{column} must be an unsigned 64-bit number, in decimal or in hex after 0x",
  )
}

fn invalid_line(line: Int, problem: Str) -> Invalid {
  Invalid { message: "line {line}: {problem}" }
}
