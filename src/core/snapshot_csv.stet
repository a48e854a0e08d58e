// Reading a snapshot from CSV.
import csv
import ./snapshot { Invalid, Object, Snapshot, max_object_bytes, max_objects }

const columns: List<Text> = ["start", "end", "tag", "age"]
const max_columns = 100

// Reads CSV whose header names `columns` and perhaps "pinned", in any order. Other columns are
// ignored, unless they're nearly named "pinned".
pub fn parse(contents: [u8], object_limit: Int = max_objects) -> Snapshot {
  // The snapshot has the objects that were read, each once, and no others.
  claim if succeeds {
    any read_objects(_, _) returned objects { result.has_just(objects) }
  }

  text = contents.utf8() else fail Invalid { message: "the file isn't UTF-8 text" }
  objects = read_objects(text, object_limit) catch csv.ParseError(e) {
    fail invalid_line(e.line, "{e.kind.message()}")
  }

  Snapshot(objects)
}

fn read_objects(text: Str, object_limit: Int) -> List<Object> {
  // There's an object for each row.
  claim if succeeds {
    result.size == read_object.calls.size and last csv.Reader.next returned false
  }

  var reader = csv.named_reader(text, ',', max_cells: max_columns), objects = List<Object>()
  if reader.names.find_where(name => is_nearly_pinned(name)) is some(at) {
    fail invalid_line(
      1,
      "column {at + 1} is nearly named \"pinned\", but has other characters, which may be invisible",
    )
  }

  reader.rename_columns(column_name)
  for name in columns {
    if not reader.names.has(name) { fail invalid_line(1, "the header has no column \"{name}\"") }
  }

  while reader.next() {
    if objects.size >= object_limit {
      fail invalid_line(reader.line, "a snapshot can have {object_limit} objects at most")
    }

    objects.push(read_object(reader))
  }

  objects
}

fn column_name(written: Str) -> Text { written.trim().lower_ascii() }

// Ignoring such a column would get the objects that it marks retagged.
fn is_nearly_pinned(written: Str) -> Bool {
  name = column_name(written)
  name != "pinned"
    and name.bytes.filter(byte => byte.is_letter() or byte.is_digit()) == "pinned".bytes
}

fn read_object(reader: csv.Reader) -> Object {
  (start, end) = (read_number(reader, "start"), read_number(reader, "end"))
  (tag, age) = (read_number(reader, "tag"), read_number(reader, "age"))
  if end <= start {
    fail invalid_line(reader.line, "end must be greater than start")
  }

  if end - start > max_object_bytes {
    fail invalid_line(reader.line, "an object can have {max_object_bytes} bytes at most")
  }

  if tag > 15 { fail invalid_line(reader.line, "tag must be from 0 to 15") }
  if age > u64(Int.max_value()) { fail invalid_line(reader.line, "age must be less than 2^63") }
  Object { start, end, tag: Int(tag), age: Int(age), is_pinned: read_pinned(reader) }
}

fn read_pinned(reader: csv.Reader) -> Bool {
  match (reader.get("pinned") else return false).trim() {
    "1" => true
    "0" | "" => false
    else => fail invalid_line(reader.line, "pinned must be 1, 0 or empty")
  }
}

fn read_number(reader: csv.Reader, column: Str) -> u64 {
  cell = (reader.get(column) else panic("the header has every column")).trim()
  hex_digits = cell.strip_prefix("0x") else cell.strip_prefix("0X")
  number = if hex_digits is some(digits) {
    digits.bytes.parse_digits_u64(16)
  } else {
    cell.to_u64()
  }

  number else fail invalid_line(
    reader.line,
    "{column} must be an unsigned 64-bit number, in decimal or in hex after 0x",
  )
}

fn invalid_line(line: Int, problem: Str) -> Invalid {
  Invalid { message: "line {line}: {problem}" }
}
