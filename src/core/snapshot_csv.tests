import ./snapshot { Age, ObjectSize, Tag }

const header = "start,end,tag,age\n"

fn problem_with(text: Str, object_limit: Int = max_objects) -> Text {
  _ = parse(text, object_limit) catch Invalid(e) { return e.message }
  "none"
}

test "objects are read in decimal or hex, and put in order of address" {
  text = "\u{feff}Age, tag,type,end,start\r\n7, 15,Map,0xFFFFFFFFFFFFFFFF,0Xffffffffffffff00\r\n"
    + "\r\n0,0,\"a,b\",32,16\r\n"

  expect parse(text).unpinned == [
    Object { start: 16, end: 32, tag: 0, age: 0 },
    Object { start: 0xffff_ffff_ffff_ff00, end: 0xffff_ffff_ffff_ffff, tag: 15, age: 7 },
  ]

  expect parse(header).unpinned.is_empty()
}

type Gap = Int where 0 <= it <= 2
data WrittenObject { gap: Gap, size: ObjectSize, tag: Tag, age: Age, is_hex: Bool, place: u8 }

test "objects read back as they were written, in any order" (
  first: u32,
  rows: List<WrittenObject>,
) {
  var objects = List<Object>(), lines = List<(u8, Text)>(), end = u64(first) << 31
  for row in rows {
    start = end + u64(row.gap)
    end = start + u64(row.size)
    objects.push(Object { start, end, tag: row.tag, age: row.age })
    cells = [start, end, u64(row.tag), u64(row.age)]
    texts = cells.map(cell => if row.is_hex { "0x{cell.hex(1)}" } else { "{cell}" })
    lines.push((row.place, texts.join(",")))
  }

  expect parse(header + lines.sorted().map(line => line.1).join("\n")).unpinned == objects
}

test "a bad row is named by its line" {
  (row, problem) = each(
    ("8,8,1,0", "end must be greater than start"),
    ("9,8,1,0", "end must be greater than start"),
    ("8,9,16,0", "tag must be from 0 to 15"),
    ("8,9,1,-1", "age must be an unsigned"),
    ("8,9,1,0x8000000000000000", "age must be less than 2^63"),
    ("0x,9,1,0", "start must be an unsigned"),
    ("8,0x10000000000000000,1,0", "end must be an unsigned"),
    ("8,0x10000000009,1,0", "an object can have 1099511627776 bytes at most"),
    ("8,9,1", ""),
  )

  expect problem_with("{header}0,8,1,0\n{row}\n").starts_with("line 3: {problem}")
}

test "a file that isn't a snapshot says why" {
  expect problem_with("") == `line 1: the header has no column "start"`
  expect problem_with("start,end,tag\n") == `line 1: the header has no column "age"`
  expect problem_with("start,end,tag,age,Tag\n").starts_with("line 1: ")
  expect problem_with("{header}16,32,1,0\n0,17,2,0\n") == "the objects at 0x0 and 0x10 overlap"
  expect parse([0xff]) fails Invalid { message: "the file isn't UTF-8 text" }

  two = "{header}0,8,1,0\n8,16,1,0\n"
  expect problem_with(two, object_limit: 2) == "none"
  expect problem_with(two, object_limit: 1) == "line 3: a snapshot can have 1 objects at most"
}

test "no row makes the reader panic" (cells: List<Text>) {
  _ = problem_with(header + cells.join(","))
}

test "an object is pinned by a 1, and not by a 0 or an empty cell" {
  name = each("pinned", " Pinned ")
  (cell, count) = each(("1", 1), (" 1 ", 1), (`"1"`, 1), ("0", 0), (" 0 ", 0), ("", 0), ("  ", 0))
  for text in [
    "start,end,tag,age,{name}\n0,8,1,0,{cell}\n",
    "{name},start,end,tag,age\n{cell},0,8,1,0",
  ] {
    heap = parse(text)
    expect heap.pinned.size == count and heap.unpinned.size == 1 - count
  }
}

const pinned_header = "start,end,tag,age,pinned\n"

test "any other value for pinned is named by its line" {
  cell = each("2", "yes", "true", "-1", "+1", "01", "0x1", "1.0", "1 1")
  expect problem_with("{pinned_header}0,8,1,0,1\n8,16,2,0,{cell}\n")
    == "line 3: pinned must be 1, 0 or empty"
}

test "pinned objects count toward the limits on objects" {
  expect problem_with("{pinned_header}0,8,1,0,1\n8,16,2,0,1\n", object_limit: 1)
    == "line 3: a snapshot can have 1 objects at most"
  expect problem_with("{pinned_header}0,0x10000000001,1,0,1\n")
    == "line 2: an object can have 1099511627776 bytes at most"
}

fn one_pin_under(name: Str) -> Text { "start,end,tag,age,{name}\n0,8,1,0,1\n" }

test "a column that's nearly named pinned is refused, and named by its position" {
  name: Text = each("pinned\u{a0}", "pinned\u{200b}", "Pinned?")
  expect problem_with(one_pin_under(name)).starts_with("line 1: column 5 ")
  expect problem_with(one_pin_under("pinned,{name}")).starts_with("line 1: column 6 ")
}

test "a column with other letters or digits in its name is ignored" {
  expect parse(one_pin_under(each("is_pinned", "pinned_by", "pinned2", "pined"))).pinned.is_empty()
  expect parse(one_pin_under(" PINNED ")).pinned.size == 1
}

type Mark = Char where not (it is 'a'..='z' | 'A'..='Z' | '0'..='9')
type Place = Int where 0 <= it <= 6

test "however the word pinned is dressed up, its column is honored or refused, and never ignored" (
  capitals: [Bool; 6],
  marks: List<(Place, Mark)>,
  place: Place,
) {
  var name = ""
  for at in 0..=6 {
    for (before, mark) in marks {
      if before == at { name.push_char(mark) }
    }

    if at < 6 {
      name.push(if capitals[at] { "PINNED"[at] } else { "pinned"[at] })
    }
  }

  var names: List<Text> = ["start", "end", "tag", "age", "a", "b"]
  var cells: List<Text> = ["0", "8", "1", "0", "", ""]
  names.insert(place, `"` + name.replace(`"`, `""`) + `"`)
  cells.insert(place, "1")
  heap = parse("{names.join(",")}\n{cells.join(",")}\n") catch Invalid(e) {
    expect e.message.starts_with("line 1: column {place + 1} ")
    return
  }

  expect heap.pinned.size == 1
}
