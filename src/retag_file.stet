// The file that holds a finished plan: a row for each retag, in order of epoch and then address.
// Rows have a fixed size, so that one epoch can be read without the rest.
import ./core/plan { Plan }

pub const row_bytes = 20

pub data Row { epoch: Int, start: u64, end: u64, old_tag: Int, new_tag: Int }

pub fn Row.bytes(self) -> Int { Int(@end - @start) }

pub fn encode(plan: Plan) -> List<u8> {
  var contents = List<u8>()
  contents.reserve(plan.retags.size * row_bytes)
  for retag in plan.retags.sorted_by(retag => retag.epoch) {
    contents.put_le16(u16(retag.epoch))
    contents.put_le64(retag.object.start)
    contents.put_le64(retag.object.end)
    contents.extend([u8(retag.object.tag), u8(retag.tag)])
  }

  contents
}

pub fn decode(contents: [u8]) -> List<Row> {
  require contents.size % row_bytes == 0

  contents.chunks(row_bytes).map(row => Row {
    epoch: row.load_le16(0),
    start: row.load_le64(2),
    end: row.load_le64(10),
    old_tag: row[18],
    new_tag: row[19],
  })
}
