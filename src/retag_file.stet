// The file that holds a finished plan: a row for each retag, in order of epoch and then address.
// Rows have a fixed size, so that one epoch can be read without the rest.
import server/attachments { File }
import ./core/plan { Plan }
import ./files

const row_bytes = 20

pub data Row { epoch: Int, start: u64, end: u64, old_tag: Int, new_tag: Int }

pub fn Row.bytes(self) -> Int { Int(@end - @start) }

pub fn encode(plan: Plan) -> List<u8> {
  var contents = List<u8>()
  contents.reserve(plan.retags.size * row_bytes)
  for retag in plan.retags.sorted_by(retag => retag.epoch) {
    contents.put_le16(u16(retag.epoch))
    contents.put_le64(retag.object.start)
    contents.put_le64(retag.object.end)
    contents.extend([u8(retag.object.tag), u8(retag.tag)])
  }

  contents
}

fn decode(contents: [u8]) -> List<Row> {
  require contents.size % row_bytes == 0

  contents.chunks(row_bytes).map(row => Row {
    epoch: row.load_le16(0),
    start: row.load_le64(2),
    end: row.load_le64(10),
    old_tag: row[18],
    new_tag: row[19],
  })
}

pub fn read_rows(file: File, first: Int, end: Int) -> List<Row> {
  decode(files.read_range(file, first * row_bytes, end * row_bytes))
}

// Returns where an epoch's rows begin and end, or with no epoch, where all of them do.
pub fn find_rows(file: File, epoch: Int?) -> (Int, Int) {
  wanted = epoch else return (0, row_count(file))
  (count_before(file, wanted), count_before(file, wanted + 1))
}

fn row_count(file: File) -> Int { file.blob.size / row_bytes }

fn count_before(file: File, epoch: Int) -> Int {
  var low = 0, high = row_count(file)
  while low < high {
    middle = (low + high) / 2
    if read_rows(file, middle, middle + 1)[0].epoch < epoch {
      low = middle + 1
    } else {
      high = middle
    }
  }

  low
}
