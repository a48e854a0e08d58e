// A finished plan as it's saved: a row for each retag, in order of epoch and then address. The rows
// are kept in batches, so that one epoch can be read without the rest.
import ./core/plan { Plan }

pub const batch_size = 2_000

pub data Row { epoch: u16, start: u64, end: u64, old_tag: u8, new_tag: u8 }

pub fn Row.bytes(self) -> Int { Int(@end - @start) }

// Every batch but a plan's last is full.
pub data RetagBatch { rows: List<Row> }

pub fn batches_of(plan: Plan) -> List<RetagBatch> {
  var rows = plan.retags.map(retag => Row {
    epoch: u16(retag.epoch),
    start: retag.object.start,
    end: retag.object.end,
    old_tag: u8(retag.object.tag),
    new_tag: u8(retag.tag),
  })

  rows.sort_by_int(row => row.epoch)
  rows.chunks(batch_size).map(chunk => RetagBatch { rows: copy chunk })
}

// Calls `visit` with the rows from `first` up to `end`. `load` returns a batch by its number.
pub fn each_row(first: Int, end: Int, load: fn(Int) -> RetagBatch, visit: fn(Row)) {
  for number in (first / batch_size)..end.ceil_div(batch_size) {
    (batch, offset) = (load(number), number * batch_size)
    for row in batch.rows[max(first - offset, 0)..min(end - offset, batch_size)] { visit(row) }
  }
}

// Returns where an epoch's rows begin and end, or with no epoch, where all `count` of them do.
pub fn find_rows(epoch: Int?, count: Int, load: fn(Int) -> RetagBatch) -> (Int, Int) {
  wanted = epoch else return (0, count)
  (count_before(wanted, count, load), count_before(wanted + 1, count, load))
}

fn count_before(epoch: Int, count: Int, load: fn(Int) -> RetagBatch) -> Int {
  var low = 0, high = count
  while low < high {
    middle = (low + high) / 2
    row = load(middle / batch_size).rows[middle % batch_size]
    if row.epoch < epoch { low = middle + 1 } else { high = middle }
  }

  low
}
