// A finished plan as it's saved: a row for each retag, in order of epoch and then address. The rows
// are kept in batches, so that one epoch can be read without the rest.
import ./core/plan { Plan, Retag }
import ./core/policy { Epoch }

pub const batch_size = 2_000

pub data Row { epoch: u16, start: u64, end: u64, old_tag: u8, new_tag: u8 }

pub fn Row.bytes(self) -> Int { Int(@end - @start) }

// Every batch but a plan's last is full.
pub data RetagBatch { rows: List<Row> }

pub fn batches_of(plan: Plan) -> List<RetagBatch> {
  claim are_batches_of(result, rows_of(plan))

  rows_of(plan).chunks(batch_size).map(chunk => RetagBatch { rows: copy chunk })
}

pub fn rows_of(plan: Plan) -> List<Row> {
  // There's a row for each retag, and no other.
  claim result.size == plan.retags.size and is_permutation(result, plan.retags.map(row_of))
  claim are_by_epoch(result)

  // The same is true of each epoch.
  claim every epoch: Int {
    is_permutation(
      in_epoch(result, epoch),
      plan.retags.filter(retag => retag.epoch == epoch).map(row_of),
    )
  }

  var rows = plan.retags.map(row_of)
  rows.sort_by_int(row => row.epoch)
  rows
}

fn row_of(retag: Retag) -> Row {
  claim result.epoch == retag.epoch and result.new_tag == retag.tag
  claim result.start == retag.object.start and result.end == retag.object.end
  claim result.old_tag == retag.object.tag

  Row {
    epoch: u16(retag.epoch),
    start: retag.object.start,
    end: retag.object.end,
    old_tag: u8(retag.object.tag),
    new_tag: u8(retag.tag),
  }
}

// Which of a plan's rows to read. With no epoch, `from` counts from its first row.
pub data Selection { epoch: Epoch?, from: Size = 0, limit: Size = Size.max_items() }

// `next` is the `from` of the next page, if there is one.
pub data Page { rows: List<Row>, next: Int? }

// Reads from a plan that has `count` rows. `load` returns a batch by its number.
pub fn read_page(count: Int, wanted: Selection, load: fn(Int) -> RetagBatch) -> Page {
  claim every rows: List<Row> {
    if rows.size == count and are_by_epoch(rows) and loads(rows, load) {
      is_page_of(result, rows, wanted)
    }
  }

  (first, end) = if wanted.epoch is some(epoch) {
    (count_before(epoch, count, load), count_before(epoch + 1, count, load))
  } else {
    (0, count)
  }

  prove every rows: List<Row> {
    if rows.size == count and are_by_epoch(rows) and loads(rows, load) {
      0 <= first <= end <= count and selected(rows, wanted.epoch) == rows[first..end]
    }
  }

  page_start = min(first + wanted.from, end)
  page_end = min(page_start + wanted.limit, end)
  next = if page_end < end { some(page_end - first) } else { none }
  Page { rows: rows_between(page_start, page_end, load), next }
}

fn rows_between(first: Int, end: Int, load: fn(Int) -> RetagBatch) -> List<Row> {
  claim every rows: List<Row> {
    if 0 <= first <= end <= rows.size and loads(rows, load) { result == rows[first..end] }
  }

  var found = List<Row>()
  found.reserve(end - first)
  for number in (first / batch_size)..end.ceil_div(batch_size) {
    invariant every rows: List<Row> {
      if 0 <= first <= end <= rows.size and loads(rows, load) {
        found == rows[first..max(first, min(number * batch_size, end))]
      }
    }

    (batch, offset) = (load(number), number * batch_size)
    found.extend(batch.rows[max(first - offset, 0)..min(end - offset, batch_size)])
  }

  found
}

fn count_before(epoch: Int, count: Int, load: fn(Int) -> RetagBatch) -> Int {
  claim every rows: List<Row> {
    if rows.size == count and are_by_epoch(rows) and loads(rows, load) {
      starts_at(rows, epoch, result)
    }
  }

  var low = 0, high = count
  while low < high {
    invariant every rows: List<Row> {
      if rows.size == count and are_by_epoch(rows) and loads(rows, load) {
        0 <= low <= high <= count
          and (low == 0 or rows[low - 1].epoch < epoch)
          and (high == count or rows[high].epoch >= epoch)
      }
    }

    middle = (low + high) / 2
    row = load(middle / batch_size).rows[middle % batch_size]
    if row.epoch < epoch { low = middle + 1 } else { high = middle }
  }

  low
}

pub spec fn are_by_epoch(rows: [Row]) -> Bool {
  every j in 0..rows.size {
    every i in 0..j { rows[i].epoch <= rows[j].epoch }
  }
}

pub spec fn in_epoch(rows: [Row], epoch: Int) -> [Row] { rows.filter(row => row.epoch == epoch) }

pub spec fn selected(rows: [Row], epoch: Epoch?) -> [Row] {
  if epoch is some(only) { in_epoch(rows, only) } else { rows }
}

pub spec fn is_page_of(page: Page, rows: [Row], wanted: Selection) -> Bool {
  all = selected(rows, wanted.epoch)
  end = wanted.from + wanted.limit
  page.rows == all[min(wanted.from, all.size)..min(end, all.size)]
    and if end < all.size { page.next is some(next) and next == end } else { page.next is none }
}

pub spec fn batch_at(rows: [Row], number: Int) -> [Row] {
  require 0 <= number * batch_size <= rows.size

  rows[(number * batch_size)..min((number + 1) * batch_size, rows.size)]
}

pub spec fn are_batches_of(batches: [RetagBatch], rows: [Row]) -> Bool {
  batches.size == rows.size.ceil_div(batch_size)
    and every number, batch in batches { batch.rows == batch_at(rows, number) }
}

spec fn loads(rows: [Row], load: fn(Int) -> RetagBatch) -> Bool {
  every number in 0..rows.size.ceil_div(batch_size) { load(number).rows == batch_at(rows, number) }
}

// Just the rows before `at` are for earlier epochs.
spec fn starts_at(rows: [Row], epoch: Int, at: Int) -> Bool {
  0 <= at <= rows.size and every i in 0..rows.size { (rows[i].epoch < epoch) == (i < at) }
}
