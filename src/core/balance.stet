// Settling clashes when several epochs are tight. Hurrying the lighter of a pair spares epoch 1,
// but may leave the other to crowd an epoch soon after, so a plan may need some of each choice.
//
// An epoch's pace is the bytes that are due by then, divided among the epochs up to it. No budget
// below the highest pace has a plan, so this lowers the highest.
import ./clashes
import ./policy { Epoch, Policy }
import ./snapshot { max_object_bytes }
import ./work { Task }

// The last level aims for a gain of 1/256.
const last_level = 8

// Returns the tasks with their clashes settled. It goes over them in windows, first in large steps
// and then in finer ones, and settles each window anew if that helps.
pub fn settle(tasks: [Task], policy: Policy) -> List<Task> {
  claim clashes.are_settled(result, tasks)

  clashes.settle_like(tasks, propose(tasks, policy))
}

// Returns whether to hurry each task.
fn propose(tasks: [Task], policy: Policy) -> List<Bool> {
  var settled = clashes.settle(tasks, focus: 1), due = bytes_due(settled, policy.max_age)
  for level in 1..=last_level {
    for width in [max(tasks.size >> (level + 3), 2), max(tasks.size >> (level + 1), 3)] {
      highest = highest_pace(due)
      target = highest - highest / F64(1 << level)
      for first in 0..tasks.size by width / 2 {
        end = min(first + width, tasks.size)
        if tasks[first..end].any(task => task.clashes) {
          improve(tasks, first, end, target, edit settled, edit due)
        }
      }
    }
  }

  settled.map(task => task.deadline == 1)
}

// Settles the tasks from `first` to `end` anew, if that brings the paces nearer to `target`. `due`
// has the bytes of `settled` that are due in each epoch, from epoch 1 on.
fn improve(
  tasks: [Task],
  first: Int,
  end: Int,
  target: F64,
  edit settled: List<Task>,
  edit due: List<Int>,
) {
  before = excesses(due, target)
  if penalty(before) == 0.0 { return }

  // A neighbor outside the window stays as it is, so if it waits, its rival can't.
  var window = priced(tasks[first..end], before)
  if tasks[first].clashes and settled[first - 1].deadline > 1 { window[0].deadline = 1 }
  if work.clashes_with_next(tasks, end - 1) and settled[end].deadline > 1 {
    window[end - first - 1].deadline = 1
  }

  cheapest = clashes.settle(window, focus: 1)
  var new_due = copy due
  for at, task in settled[first..end] {
    new_due[task.deadline - 1] -= task.size
    new_due[cheapest[at].deadline - 1] += task.size
  }

  if penalty(excesses(new_due, target)) < penalty(before) {
    due = new_due
    for at, task in cheapest { settled[first + at].deadline = task.deadline }
  }
}

// The bytes that are due in each epoch, from epoch 1 on.
pub fn bytes_due(tasks: [Task], max_age: Epoch) -> List<Int> {
  var due = List.filled(max_age, 0)
  for task in tasks { due[task.deadline - 1] += task.size }

  due
}

pub fn highest_pace(due: [Int]) -> F64 { excesses(due, 0.0).max() else panic("there's an epoch") }

// How far each epoch's pace is above `target`, or else 0.
pub fn excesses(due: [Int], target: F64) -> List<F64> {
  var total = 0, found = List<F64>()
  for at, bytes in due {
    total += bytes
    found.push(max(F64(total) / F64(at + 1) - target, 0.0))
  }

  found
}

pub fn penalty(by_epoch: [F64]) -> F64 { by_epoch.sum(excess => excess * excess) }

// Returns the tasks with each size replaced by what hurrying it would add to the penalty, on a
// scale that fits in a size. Hurrying a task raises the pace of every epoch before its deadline.
pub fn priced(tasks: [Task], by_epoch: [F64]) -> List<Task> {
  var price = 0.0, prices = List<F64>()
  for at, excess in by_epoch {
    prices.push(price)
    price += excess / F64(at + 1)
  }

  // Where it costs nothing, the lighter task still goes first.
  least_price = price / 1e6
  largest = tasks.map(task => task.size).max() else panic("a window has a task")
  scale = F64(max_object_bytes) / (F64(largest) * (price + least_price))
  tasks.map(task => {
    cost = F64(task.size) * (prices[task.deadline - 1] + least_price) * scale
    Task { ..task, size: cost.to_int_clamped(1, max_object_bytes) }
  })
}
