// A snapshot as the schedulers see it: a task for each unpinned object, at that object's position.
import ./policy { Epoch, Policy }
import ./snapshot { ObjectSize, Snapshot, max_object_bytes }

// What a task counts for. That's its object's bytes, except in the copies that are made to weigh
// tasks another way: `rounding` puts a rounded worth here, and `balance.priced` a price.
type TaskSize = Int where 0 <= it <= max_object_bytes

// If a task `clashes` with the one before it, one of the two has to be done in epoch 1.
pub data Task { size: TaskSize, deadline: Epoch, clashes: Bool = false }

pub fn tasks_for(heap: Snapshot, policy: Policy) -> List<Task> {
  claim stand_for(result, heap, policy)

  hurried_by_pins(tasks_by_age(heap, policy), heap)
}

// These leave out clashes with pinned objects, so each deadline is when its object is due.
pub fn tasks_by_age(heap: Snapshot, policy: Policy) -> List<Task> {
  claim stand_for_ages(result, heap, policy)

  List.filled_by(heap.unpinned.size, i => {
    object = heap.unpinned[i]
    clashes = i > 0 and heap.unpinned[i - 1].clashes_with(object)
    Task { size: object.size(), deadline: policy.deadline(object), clashes }
  })
}

pub fn hurried_by_pins(take tasks: List<Task>, heap: Snapshot) -> List<Task> {
  require tasks.size == heap.unpinned.size
  claim every policy: Policy {
    if stand_for_ages(old tasks, heap, policy) { stand_for(result, heap, policy) }
  }

  for i in 0..tasks.size {
    if heap.clashes_with_pin(i) { tasks[i].deadline = 1 }
  }

  tasks
}

pub spec fn stand_for(tasks: [Task], heap: Snapshot, policy: Policy) -> Bool {
  tasks.size == heap.unpinned.size and every i in 0..tasks.size {
    tasks[i].size == heap.unpinned[i].size()
      and tasks[i].deadline
        == (if heap.clashes_with_pin(i) { 1 } else { policy.deadline(heap.unpinned[i]) })
      and tasks[i].clashes == (i > 0 and heap.unpinned[i - 1].clashes_with(heap.unpinned[i]))
  }
}

pub spec fn stand_for_ages(tasks: [Task], heap: Snapshot, policy: Policy) -> Bool {
  tasks.size == heap.unpinned.size and every i in 0..tasks.size {
    tasks[i].size == heap.unpinned[i].size()
      and tasks[i].deadline == policy.deadline(heap.unpinned[i])
      and tasks[i].clashes == (i > 0 and heap.unpinned[i - 1].clashes_with(heap.unpinned[i]))
  }
}

pub fn clashes_with_next(tasks: [Task], i: Int) -> Bool {
  i + 1 < tasks.size and tasks[i + 1].clashes
}

pub fn has_clash(tasks: [Task], i: Int) -> Bool { tasks[i].clashes or clashes_with_next(tasks, i) }

// The size that the most tasks have.
pub fn usual_size(tasks: [Task]) -> ObjectSize {
  sizes = tasks.map(task => task.size).sorted()
  (sizes.chunks_by(size => size).max_by(same => same.size) else panic("there's a task"))[0]
}

// Returns the tasks' positions. Of two that are the same size, the more urgent comes first.
pub fn largest_first(tasks: [Task]) -> List<Int> {
  claim is_order(result, tasks.size)

  var order = List.filled_by(tasks.size, i => Int(i))
  order.sort_by_int(i => tasks[i].deadline)
  order.sort_by_int(i => -tasks[i].size)
  order
}

// Each position below `count` comes once.
pub spec fn is_order(order: [Int], count: Int) -> Bool {
  order.size == count and (every i in 0..count { order.has(i) }) and every at in 0..count {
    0 <= order[at] < count and every earlier in 0..at { order[earlier] != order[at] }
  }
}

// The positions are below `count`, and in order, with none twice.
pub spec fn are_positions(positions: [Int], count: Int) -> Bool {
  every at in 0..positions.size {
    0 <= positions[at] < count and (at == 0 or positions[at - 1] < positions[at])
  }
}

pub fn positions_where(tasks: [Task], test: fn(Task) -> Bool) -> List<Int> {
  claim are_positions(result, tasks.size)
  claim every i in 0..tasks.size { result.has(i) == test(tasks[i]) }

  var positions = List<Int>()
  for i, task in tasks {
    if test(task) { positions.push(i) }
  }

  positions
}
