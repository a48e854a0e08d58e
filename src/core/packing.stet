// Fast ways to give tasks their epochs. These look at sizes and deadlines, and not at clashes.
import ./epoch_loads { EpochLoads }
import ./snapshot { Epoch, Policy }
import ./work { Task, largest_first }

// `left_over` has the positions of the tasks that found no room. Their epochs are their deadlines.
pub data Packing { epochs: List<Epoch>, left_over: List<Int> }

// Puts each task, largest first, in the latest epoch that has room for it. That saves the early
// epochs for the tasks that can't wait.
pub fn pack(tasks: [Task], policy: Policy) -> Packing {
  var loads = EpochLoads(policy.max_age), left_over = List<Int>()
  var epochs = tasks.map(task => task.deadline)
  for i in largest_first(tasks) {
    task = tasks[i]
    if loads.latest_within(task.deadline, policy.budget_bytes - task.size) is some(epoch) {
      epochs[i] = epoch
      loads.add(epoch, task.size)
    } else {
      left_over.push(i)
    }
  }

  Packing { epochs, left_over: left_over.sorted() }
}

// Later rounds gain very little, and a contrived heap could go on for a long time.
const max_rounds = 16

// Spreads the work, by moving a task to its lightest epoch whenever that leaves both epochs lighter
// than the one that it was in. So an epoch that was within the budget stays within it.
pub fn spread(tasks: [Task], policy: Policy, edit epochs: List<Epoch>) {
  var loads = EpochLoads(policy.max_age)
  for i, task in tasks { loads.add(epochs[i], task.size) }

  order = largest_first(tasks)
  for _ in 0..max_rounds {
    var has_moved = false
    for i in order {
      task = tasks[i]
      least = loads.least_through(task.deadline)
      if least + task.size >= loads.of(epochs[i]) { continue }
      loads.add(epochs[i], -task.size)
      epochs[i] = loads.latest_within(task.deadline, least) else panic("an epoch has that load")
      loads.add(epochs[i], task.size)
      has_moved = true
    }

    if not has_moved { return }
  }
}
