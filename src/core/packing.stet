// Fast ways to give tasks their epochs. These look at sizes and deadlines, and not at clashes.
import ./epoch_loads { EpochLoads }
import ./policy { Epoch, Policy }
import ./schedule { are_in_budget, are_in_time, load }
import ./work { Task, largest_first }

// `left_over` has the positions of the tasks that found no room. Their epochs are their deadlines.
pub data Packing { epochs: List<Epoch>, left_over: List<Int> }

// Puts each task, largest first, in the latest epoch that has room for it. That saves the early
// epochs for the tasks that can't wait.
pub fn pack(tasks: [Task], policy: Policy) -> Packing {
  proved require every task in tasks { task.deadline <= policy.max_age }
  claim result.epochs.size == tasks.size and work.are_positions(result.left_over, tasks.size)
  claim leaves_no_room(tasks, policy, result.placed())
  claim are_in_time(tasks, policy, result.epochs)
  claim if result.left_over.is_empty() { are_in_budget(tasks, policy, result.epochs) }

  var loads = EpochLoads(policy.max_age), left_over = List<Int>()
  var epochs = tasks.map(task => task.deadline)
  order = largest_first(tasks)
  spec var placed = range_list(0, tasks.size).map(_ => 0)
  for done, i in order {
    invariant placed.size == epochs.size == tasks.size and loads.width >= policy.max_age
    invariant every later in done..tasks.size { placed[order[later]] == 0 }
    invariant every j in 0..tasks.size {
      0 <= placed[j] <= tasks[j].deadline and epochs[j] <= tasks[j].deadline
    }

    invariant every earlier in 0..done {
      placed[order[earlier]]
        == if left_over.has(order[earlier]) { 0 } else { epochs[order[earlier]] }
    }

    invariant every j in left_over { order[..done].has(j) }
    invariant every j in 0..left_over.size {
      every k in 0..j { left_over[k] != left_over[j] }
    }

    invariant every epoch in 1..=policy.max_age {
      loads.load(epoch) == load(tasks, placed, epoch) <= policy.budget_bytes
    }

    invariant every j in left_over {
      every epoch in 1..=tasks[j].deadline {
        loads.load(epoch) + tasks[j].size > policy.budget_bytes
      }
    }

    task = tasks[i]
    if loads.latest_within(task.deadline, policy.budget_bytes - task.size) is some(epoch) {
      epochs[i] = epoch
      loads.add(epoch, task.size)
      prove every other in 1..=policy.max_age {
        loads.load(other) == load(tasks, placed.with_item_at(i, epoch), other)
      } by {
        schedule.moves_load(tasks, placed, i, epoch, other)
      }

      spec placed = placed.with_item_at(i, epoch)
    } else {
      left_over.push(i)
    }
  }

  packed = Packing { epochs, left_over: left_over.sorted() }
  prove every i in 0..tasks.size { order.has(i) }
  prove packed.placed() == placed
  packed
}

// Each task's epoch, or 0 if it's left over.
pub spec fn Packing.placed(self) -> [Int] {
  range_list(0, @epochs.size).map(i => if @left_over.has(i) { 0 } else { Int(@epochs[i]) })
}

// The tasks that are placed are in time and within the budget, and each of the others would break
// the budget in any epoch up to its deadline.
pub spec fn leaves_no_room(tasks: [Task], policy: Policy, placed: [Int]) -> Bool {
  placed.size == tasks.size
    and (every epoch in 1..=policy.max_age { load(tasks, placed, epoch) <= policy.budget_bytes })
    and every i in 0..tasks.size {
      0 <= placed[i] <= tasks[i].deadline
        and if placed[i] == 0 {
          every epoch in 1..=tasks[i].deadline {
            load(tasks, placed, epoch) + tasks[i].size > policy.budget_bytes
          }
        }
    }
}

// Later rounds gain very little, and a contrived heap could go on for a long time.
const max_rounds = 16

// Spreads the work, by moving a task to its lightest epoch whenever that leaves both epochs lighter
// than the one that it was in. So an epoch that was within the budget stays within it.
pub fn spread(tasks: [Task], policy: Policy, edit epochs: List<Epoch>) {
  proved require are_in_time(tasks, policy, epochs)
  claim are_in_time(tasks, policy, epochs)
  claim if are_in_budget(tasks, policy, old epochs) { are_in_budget(tasks, policy, epochs) }

  var loads = EpochLoads(policy.max_age)
  for i, task in tasks {
    invariant loads.width >= policy.max_age and every epoch in 1..=policy.max_age {
      loads.load(epoch) == load(tasks[..i], epochs[..i], epoch)
    }

    loads.add(epochs[i], task.size)
  }

  order = largest_first(tasks)
  for _ in 0..max_rounds {
    invariant are_in_time(tasks, policy, epochs) and are_loads_of(loads, tasks, policy, epochs)

    var has_moved = false
    for i in order {
      task = tasks[i]
      spec before = epochs
      least = loads.least_through(task.deadline)
      if least + task.size >= loads.of(epochs[i]) { continue }
      loads.add(epochs[i], -task.size)
      epochs[i] = loads.latest_within(task.deadline, least) else panic("an epoch has that load")
      loads.add(epochs[i], task.size)
      prove are_loads_of(loads, tasks, policy, epochs) by {
        prove every epoch in 1..=policy.max_age {
          loads.load(epoch) == load(tasks, epochs, epoch)
        } by {
          schedule.moves_load(tasks, before, i, epochs[i], epoch)
        }
      }

      has_moved = true
    }

    if not has_moved { return }
  }
}

spec fn are_loads_of(loads: EpochLoads, tasks: [Task], policy: Policy, epochs: [Int]) -> Bool {
  epochs.size == tasks.size
    and loads.width >= policy.max_age
    and every epoch in 1..=policy.max_age { loads.load(epoch) == load(tasks, epochs, epoch) }
}
