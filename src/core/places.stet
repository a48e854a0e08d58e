// Packing for tasks that are nearly all one size. Each epoch has some places of that size, and a
// gap that's too small for another. The odd tasks go first, wherever they spoil the fewest places.
import ./policy { Epoch, Policy }
import ./snapshot { ObjectSize }
import ./work { Task }

// Proposes epochs for tasks whose clashes are settled, or returns none if it runs out of room.
pub fn pack(tasks: [Task], policy: Policy, usual_size: ObjectSize) -> List<Epoch>? {
  claim if result is some(epochs) {
    epochs.size == tasks.size and every i in 0..tasks.size { epochs[i] <= tasks[i].deadline }
  }

  var room = Room(tasks, policy, usual_size), epochs = tasks.map(task => task.deadline)
  var odd = work.positions_where(tasks, task => task.size != usual_size)
  odd.sort_by(i => (tasks[i].deadline, -(tasks[i].size % usual_size)))
  for i in odd {
    epochs[i] = try room.best_epoch(tasks[i])
    room.add_odd(tasks[i], epochs[i])
  }

  var usual = work.positions_where(tasks, task => task.size == usual_size), epoch = 1
  usual.sort_by_int(i => tasks[i].deadline)
  for i in usual {
    while epoch <= tasks[i].deadline and room.free[epoch] < usual_size { epoch += 1 }

    if epoch > tasks[i].deadline { return none }
    epochs[i] = epoch
    room.free[epoch] -= usual_size
  }

  epochs
}

// The lists are indexed by epoch. `spare` has the places up to each that aren't taken or needed by
// then, where an odd task that's yet to be added needs those that it would fill.
data Room { usual_size: ObjectSize, free: List<Int>, spare: List<Int> }

fn Room.new(tasks: [Task], policy: Policy, usual_size: ObjectSize) -> Room {
  var spare = List.filled(policy.max_age + 1, 0)
  for task in tasks { spare[task.deadline] -= task.size / usual_size }

  for epoch in 1..=policy.max_age {
    spare[epoch] += spare[epoch - 1] + policy.budget_bytes / usual_size
  }

  Room { usual_size, free: List.filled(policy.max_age + 1, Int(policy.budget_bytes)), spare }
}

fn Room.places_taken(self, task: Task, epoch: Int) -> Int {
  @free[epoch] / @usual_size - (@free[epoch] - task.size) / @usual_size
}

// The task goes in the narrowest gap that holds what it has beyond whole places. If there's none,
// it takes another place beside the widest gap, which leaves the most for the next.
fn Room.best_epoch(self, task: Task) -> Epoch? {
  claim if result is some(epoch) { epoch <= task.deadline }

  (whole, rest) = (task.size / @usual_size, task.size % @usual_size)
  var best: Epoch? = none, least_cost = (2, 0, 0), spare = Int.max_value()
  for epoch in reverse 1..task.deadline + 1 {
    if epoch < task.deadline { spare = min(spare, @spare[epoch]) }
    gap = @free[epoch] % @usual_size
    cost = if rest <= gap { (0, gap, -@free[epoch]) } else { (1, -gap, -@free[epoch]) }
    if task.size <= @free[epoch] and whole + cost.0 <= spare and cost < least_cost {
      best = epoch
      least_cost = cost
    }
  }

  best
}

fn Room.add_odd(edit self, task: Task, epoch: Epoch) {
  taken = @places_taken(task, epoch)
  for later in epoch..@spare.size {
    @spare[later] -= if later < task.deadline { taken } else { taken - task.size / @usual_size }
  }

  @free[epoch] -= task.size
}
