// An exhaustive search for epochs, for when packing leaves tasks over.
import ./bounds { units_due }
import ./policy { Epoch, Policy }
import ./pruning { committed, is_bounded, is_frontier }
import ./schedule { Schedule, fits, load, none_fits }
import ./work { Task, largest_first }

pub type Outcome = found(List<Epoch>) | impossible | gave_up

// About a second's work. Counting steps, and not time, gives a snapshot the same answer every time.
pub const usual_max_steps = 100_000_000

// `loads`, `slack` and `is_deadline` are indexed by epoch.
type Search {
  tasks: [Task],
  policy: Policy,
  order: List<Int>,
  epochs: List<Int>,  // By task, and 0 until it's placed.
  loads: List<Int>,
  // The room in all epochs up to this one, less what's placed in them or still due by then.
  slack: List<Int>,
  is_deadline: List<Bool>,
  steps: Int = 0,
}
  claim @epochs.size == @tasks.size and work.is_order(@order, @tasks.size)
  claim @loads.size == @slack.size == @is_deadline.size == @policy.max_age + 1
  claim every task in @tasks {
    task.deadline <= @policy.max_age and @is_deadline[task.deadline]
  }
  claim every i in 0..@tasks.size { 0 <= @epochs[i] <= @tasks[i].deadline }
  claim every bytes in @loads { bytes <= @policy.budget_bytes }
  claim every i in 1..@tasks.size {
    if @tasks[i].clashes { @epochs[i - 1] <= 1 or @epochs[i] <= 1 }
  }

// Tries each task, largest first, in each epoch, latest first, and backs up when one has no room.
pub fn run(tasks: [Task], policy: Policy, max_steps: Int) -> Outcome {
  claim if result is :impossible { none_fits(tasks, policy) }
  claim if result is :found(epochs) { fits(tasks, policy, epochs) }
  claim if result is :gave_up { max_steps < Int.max_value() }

  var search = Search(tasks, policy), depth = 0
  while depth < tasks.size {
    // Every schedule that would come before this one, in the search's order, has been ruled out.
    invariant if depth < tasks.size { search.is_ready_at(depth) }
    invariant every later in (depth + 1)..tasks.size { search.epochs[search.order[later]] == 0 }

    if search.steps > max_steps { return :gave_up }
    if search.try_next_epoch(depth) {
      depth += 1
    } else if depth == 0 {
      return :impossible
    } else {
      depth -= 1

      // The next task had nowhere to go, so this one's epoch is ruled out.
      proof pruning.when_dead_end(
        tasks,
        policy,
        search.epochs,
        search.order[depth],
        search.order[depth + 1],
      )
    }
  }

  found = search.epochs.map(epoch => Epoch(epoch))
  prove found == search.epochs
  :found(found)
}

fn Search.new(tasks: [Task], policy: Policy) -> Search {
  claim result.tasks == tasks and result.policy == policy
  claim every epoch in result.epochs { epoch == 0 }
  claim result.has_loads_of(result.epochs) and result.has_slack_of(result.epochs)

  count = policy.max_age + 1
  var slack = List.filled(count, 0), is_deadline = List.filled(count, false)
  for task in tasks {
    invariant slack.size == is_deadline.size == count and slack[0] == 0

    slack[task.deadline] -= task.size
    is_deadline[task.deadline] = true
  }

  for epoch in 1..count {
    invariant every done in 0..epoch {
      slack[done] == done * policy.budget_bytes - units_due(tasks, done, 1)
    }

    invariant every later in epoch..count {
      slack[later] == units_due(tasks, later - 1, 1) - units_due(tasks, later, 1)
    }

    slack[epoch] += slack[epoch - 1] + policy.budget_bytes
  }

  epochs = List.filled(tasks.size, 0)

  Search {
    tasks,
    policy,
    order: largest_first(tasks),
    epochs,
    loads: List.filled(count, 0),
    slack,
    is_deadline,
  }
}

// Moves the task at `depth` to the next epoch that's worth trying. If there's none, this takes the
// task out and returns false.
fn Search.try_next_epoch(edit self, depth: Int) -> Bool {
  proved require 0 <= depth < @tasks.size and @is_ready_at(depth)
  proved require @has_loads_of(@epochs) and @has_slack_of(@epochs)
  claim @placed_before(depth) == (old self).placed_before(depth)
  claim @has_loads_of(@epochs) and @has_slack_of(@epochs)
  claim result == (@epochs[@order[depth]] != 0)
  claim is_bounded(@tasks, @policy, @placed_before(depth), @order[depth], @epochs[@order[depth]])

  i = @order[depth]
  Task { size, deadline, .. } = @tasks[i]
  @steps += 1

  spec placed = @placed_before(depth)
  prove every to in 1..=deadline {
    every other in 1..=@policy.max_age {
      load(@tasks, placed.with_item_at(i, to), other)
          == load(@tasks, placed, other) + (if other == to { size } else { 0 })
        and committed(@tasks, placed.with_item_at(i, to), other)
          == committed(@tasks, placed, other) + if to <= other < deadline { size } else { 0 }
    }
  } by {
    schedule.moves_load(@tasks, placed, i, to, other)
    pruning.moves_commitment(@tasks, placed, i, to, other)
  }

  var epoch = @epochs[i]
  prove @epochs == placed.with_item_at(i, epoch)
  if epoch == 0 {
    prove @epochs == placed
    epoch = deadline
    if @try_place(depth, epoch) { return true }
  } else {
    @loads[epoch] -= size
  }

  while epoch > 1 and @slack[epoch - 1] >= size {
    invariant 1 <= epoch <= deadline and @epochs == old @epochs
    invariant @has_loads_of(placed) and @has_slack_of(placed.with_item_at(i, epoch))
    invariant is_bounded(@tasks, @policy, placed, i, epoch - 1)

    @steps += 1
    epoch -= 1
    @slack[epoch] -= size
    prove if @mirrors_next(epoch) { is_bounded(@tasks, @policy, placed, i, epoch - 1) } by {
      pruning.when_mirrored(@tasks, @policy, placed, i, epoch)
    }

    if not @mirrors_next(epoch) and @try_place(depth, epoch) { return true }
  }

  prove is_bounded(@tasks, @policy, placed, i, 0) by {
    if epoch > 1 {
      pruning.when_out_of_slack(@tasks, @policy, placed, i, epoch - 1)
    }
  }

  for passed in epoch..deadline {
    invariant @has_slack_of(placed.with_item_at(i, passed))

    @slack[passed] += size
  }

  @epochs[i] = 0
  prove @epochs == placed
  false
}

fn Search.try_place(edit self, depth: Int, epoch: Int) -> Bool {
  proved require 0 <= depth < @tasks.size and 1 <= epoch <= @tasks[@order[depth]].deadline
  proved require is_frontier(@tasks, @policy, @placed_before(depth), @order[..depth])
  proved require is_bounded(@tasks, @policy, @placed_before(depth), @order[depth], epoch)
  proved require @has_loads_of(@placed_before(depth))
  claim if result {
    @epochs == (old self).placed_before(depth).with_item_at(@order[depth], epoch)
      and @loads
        == (old @loads).with_item_at(epoch, (old @loads)[epoch] + @tasks[@order[depth]].size)
  } else {
    @epochs == old @epochs
      and @loads == old @loads
      and is_bounded(@tasks, @policy, @placed_before(depth), @order[depth], epoch - 1)
  }

  i = @order[depth]
  spec placed = @placed_before(depth)
  if @loads[epoch] + @tasks[i].size > @policy.budget_bytes {
    proof pruning.when_full(@tasks, @policy, placed, i, epoch)
    return false
  }

  if epoch > 1 and @has_waiting_rival(i) { return false }

  // Tasks that can stand in for each other are only tried in one order.
  if depth > 0 and @are_twins(i, @order[depth - 1]) and epoch > @epochs[@order[depth - 1]] {
    proof pruning.when_after_twin(@tasks, @policy, placed, i, @order[depth - 1])
    return false
  }

  @epochs[i] = epoch
  @loads[epoch] += @tasks[i].size
  true
}

// Whether no task could tell this epoch from the next, which has already been tried.
fn Search.mirrors_next(self, epoch: Int) -> Bool {
  epoch > 1 and not @is_deadline[epoch] and @loads[epoch] == @loads[epoch + 1]
}

// Whether a task that this one clashes with has been placed after epoch 1.
fn Search.has_waiting_rival(self, i: Int) -> Bool {
  (@tasks[i].clashes and @epochs[i - 1] > 1)
    or (work.clashes_with_next(@tasks, i) and @epochs[i + 1] > 1)
}

fn Search.are_twins(self, i: Int, j: Int) -> Bool {
  @tasks[i] == @tasks[j] and not work.has_clash(@tasks, i) and not work.has_clash(@tasks, j)
}

// The epochs with the task at `depth` taken out.
spec fn Search.placed_before(self, depth: Int) -> [Int] {
  require 0 <= depth < @tasks.size

  @epochs.with_item_at(@order[depth], 0)
}

// The tasks before `depth` are placed. If the one at `depth` is too, its epoch led nowhere.
spec fn Search.is_ready_at(self, depth: Int) -> Bool {
  require 0 <= depth < @tasks.size

  i = @order[depth]
  is_frontier(@tasks, @policy, @placed_before(depth), @order[..depth])
    and (@epochs[i] == 0 or is_bounded(@tasks, @policy, @placed_before(depth), i, @epochs[i] - 1))
}

spec fn Search.has_loads_of(self, placed: [Int]) -> Bool {
  require placed.size == @tasks.size

  every epoch in 1..=@policy.max_age { @loads[epoch] == load(@tasks, placed, epoch) }
}

spec fn Search.has_slack_of(self, placed: [Int]) -> Bool {
  require placed.size == @tasks.size

  every epoch in 1..=@policy.max_age {
    @slack[epoch] == epoch * @policy.budget_bytes - committed(@tasks, placed, epoch)
  }
}
