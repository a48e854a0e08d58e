// An exhaustive search for epochs, for when packing leaves tasks over.
import ./snapshot { Epoch, Policy }
import ./work { Task, largest_first }

pub type Outcome = found(List<Epoch>) | impossible | gave_up

// About a second's work. Counting steps, and not time, gives a snapshot the same answer every time.
pub const usual_max_steps = 100_000_000

// `loads`, `slack` and `is_deadline` are indexed by epoch.
type Search {
  tasks: [Task],
  budget_bytes: Int,
  order: List<Int>,
  epochs: List<Int>,  // By task, and 0 until it's placed.
  loads: List<Int>,
  // The room in all epochs up to this one, less what's placed in them or still due by then.
  slack: List<Int>,
  is_deadline: List<Bool>,
  steps: Int = 0,
}

// Tries each task, largest first, in each epoch, latest first, and backs up when one has no room.
pub fn run(tasks: [Task], policy: Policy, max_steps: Int) -> Outcome {
  var search = Search(tasks, policy), depth = 0
  while depth < tasks.size {
    if search.steps > max_steps { return :gave_up }
    if search.try_next_epoch(depth) {
      depth += 1
    } else if depth == 0 {
      return :impossible
    } else {
      depth -= 1
    }
  }

  :found(search.epochs.map(epoch => Epoch(epoch)))
}

fn Search.new(tasks: [Task], policy: Policy) -> Search {
  count = policy.max_age + 1
  var slack = List.filled(count, 0), is_deadline = List.filled(count, false)
  for task in tasks {
    slack[task.deadline] -= task.size
    is_deadline[task.deadline] = true
  }

  for epoch in 1..count { slack[epoch] += slack[epoch - 1] + policy.budget_bytes }

  Search {
    tasks,
    budget_bytes: policy.budget_bytes,
    order: largest_first(tasks),
    epochs: List.filled(tasks.size, 0),
    loads: List.filled(count, 0),
    slack,
    is_deadline,
  }
}

// Moves the task at `depth` to the next epoch that's worth trying. If there's none, this takes the
// task out and returns false.
fn Search.try_next_epoch(edit self, depth: Int) -> Bool {
  i = @order[depth]
  Task { size, deadline, .. } = @tasks[i]
  @steps += 1

  var epoch = @epochs[i]
  if epoch == 0 {
    epoch = deadline
    if @try_place(depth, epoch) { return true }
  } else {
    @loads[epoch] -= size
  }

  while epoch > 1 and @slack[epoch - 1] >= size {
    @steps += 1
    epoch -= 1
    @slack[epoch] -= size
    if not @mirrors_next(epoch) and @try_place(depth, epoch) { return true }
  }

  for passed in epoch..deadline { @slack[passed] += size }
  @epochs[i] = 0
  false
}

fn Search.try_place(edit self, depth: Int, epoch: Int) -> Bool {
  i = @order[depth]
  if @loads[epoch] + @tasks[i].size > @budget_bytes { return false }
  if epoch > 1 and @has_waiting_rival(i) { return false }

  // Tasks that can stand in for each other are only tried in one order.
  if depth > 0 and @are_twins(i, @order[depth - 1]) and epoch > @epochs[@order[depth - 1]] {
    return false
  }

  @epochs[i] = epoch
  @loads[epoch] += @tasks[i].size
  true
}

// Whether no task could tell this epoch from the next, which has already been tried.
fn Search.mirrors_next(self, epoch: Int) -> Bool {
  epoch > 1 and not @is_deadline[epoch] and @loads[epoch] == @loads[epoch + 1]
}

// Whether a task that this one clashes with has been placed after epoch 1.
fn Search.has_waiting_rival(self, i: Int) -> Bool {
  (@tasks[i].clashes and @epochs[i - 1] > 1)
    or (work.clashes_with_next(@tasks, i) and @epochs[i + 1] > 1)
}

fn Search.are_twins(self, i: Int, j: Int) -> Bool {
  @tasks[i] == @tasks[j] and not work.has_clash(@tasks, i) and not work.has_clash(@tasks, j)
}
