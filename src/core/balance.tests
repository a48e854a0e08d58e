import ./policy { Epoch }
import ./snapshot { ObjectSize }

test "a proposal leaves no clash, whatever the sizes and deadlines" (
  rows: List<(ObjectSize, Epoch, Bool)>,
) {
  max_age = each(3, 10_000)
  few = rows.first_items(12)
  tasks = List.filled_by(few.size, i => {
    (size, deadline, clashes) = few[i]
    Task { size, deadline: (deadline - 1) % max_age + 1, clashes: clashes and i > 0 }
  })

  is_hurried = propose(tasks, Policy { budget_bytes: 1, max_age })
  for i, task in tasks {
    if task.clashes { expect is_hurried[i - 1] or is_hurried[i] }
  }
}
