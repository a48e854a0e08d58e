// What a report says about its objects, for the planner's claims. These read only the snapshot and
// the policy, and not the tasks that the planner makes of them.
import ./packing { leaves_no_room }
import ./policy { Policy }
import ./schedule { Schedule, load }
import ./snapshot { Object, Snapshot }
import ./work { Task }

// Each is one of the snapshot's unpinned objects, and they're in order of address, with none twice.
pub spec fn are_from(heap: Snapshot, named: [Object]) -> Bool {
  every at in 0..named.size {
    heap.unpinned.has(named[at]) and (at == 0 or named[at - 1].start < named[at].start)
  }
}

// They're all the objects that are larger than the budget, and the first is due by `epoch`.
pub spec fn are_too_large(heap: Snapshot, policy: Policy, named: [Object], epoch: Int) -> Bool {
  (every object in heap.unpinned {
    named.has(object) == (bytes_of(object) > policy.budget_bytes)
  })
    and (every object in named { due_epoch(object, policy) >= epoch })
    and any object in named { due_epoch(object, policy) == epoch }
}

// They're all the objects that are due by `epoch`, and are more than the budgets up to it.
pub spec fn are_too_much(heap: Snapshot, policy: Policy, named: [Object], epoch: Int) -> Bool {
  (every object in heap.unpinned { named.has(object) == (due_epoch(object, policy) <= epoch) })
    and break_budgets(named, policy, epoch)
}

// They're all the objects that are due by `epoch`, and at least one of each pair that clashes, but
// never a pinned one, and no others. Together they're more than the budgets up to it.
pub spec fn are_too_much_with_clashes(
  heap: Snapshot,
  policy: Policy,
  named: [Object],
  epoch: Int,
) -> Bool {
  break_budgets(named, policy, epoch) and every i, object in heap.unpinned {
    (if due_epoch(object, policy) <= epoch or matches_pin(heap, object) { named.has(object) })
      and (if clashes_at(heap, i) { named.has(heap.unpinned[i - 1]) or named.has(object) })
      and if named.has(object) { due_epoch(object, policy) <= epoch or has_clash(heap, i) }
  }
}

// The other objects can be given epochs, in time and within the budget, so that each of these
// would break the budget in `epoch`, or in any before it. One of them is due by `epoch`, or else it
// has a clash and that's epoch 1.
pub spec fn are_left_over(heap: Snapshot, policy: Policy, named: [Object], epoch: Int) -> Bool {
  (any rest: Schedule { packs_the_rest(heap, policy, named, epoch, rest.epochs) })
    and any i in 0..heap.unpinned.size {
      named.has(heap.unpinned[i])
        and (due_epoch(heap.unpinned[i], policy) == epoch or (epoch == 1 and has_clash(heap, i)))
    }
}

// `epochs` has 0 for each object that's named.
pub spec fn packs_the_rest(
  heap: Snapshot,
  policy: Policy,
  named: [Object],
  last: Int,
  epochs: [Int],
) -> Bool {
  epochs.size == heap.unpinned.size
    and (every epoch in 1..=policy.max_age {
      bytes_in(heap.unpinned, epochs, epoch) <= policy.budget_bytes
    })
    and (every i, object in heap.unpinned {
      if named.has(object) { epochs[i] == 0 } else { 1 <= epochs[i] <= due_epoch(object, policy) }
    })
    and every object in named {
      every epoch in 1..=last {
        bytes_in(heap.unpinned, epochs, epoch) + bytes_of(object) > policy.budget_bytes
      }
    }
}

pub spec fn break_budgets(named: [Object], policy: Policy, epoch: Int) -> Bool {
  named.sum(object => bytes_of(object)) > epoch * policy.budget_bytes
}

pub spec fn due_epoch(object: Object, policy: Policy) -> Int {
  if object.tag == 0 or object.age >= policy.max_age { 1 } else { policy.max_age - object.age }
}

// Whether the object at `i` is adjacent to the one before it, and has the same tag.
pub spec fn clashes_at(heap: Snapshot, i: Int) -> Bool {
  1 <= i < heap.unpinned.size
    and heap.unpinned[i - 1].end == heap.unpinned[i].start
    and heap.unpinned[i - 1].tag == heap.unpinned[i].tag
}

// Whether the object is adjacent to a pinned one that has the same tag.
pub spec fn matches_pin(heap: Snapshot, object: Object) -> Bool {
  any pin in heap.pinned {
    pin.tag == object.tag and (pin.end == object.start or pin.start == object.end)
  }
}

pub spec fn has_clash(heap: Snapshot, i: Int) -> Bool {
  require 0 <= i < heap.unpinned.size

  clashes_at(heap, i) or clashes_at(heap, i + 1) or matches_pin(heap, heap.unpinned[i])
}

pub spec fn bytes_of(object: Object) -> Int { object.end - object.start }

pub spec fn bytes_in(objects: [Object], epochs: [Int], epoch: Int) -> Int {
  require epochs.size == objects.size

  range_list(0, objects.size).sum(i => if epochs[i] == epoch { bytes_of(objects[i]) } else { 0 })
}

pub proof fn left_over_by_packing(
  heap: Snapshot,
  policy: Policy,
  named: [Object],
  last: Int,
  tasks: [Task],
  placed: [Int],
) {
  require leaves_no_room(tasks, policy, placed), tasks.size == heap.unpinned.size
  require are_from(heap, named)
  require every i, object in heap.unpinned {
    tasks[i].size == bytes_of(object)
      and tasks[i].deadline <= due_epoch(object, policy)
      and named.has(object) == (placed[i] == 0)
      and if placed[i] == 0 { last <= tasks[i].deadline }
  }

  claim any rest: Schedule { packs_the_rest(heap, policy, named, last, rest.epochs) }

  prove every epoch in 1..=policy.max_age {
    bytes_in(heap.unpinned, placed, epoch) == load(tasks, placed, epoch)
  }

  prove packs_the_rest(heap, policy, named, last, Schedule { epochs: placed }.epochs)
}
