// A plan, and the rules that every plan keeps. Other modules only propose an epoch for each object.
// This one picks the tags, and refuses a proposal that would break a rule.
import ./policy { Epoch, Policy }
import ./schedule
import ./snapshot { Object, Snapshot, Tag }
import ./work { Task }

// The object gets the tag `tag` in the epoch `epoch`.
pub data Retag { object: Object, epoch: Epoch, tag: Tag }

// There's one retag for each object that isn't `pinned`, in order of address.
pub type Plan {
  pub readonly policy: Policy,
  pub readonly retags: List<Retag>,
  pub readonly pinned: List<Object>,
}
  // No byte of a pinned object is retagged.
  claim every retag in @retags {
    not retag.object.is_pinned and every pin in @pinned {
      retag.object.end <= pin.start or pin.end <= retag.object.start
    }
  }
  // After every epoch, no two adjacent objects share a tag, whether neither is pinned, or one, or
  // both.
  claim every i in 0..@retags.size {
    every j in 0..@retags.size {
      if @retags[i].object.end == @retags[j].object.start { never_match(@retags[i], @retags[j]) }
    }
  }
  claim every retag in @retags {
    every pin in @pinned {
      if retag.object.end == pin.start or pin.end == retag.object.start {
        never_has(retag, pin.tag)
      }
    }
  }
  claim every left in @pinned {
    every right in @pinned {
      if left.end == right.start { left.tag != right.tag }
    }
  }
  // No epoch retags more bytes than the budget.
  claim every epoch in 1..=@policy.max_age { bytes_in(@retags, epoch) <= @policy.budget_bytes }
  // Every retag gives a tag from 1 to 15 that the object didn't have, and none has 0 after any
  // epoch.
  claim every retag in @retags { 1 <= retag.tag <= 15 and retag.tag != retag.object.tag }
  claim every retag in @retags { tag_after(retag, 1) != 0 }
  claim every pin in @pinned { pin.tag != 0 }
  // No unpinned object gets older than the policy allows, unless it already was and goes first.
  claim every retag in @retags {
    retag.epoch == 1 or retag.object.age + retag.epoch <= @policy.max_age
  }

pub spec fn tag_after(retag: Retag, epoch: Int) -> Int {
  if epoch >= retag.epoch { retag.tag } else { retag.object.tag }
}

pub spec fn never_match(a: Retag, b: Retag) -> Bool {
  every epoch: Epoch { tag_after(a, epoch) != tag_after(b, epoch) }
}

pub spec fn never_has(retag: Retag, tag: Tag) -> Bool {
  every epoch: Epoch { tag_after(retag, epoch) != tag }
}

pub spec fn bytes_in(retags: [Retag], epoch: Int) -> Int {
  retags.sum(retag => if retag.epoch == epoch { retag.object.end - retag.object.start } else { 0 })
}

// Returns the plan that retags each unpinned object in the epoch at its position in `epochs`, or
// none if no choice of tags would keep the rules.
pub fn Plan.new(heap: Snapshot, policy: Policy, epochs: [Epoch]) -> Plan? {
  require epochs.size == heap.unpinned.size
  claim if result is some(plan) { plan.policy == policy and plan.is_for(heap) }

  // Tags never get in the way: any epochs that are in time and within the budget give a plan.
  claim every tasks: List<Task> {
    if work.stand_for(tasks, heap, policy) and schedule.fits(tasks, policy, epochs) {
      result is not none
    }
  }

  retags = with_new_tags(heap, epochs)
  prove every tasks: List<Task> {
    if work.stand_for(tasks, heap, policy) {
      every epoch in 1..=policy.max_age {
        schedule.load(tasks, epochs, epoch) == bytes_in(retags, epoch)
      }
    }
  }

  if retags.any(retag => retag.epoch > policy.deadline(retag.object)) { return none }
  if bytes_by_epoch(retags, policy.max_age).any(bytes => bytes > policy.budget_bytes) {
    return none
  }

  for i in 1..retags.size {
    (left, right) = (retags[i - 1], retags[i])
    if left.object.clashes_with(right.object) and left.epoch > 1 and right.epoch > 1 { return none }
  }

  for i, retag in retags {
    if retag.epoch > 1 and heap.clashes_with_pin(i) { return none }
  }

  // Only neighbors in the list can be adjacent.
  prove every i in 0..retags.size {
    every j in 0..retags.size {
      if retags[i].object.end == retags[j].object.start { j == i + 1 }
    }
  } by {
    heap.is_in_order()
  }

  // So these are the only pairs whose tags matter.
  prove every i in 1..retags.size {
    if retags[i - 1].object.end == retags[i].object.start { never_match(retags[i - 1], retags[i]) }
  }

  Plan { policy, retags, pinned: heap.pinned }
}

// No object is left out, and none is made up.
pub spec fn Plan.is_for(self, heap: Snapshot) -> Bool {
  @pinned == heap.pinned
    and @retags.size == heap.unpinned.size
    and every i in 0..@retags.size { @retags[i].object == heap.unpinned[i] }
}

pub spec fn has_no_plan(heap: Snapshot, policy: Policy) -> Bool {
  every plan: Plan { not (plan.policy == policy and plan.is_for(heap)) }
}

// No budget below `bytes` has a plan.
pub spec fn has_floor(heap: Snapshot, max_age: Epoch, bytes: Int) -> Bool {
  every plan: Plan {
    if plan.policy.max_age == max_age and plan.is_for(heap) { plan.policy.budget_bytes >= bytes }
  }
}

// A plan for a smaller budget would be one for this budget too.
pub proof fn no_plan_gives_floor(heap: Snapshot, policy: Policy) {
  claim if has_no_plan(heap, policy) { has_floor(heap, policy.max_age, policy.budget_bytes + 1) }

  prove every plan: Plan {
    if plan.policy.max_age == policy.max_age
        and plan.policy.budget_bytes <= policy.budget_bytes
        and plan.is_for(heap) {
      Plan { policy, retags: plan.retags, pinned: plan.pinned }.is_for(heap)
        and not has_no_plan(heap, policy)
    }
  }
}

// The most bytes that any one epoch retags.
pub fn Plan.peak_bytes(self) -> Int {
  claim every epoch in 1..=@policy.max_age { bytes_in(@retags, epoch) <= result }
  claim any epoch in 1..=@policy.max_age { bytes_in(@retags, epoch) == result }

  bytes_by_epoch(@retags, @policy.max_age).max() else panic("a plan has an epoch")
}

// The first item is for epoch 1.
fn bytes_by_epoch(retags: [Retag], last: Epoch) -> List<Int> {
  require every retag in retags { retag.epoch <= last }
  claim result.size == last
  claim every epoch in 1..=last { result[epoch - 1] == bytes_in(retags, epoch) }

  var bytes = List.filled(last, 0)
  for retag in retags { bytes[retag.epoch - 1] += retag.object.size() }

  bytes
}

// A new tag differs from both the old and the new tags of the objects on either side, so it doesn't
// matter which of them is retagged first.
fn with_new_tags(heap: Snapshot, epochs: [Epoch]) -> List<Retag> {
  require epochs.size == heap.unpinned.size
  claim result.size == heap.unpinned.size and are_well_tagged(result, heap)
  claim every i in 0..heap.unpinned.size { result[i].epoch == epochs[i] }

  objects = heap.unpinned
  var retags = List<Retag>()
  for i, object in objects {
    var taken = [object.tag; 3]
    if heap.pin_before(i) is some(pin) {
      taken[0] = pin.tag
    } else if i > 0 {
      taken[0] = objects[i - 1].tag
      taken[1] = retags[i - 1].tag
    }

    if heap.pin_after(i) is some(pin) {
      taken[2] = pin.tag
    } else if i + 1 < objects.size {
      taken[2] = objects[i + 1].tag
    }

    retags.push(Retag { object, epoch: epochs[i], tag: next_tag(object.tag, taken) })
  }

  retags
}

spec fn are_well_tagged(retags: [Retag], heap: Snapshot) -> Bool {
  objects = heap.unpinned
  retags.size <= objects.size and every i in 0..retags.size {
    retags[i].object == objects[i]
      and retags[i].tag != 0
      and retags[i].tag != objects[i].tag
      and (if i > 0 and objects[i - 1].end == objects[i].start {
        retags[i].tag != objects[i - 1].tag and retags[i].tag != retags[i - 1].tag
      })
      and (if i + 1 < objects.size and objects[i].end == objects[i + 1].start {
        retags[i].tag != objects[i + 1].tag
      })
      and every pin in heap.pinned {
        if pin.end == objects[i].start or pin.start == objects[i].end { retags[i].tag != pin.tag }
      }
  }
}

// Tags go round in a cycle. Picking the lowest free one would soon bring back an object's earlier
// tag, and a stale pointer would match again.
fn next_tag(current: Tag, taken: [Tag; 3]) -> Tag {
  claim 1 <= result <= 15 and result != current
  claim result != taken[0] and result != taken[1] and result != taken[2]

  for step in 0..3 {
    tag = (current + step) % 15 + 1
    if not taken.has(tag) { return tag }
  }

  (current + 3) % 15 + 1
}
