// The least `max_age` that can be found to get a plan with a given budget.
import ./bisect
import ./effort
import ./least
import ./planner
import ./policy { Epoch, Policy, max_epochs }
import ./snapshot { Snapshot }

// Looks above the policy's own `max_age`. What it proposes should get a plan, but is yet to be
// checked.
pub fn propose(heap: Snapshot, policy: Policy) -> Epoch? {
  claim if result is some(max_age) { max_age > policy.max_age }

  (low, too_high) = (policy.max_age + 1, max_epochs + 1)
  if heap.unpinned.size <= effort.max_exact_objects {
    return Epoch.of(bisect.least_passing(low, too_high, bisect.no_limit, max_age => {
      least.find(heap, max_age).is_within(policy.budget_bytes)
    }))
  }

  packed = bisect.least_passing(low, too_high, bisect.no_limit, max_age => {
    planner.packs_at_once(heap, Policy { ..policy, max_age })
  })

  // The planner's slower ways may do with less.
  max_tries = effort.age_tries(heap.unpinned.size)
  Epoch.of(bisect.least_passing(low, packed, max_tries, max_age => {
    planner.decide(heap, Policy { ..policy, max_age }, effort.steps_per_try) is :planned(_)
  }))
}
