// How much work the search for advice may do. It counts tries and steps, and not time, so that a
// snapshot always gets the same answer.
//
// Which budgets get a plan depends on these numbers. Changing one, even upward, could take a plan
// from a budget that saved advice has promised one.
import ./search

// With this many objects or fewer, no search gives up.
pub const max_exact_objects = 8

// The steps for each budget or `max_age` that's tried, where the planner has only one to spend
// them on.
pub const steps_per_try = search.usual_max_steps / 16

// A try goes through every object, so these limit a bisection's tries times the heap's objects.
const floor_work = 8_000_000
const budget_work = 800_000
const age_work = 500_000

// For raising the floor. Up to 160,000 objects, that's enough tries for any range.
pub fn floor_tries(object_count: Int) -> Int { floor_work / object_count }

// For lowering the budget by repairs and searches.
pub fn budget_tries(object_count: Int) -> Int { budget_work / object_count }

// For lowering `max_age` by asking the planner, which takes seconds on a large heap.
pub fn age_tries(object_count: Int) -> Int { age_work / object_count }

const places_steps = 1_000_000_000
const sorting_steps_per_object = 50

// For lowering the budget by places. A try looks at each epoch for each object of an odd size, and
// sorts the rest.
pub fn places_tries(object_count: Int, odd_count: Int, max_age: Int) -> Int {
  places_steps / (odd_count * max_age + sorting_steps_per_object * object_count)
}

const large_heap_objects = 100_000

// How far above the floor a budget may be left. On a large heap, the last thousandth isn't worth
// the time.
pub fn slack_bytes(object_count: Int, floor_bytes: Int) -> Int {
  if object_count > large_heap_objects { floor_bytes / 1_000 } else { 0 }
}
