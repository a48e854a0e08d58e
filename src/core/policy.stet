// The budget and the `max_age` that a snapshot is planned under.
import ./snapshot { Object }

// These limits are far above any real policy's, and keep every total within an Int.
pub const max_budget_bytes = 1 << 48
pub const max_epochs = 10_000

pub type Budget = Int where 1 <= it <= max_budget_bytes
pub type Epoch = Int where 1 <= it <= max_epochs

// A plan covers `max_age` epochs, so each object that isn't pinned needs one retag in it.
pub data Policy { budget_bytes: Budget, max_age: Epoch }

// What a team asks for. With no `budget_bytes`, it wants the least that can be found.
pub data Goal { budget_bytes: Budget?, max_age: Epoch }

// The policy that a report is about. The least budget only gets one if the largest would.
pub fn Goal.widest_policy(self) -> Policy {
  Policy { budget_bytes: @budget_bytes else max_budget_bytes, max_age: @max_age }
}

// The last epoch in which the object may be retagged, whatever its neighbors.
pub fn Policy.deadline(self, object: Object) -> Epoch {
  if object.tag == 0 { 1 } else { max(@max_age - object.age, 1) }
}
