import tasks
import server/attachments { fake_file }
import server/private_rows { Private }
import server/scenarios
import ./client { create_team, post_snapshot, upload, with_team }
import ./core/advice { Advice }
import ./red_team { goal, red_team }
import ./summary { ReportSummary, Summary }

with scenarios

test "the same snapshot and policy get the same plan, even at once, but only within a team" {
  with_team((ann, team) => {
    plans = simulate(only: [], () => tasks.map_index(2, _ => upload(ann, team)))
    expect plans[0] == plans[1] and upload(ann, team, max_age: 4) != plans[0]
    elsewhere = post_snapshot(ann, create_team(ann, "other"))
    expect not plans[0].ends_with(elsewhere.text_at("id"))
  })
}

fn report(is_certain: Bool, would_work: Advice?) -> Summary {
  :infeasible(ReportSummary {
    reason: :no_room,
    epoch: 1,
    is_certain,
    object_count: 1,
    total_bytes: 8,
    largest: [],
    would_work,
  })
}

test "an uncertain report with no advice and a failed plan are passed over, and no other answer" {
  advice = Advice { budget_bytes: 9, floor_bytes: 8 }
  (summary, is_matched) = each(
    (Summary.failed, false),
    (report(is_certain: false, would_work: none), false),
    (report(is_certain: false, would_work: advice), true),
    (report(is_certain: true, would_work: none), true),
    (report(is_certain: true, would_work: advice), true),
  )

  (empty, viewer) = red_team()
  var state = empty
  uploaded = Upload {
    at: Moment.epoch(),
    goal,
    snapshot: fake_file(),
    object_count: 1,
    were_pins_read: true,
  }

  state.uploads.put(("red", "m"), Private("red", uploaded))
  state.outcomes.put(("red", "m"), Private("red", Outcome { summary }))
  expect earlier_plan(state, viewer, uploaded) == if is_matched { some("m") } else { none }
  if is_matched { return }

  new_id = each("a", "z")
  state.uploads.put(("red", new_id), Private("red", uploaded))
  expect earlier_plan(state, viewer, uploaded) == new_id
}
