# Notes

## Open questions
- **When is an object due?** `age` is taken as the epochs since it was last retagged, and a plan's
  epochs count from 1. So an object is due by epoch `max_age - age`. The other reading allows one
  epoch more. A plan for this one is valid under both, but a snapshot that's reported infeasible may
  have a plan under the other.
- **Is an object that's already overdue infeasible?** No plan can undo the past, and a report is
  about the budget. So an object whose age is `max_age` or more is due in epoch 1, and the plan counts
  it in `overdue_count`. The alternative is a report, and no plan.
- **Are objects with a gap between them adjacent?** Here they aren't: one has to end where the other
  starts.
- **What if the planner can't tell?** Fitting objects into epochs is bin packing, so the search may
  end with neither a plan nor a proof that there's none. The spec has only two outcomes, so that
  snapshot is reported infeasible, with `is_certain: false`. The alternative is a status of its own.
- **Is everyone who can reach the service trusted?** It's built as if they are. Anyone can sign up,
  and the quotas and the workers' turns are by team. So one account with 100 teams can store 100 GiB of
  snapshots and 30 GB of plans in memory, and make others wait behind a job for each of its teams. The
  alternative is sign-up by invitation, or quotas by account.
- **Should joining a team need consent?** It doesn't now. So a stranger can put me in 100 teams, and I
  can't create or join another until I leave one. The alternative is an invitation that I accept.

## Rules that must always hold
1. After every epoch of my plan, no two adjacent allocations share a tag.
2. No epoch retags more bytes than my budget.
3. Every tag that I'm given is from 1 to 15 and differs from the object's old one, and no object has
   tag 0 after any epoch.
4. Every object is retagged by the epoch when it's due, or else I get a report and no plan.
5. I'm never told for certain that my snapshot is infeasible when a plan exists.
6. Only my team can see or change its snapshots and plans.
7. Once my snapshot is accepted it gets an answer, even across a crash, and that answer never changes.
8. What's planned is just the objects that I uploaded, and what I download is just that plan's retags,
   each once.
9. A report's objects are in my snapshot, and would break the budget at the epoch that it names.

## Other rules
- A team's members are equals. Any of them can add any account by its name, without asking its
  holder, and can remove anyone, including themselves, but not the last member.
- Deleting an account takes it out of its teams, one after another in the background, and deletes any
  team that it leaves empty.
- A member can be in 100 teams, and a team can have 1,000 members. Past that, the reply is 409.
- A new tag is the next one after the old, going round from 15 to 1, that can't match the object on
  either side, even across a gap.
- An object may be retagged well before it's due, if that evens out the epochs.
- A `no_room` report names epoch 1 if a left-over object was picked to go first because it shares a
  neighbor's tag, even if its age would let it wait.
- A plan that's waiting for room on the server is tried again every five minutes.
- The same snapshot and policy always get the same answer. If the team already has a plan for that
  file and policy, an upload returns that plan, so it needs no idempotency key.
- Asking for the retags or the report of a plan that has none, or none yet, gets 409. An epoch with no
  retags gives an empty list.
- A snapshot can have 128 MiB, 100 columns and a million objects of up to 2^40 bytes. `budget_bytes` is
  from 1 to 2^48, and `max_age` from 1 to 10,000.
- A team can keep 5,000 plans with ten million objects in all (then 409), and 1 GiB of snapshots (then
  403). It has two of them planned at a time.
