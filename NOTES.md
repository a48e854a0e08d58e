# Notes

## Open questions
None.

## Rules that must always hold
1. After every epoch of my plan, no two adjacent allocations share a tag, pinned or not.
2. No epoch retags more bytes than my budget.
3. Every tag that I'm given is from 1 to 15 and differs from the object's old one, and no object has
   tag 0 after any epoch.
4. Every object that isn't pinned is retagged by the epoch when it's due, or else I get a report and
   no plan.
5. I'm never told for certain that my snapshot is infeasible when a plan exists.
6. Only my team can see or change its snapshots and plans.
7. Once my snapshot is accepted it gets an answer, even across a crash, and that answer never changes.
8. What's planned is just the objects that I uploaded, and what I download is just that plan's retags,
   each once.
9. A report's objects are in my snapshot, and would break the budget at the epoch that it names.
10. Advice is true, with or without pinned objects: what I'm told would work gets a plan, and no budget
    below a floor has one.
11. A plan keeps the same rules, and is as private and as safe across a crash, however I asked for it.
    One for the `least` budget has its peak as the budget.
12. No plan that I ask for retags an object that its file pins, even if it's a replan of an older plan.
13. A snapshot, budget and `max_age` that got a plan from an earlier build still get one, unless the
    file is now refused.

## Other rules
- `age` is the epochs since an object was last retagged, and a plan's epochs count from 1. An object is
  due by epoch `max_age - age`. An overdue one goes in epoch 1, and counts in `overdue_count`.
- Two objects are adjacent if one ends where the other starts.
- A pinned object is never due, takes none of the budget and is never named in a report. It counts
  toward every limit on objects, including their size.
- A column whose ASCII letters and digits spell `pinned`, in any case, is either read as that or gets 400.
- A snapshot gets 400 if a pinned object has tag 0, or two that are adjacent share a tag.
- An object that shares an adjacent pinned object's tag goes in epoch 1. A report counts that as a
  clash, and not as being due.
- A search that gives up reports the snapshot as infeasible, with `is_certain: false` unless the floor
  is above my budget.
- Everyone who can reach the service is trusted, and joining a team needs no consent.
- The advised budget depends only on the snapshot and `max_age`. It and every larger one get a plan, so
  a report never advises a budget that's mine or less. It's the `peak_bytes` of the `least` plan.
- A floor is never above the advised budget, and a certain report's is above my own budget. If asking
  for the floor gets a plan, the floor is the advised budget.
- With eight unpinned objects or fewer, the advice is exact.
- The advised budget is within 1% of the floor if no neighbors share a tag and no object is over 0.9% of
  the floor. With 24 or more objects to an epoch, it's promised for just these too:
  - Tens of thousands with random tags, whose sizes are spread from 16 bytes up in steps of 16.
  - Those where 99 in 100 have one size, and none is over three times that. It can miss if just an
    epoch's worth falls due in every epoch, and very rarely if they only just fit.
- A million objects get their answer, with its advice, within a minute.
- A replan shares the old plan's file, which counts once toward the team's 1 GiB, until the last plan
  that has it is deleted. Its objects count again toward the ten million. An empty value in its query
  counts as left out. It gets 404 if the old plan is deleted before the new one is saved.
- A replan gets 400, and makes no plan, if it has a body or its query has any name but `budget_bytes`
  and `max_age`. As with a bad value, that comes before 404 and 409. Other routes ignore unknown names.
- A plan that an earlier build accepted answers a replan with 409, asking for an upload, unless that
  build read a pinned object in its file, or the file has no objects. If it was waiting at the upgrade,
  it still gets its answer, for its objects as they were read then.
- A team's members are equals. Any of them can add any account by its name, without asking its
  holder, and can remove anyone, including themselves, but not the last member.
- Deleting an account takes it out of its teams, one after another in the background, and deletes any
  team that it leaves empty.
- A member can be in 100 teams, and a team can have 1,000 members. Past that, the reply is 409.
- A new tag is the next one after the old, going round from 15 to 1, that can't match the object on
  either side, even across a gap, and whether or not that's pinned.
- An object may be retagged well before it's due, if that evens out the epochs.
- A `no_room` report names epoch 1 if a left-over object was picked to go first because it shares a
  neighbor's tag, even if its age would let it wait.
- A plan that's waiting for room on the server is tried again every five minutes.
- The same snapshot and policy always get the same answer. If the team already has a plan for that
  file and policy, an upload or a replan returns that plan, so it needs no idempotency key. `least`
  matches only `least`.
- Nothing is matched to a `failed` plan, to an uncertain report that has no advice, or to a plan that
  answers a replan with 409. The request gets a new plan, and the old one stays.
- Asking for the retags or the report of a plan that has none, or none yet, gets 409. An epoch with no
  retags gives an empty list.
- A snapshot can have 128 MiB, 100 columns and a million objects of up to 2^40 bytes. `budget_bytes` is
  `least` or from 1 to 2^48, and `max_age` from 1 to 10,000.
- A team can keep 5,000 plans with ten million objects in all (then 409), and 1 GiB of snapshots (then
  403). It has two of them planned at a time.
