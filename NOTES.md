# Notes

## Rules that must always hold
1. After every epoch of my plan, no two adjacent allocations share a tag, pinned or not.
2. No epoch retags more bytes than my budget.
3. Every tag that I'm given is from 1 to 15 and differs from the object's old one, and no object has
   tag 0 after any epoch.
4. Every object that isn't pinned is retagged by the epoch when it's due, or else I get a report and
   no plan.
5. I'm never told for certain that my snapshot is infeasible when a plan exists.
6. Only my team can see or change its snapshots and plans.
7. Once my snapshot is accepted it gets an answer, even across a crash, and that answer never changes.
8. What's planned is just the objects that I uploaded, and what I download is just that plan's retags,
   each once.
9. A report's objects are in my snapshot, and would break the budget at the epoch that it names.
10. Advice is true, with or without pinned objects: what I'm told would work gets a plan, and no budget
    below a floor has one.
11. A plan keeps the same rules, and is as private and as safe across a crash, however I asked for it.
    One for the `least` budget has its peak as the budget.
12. No plan that I ask for retags an object that its file pins, even if it's a replan of an older plan.
13. A snapshot, budget and `max_age` that got a plan from an earlier build still get one, unless the
    file is now refused.

## Other rules
These are the ones that neither SPEC.md nor README.md gives.

Plans and reports:
- A new tag is the next one after the old, going round from 15 to 1, that can't match the object on
  either side, even across a gap, and whether or not that's pinned.
- An object may be retagged well before it's due, if that evens out the epochs.
- `overdue_count` counts the objects whose age is `max_age` or more. A tag of 0 doesn't make one overdue.
- A plan's totals leave pinned objects out, except `pinned_count` and `pinned_bytes`, which are only
  there if something is pinned.
- An object that has to go first because it shares a neighbor's tag, pinned or not, counts in a report
  as a clash, and not as being due. If it's left over, the `no_room` report names epoch 1.
- If `least` finds no budget, it gets the report that 2^48 would. An empty heap's floor is 0.
- A report's floor of one byte above my budget is the advised budget too, if it gets a plan. Above
  160,000 objects the search for that is cut short, and may miss it.
- Asking for the retags or the report of a plan that has none, or none yet, gets 409. An epoch with no
  retags gives an empty list.
- A full disk doesn't count toward a plan's tries. It stays `planning`, and is tried every five minutes.

Asking again:
- The same snapshot and values always get the same answer. If the team already has a plan for that file
  and those values, an upload or a replan returns it, even with an earlier build's advice, and `least`
  matches only `least`. But a plan is passed over, and stays as it is, if it has `failed`, is an uncertain
  report from before there was advice, or answers a replan with 409.
- A replan gets 400 if it has a body, or its query repeats a name or has any but `budget_bytes` and
  `max_age`. That comes before 404 and 409. An empty value counts as left out. Other routes ignore
  unknown names.
- A replan shares the old plan's file, which counts once toward the team's 1 GiB, until the last plan
  that has it is deleted. Its objects count again toward the ten million. It gets 404 if the old plan is
  deleted before the new one is saved.

Earlier builds:
- A plan that was waiting at an upgrade gets its answer for its objects as they were read then.
- A report that an earlier build saved may have no advice, or be uncertain though its floor is above my
  budget.

Teams:
- A team's members are equals. Any of them can remove anyone, including themselves, but not the last
  member.
- A member can be in 100 teams, and a team can have 1,000 members. Past that, the reply is 409.
- Deleting an account takes it out of its teams, one after another in the background, and deletes any
  team that it leaves empty.
