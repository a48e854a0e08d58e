# Reviews

## 2027-01-07, of c5ba964

One small bug, in how near the advice is to its floor. No lost data, panic or leak between teams was
seen, nor a plan that breaks a rule for the objects that were read.

### What I tried

All of it went through the built server. An object is written (start, end, tag, age, pinned).

- About 5,000 random heaps of up to 60 objects, many with pinned ones and clashes. A separate model
  checked the plans, tags, totals, report.csv and advice, by brute force up to eight unpinned objects.
- About 200 heaps of 20,000 to 60,000 small objects for the 1%, and hard heaps of up to a million,
  whose slowest answer took 16 s. Files of 100 columns and of 128 MiB, odd CSV and odd queries.
- A stranger, a removed member, a reused name, the same upload twelve times at once and at a full
  quota, 5,100 replans, and a replan or a download that races a deletion.
- Fifteen stops and fifteen kills during one plan each, a memory limit of 1 GB, a stored file cut
  short, and an upgrade from the build before pinned objects. I didn't try a full disk.

### Bugs

1. **The advised budget can be over 1% above the floor on an ordinary heap.**
   - Input: 24,500 objects with random tags from 1 to 15 and age 0. Object `i` starts at `80 * i`, and
     has 64 bytes, except that the first has 24. Upload it with `max_age=1000`, and `budget_bytes=least`
     or `budget_bytes=1580`.
   - Right answer: a budget within 1% of the floor, as README.md and NOTES.md promise for tens of
     thousands of small objects when an epoch holds dozens. Here it holds 24 or 25. No budget below
     1,600 has a plan, since some epoch has to take 25 objects of 64 bytes.
   - What it did: `least` has `peak_bytes` 1600 and `floor_bytes` 1568, which is 2.0%. Budget 1580 gets
     an uncertain `no_room` with the same two numbers, so the team is told that a plan may exist. If
     the first object has 64 bytes too, both numbers are 1600.
   - With 24 bytes for every thousandth object, 30,200 objects get 1984 and 1936 (2.5%), and 60,200
     get 3904 and 3856 (1.2%, at 60 to an epoch).

### For the owner to decide

README.md or NOTES.md names the gap behind each of these, and each could hurt a user.

1. **A new replan can retag a pinned object, with no warning.** On the build before pinned objects
   (e1c3fb4), upload the ticket's small heap while the team's workers are busy, and upgrade while it
   waits. That plan, and a later replan of it with `least`, have the row `1,0x1000,0x101000,1048576,9,10`
   for the pinned buffer, though their snapshot.csv marks it as pinned. Only the missing `pinned_count`
   shows it. That's against the ticket's "must hold 1", and is the second open question in NOTES.md.
2. **An old report's advice can fail if its file has pinned objects.** On that build, upload
   (0, 8, 3, 0, 1), (8, 108, 3, 0, 0) and (200, 300, 1, 1, 0), with budget 50 and `max_age` 2. After the
   upgrade its report still says "A budget of 108 bytes would work". A replan asks for an upload, and
   the upload with 108 gets `clashes`, advising 200. "Must hold 2" and "answers that are already saved
   stay as they are" disagree here.
3. **One pinned object with tag 0, or one adjacent pinned pair that shares a tag, gets the whole heap
   a 400,** and not a report. The message names them. That's the first open question in NOTES.md.
4. **A `pinned` column whose name is slightly off is ignored, and its objects are retagged.** With a
   no-break space after `pinned` in the header, (0, 8, 1, 0, 1) is planned with one retag.
5. **A snapshot that has a plan can be reported infeasible,** with `is_certain: false`. On heaps built to
   fill every epoch to exactly 1,000 bytes with three objects, `least` needed up to 1,025.
6. **Two teams can hold all three workers.** While each had five hard heaps of a million objects
   waiting, a third team's single object waited up to 15 s.
