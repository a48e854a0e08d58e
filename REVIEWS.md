# Reviews

## 2027-01-07, of c5ba964

One small bug, in how near the advice is to its floor. No lost data, panic or leak between teams was
seen, nor a plan that breaks a rule for the objects that were read.

### What I tried

All of it went through the built server. An object is written (start, end, tag, age, pinned).

- About 5,000 random heaps of up to 60 objects, many with pinned ones and clashes. A separate model
  checked the plans, tags, totals, report.csv and advice, by brute force up to eight unpinned objects.
- About 200 heaps of 20,000 to 60,000 small objects for the 1%, and hard heaps of up to a million,
  whose slowest answer took 16 s. Files of 100 columns and of 128 MiB, odd CSV and odd queries.
- A stranger, a removed member, a reused name, the same upload twelve times at once and at a full
  quota, 5,100 replans, and a replan or a download that races a deletion.
- Fifteen stops and fifteen kills during one plan each, a memory limit of 1 GB, a stored file cut
  short, and an upgrade from the build before pinned objects. I didn't try a full disk.

### Bugs

1. **The advised budget can be over 1% above the floor on an ordinary heap.**
   - Input: 24,500 objects with random tags from 1 to 15 and age 0. Object `i` starts at `80 * i`, and
     has 64 bytes, except that the first has 24. Upload it with `max_age=1000`, and `budget_bytes=least`
     or `budget_bytes=1580`.
   - Right answer: a budget within 1% of the floor, as README.md and NOTES.md promise for tens of
     thousands of small objects when an epoch holds dozens. Here it holds 24 or 25. No budget below
     1,600 has a plan, since some epoch has to take 25 objects of 64 bytes.
   - What it did: `least` has `peak_bytes` 1600 and `floor_bytes` 1568, which is 2.0%. Budget 1580 gets
     an uncertain `no_room` with the same two numbers, so the team is told that a plan may exist. If
     the first object has 64 bytes too, both numbers are 1600.
   - With 24 bytes for every thousandth object, 30,200 objects get 1984 and 1936 (2.5%), and 60,200
     get 3904 and 3856 (1.2%, at 60 to an epoch).

### For the owner to decide

README.md or NOTES.md names the gap behind each of these, and each could hurt a user.

1. **A new replan can retag a pinned object, with no warning.** On the build before pinned objects
   (e1c3fb4), upload the ticket's small heap while the team's workers are busy, and upgrade while it
   waits. That plan, and a later replan of it with `least`, have the row `1,0x1000,0x101000,1048576,9,10`
   for the pinned buffer, though their snapshot.csv marks it as pinned. Only the missing `pinned_count`
   shows it. That's against the ticket's "must hold 1", and is the second open question in NOTES.md.
2. **An old report's advice can fail if its file has pinned objects.** On that build, upload
   (0, 8, 3, 0, 1), (8, 108, 3, 0, 0) and (200, 300, 1, 1, 0), with budget 50 and `max_age` 2. After the
   upgrade its report still says "A budget of 108 bytes would work". A replan asks for an upload, and
   the upload with 108 gets `clashes`, advising 200. "Must hold 2" and "answers that are already saved
   stay as they are" disagree here.
3. **One pinned object with tag 0, or one adjacent pinned pair that shares a tag, gets the whole heap
   a 400,** and not a report. The message names them. That's the first open question in NOTES.md.
4. **A `pinned` column whose name is slightly off is ignored, and its objects are retagged.** With a
   no-break space after `pinned` in the header, (0, 8, 1, 0, 1) is planned with one retag.
5. **A snapshot that has a plan can be reported infeasible,** with `is_certain: false`. On heaps built to
   fill every epoch to exactly 1,000 bytes with three objects, `least` needed up to 1,025.
6. **Two teams can hold all three workers.** While each had five hard heaps of a million objects
   waiting, a third team's single object waited up to 15 s.

## 2027-01-07, second review, of e2789ff

The code is the same as above. One small bug, which breaks the same 1% from the other side. No lost
data, panic or leak between teams was seen.

### What I tried

All of it went through the built server.

- A million objects at the highest addresses, sizes and ages, 24 downloads of that plan at once, and a
  restart and a deletion with ten million objects stored. Also 55 heaps of 99,000 to a million objects,
  three at a time, whose slowest answer took 19 s.
- About 2,800 heaps of 9 to 3,000 objects, most of them full of clashes. Each got the same answer as on
  the build before pinned objects, its advice worked, and it kept README.md's bound for any heap.
- About 5,400 heaps built round a known plan, and 400 of 20,000 to 90,000 small objects, comparing
  `least` with the floor, or with the budgets that get a plan by asking.
- Writes that fail during planning, by a limit on the size of files, and then room again. Uploads got
  507, and both waiting plans got their answers. That stood in for a full disk.
- An upgrade straight from the first build (3f226e1), with finished plans and a waiting one.
- Members who remove each other or delete their accounts at once, some followed by a kill, and uploads
  that race a removal or the team's deletion. 5,000 separate uploads, paged and then deleted.
- Uploads that are chunked, cut short, gzipped or multipart, and the service's own downloads as uploads.

I didn't take a plan through the half hour to `failed`, or try a backup.

### Bugs

1. **On an ordinary heap, the advised budget can be over 1% above a floor that itself gets a plan.**
   In the first review's bug the budget was the least and the floor was loose. Here the floor is exact.
   - Input: 90,000 objects with random tags from 1 to 15. Object `i`, from 0, starts at `128 * i`, has 48
     bytes if `i % 4 == 3` and otherwise 64, and has age `(i / 4) % 1803`, rounding down. Upload it with
     `max_age=3607` and `budget_bytes=least`.
   - Right answer: a peak from 1504 to 1519, since README.md and NOTES.md promise 1% when an epoch holds
     dozens. Here it holds 23 to 30. A replan with `budget_bytes=1504` is planned in half a second, and
     its rows are in time and within that budget.
   - What it did: `peak_bytes` 1520 and `floor_bytes` 1504, which is 1.06%. Budget 1503 gets a report that
     advises 1520 too.

### For the owner to decide

1. **A budget can be reported infeasible although a smaller one gets a plan.** README.md allows that
   below the advised budget, but here it's 15% more than one that works, on just 32 objects. They all
   have tag 3, the first three are adjacent, and the rest have gaps between them. As bytes/age:

       1083/11 3560/8 1842/26 2781/15 3599/7 3843/24 4064/9 3971/13 3925/0 2060/25 2814/10
       4033/6 2882/10 3818/23 3101/21 3120/12 3922/19 3610/2 2745/28 3587/5 2827/13 4072/4
       4017/14 3613/17 3578/23 4049/19 3155/3 3917/0 2846/22 3062/1 3325/0 3823/20

   With `max_age` 30, budgets 4072 and 4400 are planned. Budgets 4700 and 4804 get an uncertain `no_room`
   that advises 4805, even when the team already has the plan for 4072. `least` gives 4805, which is
   18% more than is needed. I shrank this from a heap built round a known plan, and such heaps are rare.
2. **With a few objects to an epoch, the gap can be well over README.md's "5% or so".** Take 26,000
   objects, where object `i` starts at `128 * i`, has 48 bytes if `i` is even and otherwise 64, and has age
   `(i / 2) % 2500`. With `max_age` 10000, `least` gives 176 and a floor of 160 (10%), and asking for 160
   gets a plan. A random heap of 25,000 with those two sizes got 176 and 147 (20%), and 161 got a plan.
3. **A replan ignores values that are misspelled or sent in its body.** `replan?budget=64`, or a JSON body
   of `{"budget_bytes": 64}` as the team routes would take, gets 202 with the old plan. Only the id and
   the budget in the reply show that nothing was replanned.
4. **Uploading again doesn't end `upload_needed` if the values are the same.** A certain report from
   before there was advice answers a replan with 409. Uploading its file with the same values returns
   that same report, still with no advice, and its replan gets 409 again. The team has to change a value
   or delete the report.
