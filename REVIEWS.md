# Reviews

## 2027-01-07, at 19a2f56

Everything here was seen in the built server, over HTTP.

### Bugs

**1. Restarting a nearly full server strands its jobs, and stewards can't make room.**
- *Input.* Run with `STET_MEMORY=256M`, as README.md allows, and enroll eight members with 100,000 minutes
  each. One request at a time, have them take turns to get 33 quotes. Each is one layer of 33,000 lines,
  from (0, 0) to (1, 0) and back, at speed 50 and power 50, in one pass. All 33 get 201. Accept the first
  two, and start the first. The machine can fetch the second's layers. Stop the server with SIGTERM, and
  start it again with the same settings.
- *Right answer.* The machine can still fetch a drawing and report its run, and canceling and shutting out
  still work. NOTES.md says that on a nearly full server "the jobs that it has can still be cut or
  canceled", and that "an account can still be shut out".
- *What it did.* `GET /jobs/:id/layers` got 503. The running job's report got 507, from the machine or a
  steward, so its cutting couldn't be charged. Canceling got 507, from the member or a steward, and so did
  shutting out each of four members. It was the same a minute later, and after a second restart. With
  `STET_MEMORY=512M` it all worked, and no data had been lost.
- *Other sizes.* Filling the server until 507 with jobs of 20,000, 32,769 or 40,000 lines, and restarting,
  also stopped drawings and canceling. With 1,000, 5,000, 10,000, 17,000, 30,000 or 50,000 it didn't.
  But it did with jobs of two layers of 25,000 arcs, when the last quotes were sent four at a time.

**2. Canceled jobs can block everyone's quotes, and README.md's remedy doesn't help.** This takes members
who mean harm, or a script that has run away.
- *Input.* At 256 MB, four members with 0 minutes each quote one line, under a name of 100 emoji, and
  cancel it, over and over. After 207,368 jobs in all, which took under three minutes, quotes get 507. A
  steward shuts all four out, and then Ann asks for a quote of three lines.
- *Right answer.* 201. README.md says that `GET /members` shows whose jobs are taking the room, and that
  shutting them out "frees it at once".
- *What it did.* `GET /members` showed 0 open jobs for everyone, and Ann got 507 before and after the
  shutting out. She got 201 after a restart, though the server then began with 124 MB in use.

**3. A `/*` inside an unquoted CSS `url()` silently drops a shape.** An editor is unlikely to write this.
- *Input.* On a page of 200 by 100 mm, with red cut and blue skipped: `<line stroke="red" x2="9"/>` and
  `<rect width="20" height="20" stroke="blue" style="fill:url(a/*b);stroke:red"/>`.
- *Right answer.* The rect is red, since CSS has no comments inside such a URL. By rule 13 it's cut, or the
  file is refused.
- *What it did.* 201, with only the line, and `size_mm` `[9,0]`. With `url(a/b)` it's `[20,20]`. In a
  `<style>`, `@font-face{src:url(data:a;base64,AA/*AA)}` loses the rules after it in the same way.

### For the owner to decide
Each of these may be deliberate, but could hurt someone.
- **A wrong report can't be put right.** A steward reported Ann's running job as finished. The machine's
  true report, of a fault at 5 mm, got 409, and so did forgiving the run. She paid all 34340 ms.
- **A steward can cut for free,** by reporting their own run as stopped at its start. The machine's
  `finished` then gets 409. Only `reported_by` shows it.
- **A dismissed steward can come back.** Bo appointed a second account, the head steward dismissed Bo, and
  that account appointed Bo again.
- **A stolen head steward's account can't be stopped.** Restarting with a new `STEWARD_NAME` makes a second
  head steward, who gets 403 for shutting out the first.
- **Names can be imitated.** `sаm`, with a Cyrillic а, joined beside `sam`. A steward who goes by the names
  in `GET /members` could enroll or appoint the wrong one.
- **A skip is charged for travel that may not happen.** A job stopped 10 mm along a line of 1 m, and skipped
  to a layer that starts just there. Of the next run's 4124 ms, 3450 were travel from the line's far end.
- **A skip frees no time until the job ends.** One job held 23846 ms for a last layer that cost 10011.
- **A layer that's over a lowered limit can't be skipped.** Resuming gets 422, even if all that's left to
  cut is within the limit.
- **A member can lower their own price.** Fifty circles of radius 1 mm, at 500 mm/s, cost 7219 ms as arcs
  and 1406 as 64 lines each. A line of 1 m costs 3483 ms at 300 mm/s, and 1414 at 10,000, whether or not the
  machine can go that fast.
- **A sheet can be wasted on a job that's quoted without complaint.** A shape in a group with `opacity="0"`
  is cut. A one-inch square drawn at 72 px to the inch is 19.05 mm. A line from x = -9 m to 9 m gets 201.
- **Some scripts and animation are ignored,** though README.md calls them unsupported. A red rect with
  `onload="this.remove()"` is cut. A hidden or skipped one is left out, even if a `<set>` inside it makes it
  visible or red.

### Tried, with nothing else found
- 150 random jobs through stops, faults, skips, forgiving and kills, with reports and forgiving sent three
  at a time. Their places and charges added up. Of eight quotes accepted at once, only the one that fit was.
- Odd bodies for resuming, positions at and past each edge, odd run numbers and page cursors, and a repeated
  idempotency key. The job routes as a stranger, an account with no allowance, another member and the machine.
- 1,200 random paths under transforms, against geometry worked out separately. The worst error was 0.04 mm,
  and each cost what its drawing did at `POST /jobs`. About 100 files with awkward styles, hiding or numbers.
- About 30 hostile requests of up to 8 MB at 256 MB, each answered within 2 seconds. Twelve of the largest
  jobs at once, and a stalled upload beside another.

Expiry and the turn of a month were only read, since they need another clock. No browser or editor was at
hand, so SVG and CSS were judged from their standards.
