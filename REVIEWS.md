# Reviews

## 2027-01-07, second review, at 071c891

This looked where the review below didn't. Everything was seen in the built server, over HTTP. To reach
other dates, the server was run with its clock shifted. No code has changed since bugs 1 to 3 were found,
so the numbers go on from those. Bugs 4 and 5 are further harms in the situation of bug 1.

### Bugs

**4. A server that was working can't start again on its own data.** It needn't ever have refused a quote.
- *Input.* Run with `STET_MEMORY=1G`, and enroll 25 members with 100,000 minutes each. One request at a
  time, have them take turns to get 160 quotes. Each has eight layers of 4,100 lines, from (0, 0) to (1, 0)
  and back, at speed 50 and power 50, in one pass. All get 201. Accept and start the first. The machine can
  fetch its layers, and another member still gets a quote. Stop the server with SIGTERM, and start it again
  with the same settings.
- *Right answer.* It serves what it had. Every member is within their limits, and NOTES.md says that quotes
  get 507 before memory runs out, "so that the jobs that it has can still be cut or canceled".
- *What it did.* It exited with status 2, on each of three starts: "the loaded data leaves no room to serve
  requests within the 1024 MiB memory limit". So nobody can report the running job, or cancel anything to
  make room. With `STET_MEMORY=2G` it started, and no job had been lost.
- *Other sizes.* The same happened at 512M with 77 such quotes. At 1G with 150 it started. At 256M it
  started with each of 22 shapes of job, filled until 507. So a mend of bug 1 should be tried above 256M too.

**5. After a restart, a full server's quotes don't expire,** so it doesn't recover by itself.
- *Input.* At 256 MB, have eight members take turns to quote bug 1's job of 33,000 lines until one gets 507,
  which took 35 or 36. Accept none. Stop the server, and start it eight days later with the same settings.
- *Right answer.* All are `expired` within an hour, and a quote of one line then gets 201. NOTES.md says of
  a nearly full server that "quotes still expire then".
- *What it did.* After 61 minutes all were still open, the one line got 507, and so did canceling and
  shutting out. The log kept saying "expires is stuck at row …: it ran out of memory". Another restart didn't
  help. With `STET_MEMORY=512M` they expired within seconds. Accepting one was rightly refused meanwhile.
- *Other sizes.* With 33 or 34 such quotes they all expired, and with 35 it varied. Full servers that weren't
  restarted, with jobs of 5,000 or 50,000 lines, expired theirs within seconds.

**6. Some odd CSS silently cuts a hidden shape, or drops a visible one.** These break rule 13, as bug 3 does,
but on other text. They'd come from editing by hand, and the first is the likeliest.
- *Input.* On a page of 200 by 100 mm, with red cut and blue skipped: a `<style>` with the text below,
  `<line stroke="red" x2="9"/>`, and `<rect width="20" height="20"/>` with the attributes below.
- *Right answer.* What librsvg 2.54 draws, or else a refusal.
- *What it did.* Each got 201, with the rect as in the last column.

| `<style>` | The rect's attributes | librsvg | Server |
|-|-|-|-|
| `@font-face{font-family:x;src:url(Ann's.ttf)} .a{display:none}` | `class="a" stroke="red"` | hidden | cut |
| `.b{fill:url(a[1.png)}.a{stroke:red}` | `class="a" stroke="blue"` | red | left out |
| | `stroke="blue" style="fill:url(ann's.svg#p);stroke:red"` | red | left out |
| | `stroke="blue" style="str\oke:red"` | red | left out |
| | `stroke="red" style="-webkit-display:none"` | red | left out |
| | `stroke="blue" style="-webkit-stroke:red"` | blue | cut |
| `.a/**/b{stroke:red}` | `class="ab" stroke="blue"` | blue | cut |
| `.a{stroke:blue;stroke:rgb(255,0%,0)}` | `class="a"` | blue | cut |

### For the owner to decide
Each of these may be deliberate, but could hurt someone.
- **Forgiving after the month has turned gives nothing that can be used.** A January fault cost Ann 3337 ms.
  It was forgiven on 1 February, and her `available_ms` stayed as it was.
- **A changed password doesn't shut out a thief who made a machine key.** After the steward changed it, the
  key read Ann's drawing, started her job and reported it finished. The run says `machine`, and is final.
- **A mistaken resume can't be taken back.** `POST /jobs/:id/resume?from_layer=1` gets 200 and ignores the
  query, so the job is queued for the pass that would scorch it. Sending the right body then gets 409.
- **An early quote jumps the queue.** Ann quoted first and accepted last, and her job was first.
- **Dismissing a steward can cut off the laser in the middle of a job.** Its report got 401. The job stayed
  running, and its member couldn't cancel it.
- **A steward can give themselves any allowance.** One set their own to 1,000,000 minutes.
- **A position with a fourth decimal place isn't rounded.** A stop at 33.3333333 mm gets 400, so a machine
  that sends its own floats can't report most stops or faults.
- **A shape that lies exactly on its copy is cut and charged twice,** with the same `size_mm` and no warning.
- **README.md says nothing about backups.** After a kill, the journal was cut to half its length. The server
  started with 11 of 30 charges, and logged only that it had removed 102 bytes. The store can't tell that
  from a crash. Damage after a clean stop was either harmless or refused, with advice to restore a backup.

### Tried, with nothing else found
- Accepting a second before a quote's time is up and just after, holds and charges across the turn of a
  month, a leap day, the year 2100, and a clock set back.
- 654 real SVG files, nearly all icons, with their strokes set to red and their pages to 100 mm. Three were
  rightly refused, for text or clipping. The rest matched librsvg's picture, in a comparison that shows an
  error of 0.2 mm. About 80 more were written by hand, and gave bug 6.
- 400 random drawings under random settings, against a planner written separately from README.md's model.
  Cutting, travel and wear agreed to within 0.1% and 2 ms. The largest and smallest segments at every
  extreme of the settings.
- Making a key, logging in and accepting while being dismissed or shut out, and logging in during a change of
  password, 90 times in all. No key, session or job survived that shouldn't have. A kill while shutting out a
  member with 200 jobs did all of it or none.
- Odd settings, materials and names, a machine key on people's routes, a dismissed steward's repeated
  request, guessing a password, every list a page at a time, and README.md's examples.
- A second server on the same data, data behind a link or replaced while in use, files that can't grow, and
  the first release's data.
- A job of 3,001 runs, 250 of the largest jobs quoted and canceled between kills, 200 cut on a nearly full
  server, and an account with no allowance sending 32 bodies of 8 MB at a time.

## 2027-01-07, at 19a2f56

Everything here was seen in the built server, over HTTP.

### Bugs

**1. Restarting a nearly full server strands its jobs, and stewards can't make room.**
- *Input.* Run with `STET_MEMORY=256M`, as README.md allows, and enroll eight members with 100,000 minutes
  each. One request at a time, have them take turns to get 33 quotes. Each is one layer of 33,000 lines,
  from (0, 0) to (1, 0) and back, at speed 50 and power 50, in one pass. All 33 get 201. Accept the first
  two, and start the first. The machine can fetch the second's layers. Stop the server with SIGTERM, and
  start it again with the same settings.
- *Right answer.* The machine can still fetch a drawing and report its run, and canceling and shutting out
  still work. NOTES.md says that on a nearly full server "the jobs that it has can still be cut or
  canceled", and that "an account can still be shut out".
- *What it did.* `GET /jobs/:id/layers` got 503. The running job's report got 507, from the machine or a
  steward, so its cutting couldn't be charged. Canceling got 507, from the member or a steward, and so did
  shutting out each of four members. It was the same a minute later, and after a second restart. With
  `STET_MEMORY=512M` it all worked, and no data had been lost.
- *Other sizes.* Filling the server until 507 with jobs of 20,000, 32,769 or 40,000 lines, and restarting,
  also stopped drawings and canceling. With 1,000, 5,000, 10,000, 17,000, 30,000 or 50,000 it didn't.
  But it did with jobs of two layers of 25,000 arcs, when the last quotes were sent four at a time.

**2. Canceled jobs can block everyone's quotes, and README.md's remedy doesn't help.** This takes members
who mean harm, or a script that has run away.
- *Input.* At 256 MB, four members with 0 minutes each quote one line, under a name of 100 emoji, and
  cancel it, over and over. After 207,368 jobs in all, which took under three minutes, quotes get 507. A
  steward shuts all four out, and then Ann asks for a quote of three lines.
- *Right answer.* 201. README.md says that `GET /members` shows whose jobs are taking the room, and that
  shutting them out "frees it at once".
- *What it did.* `GET /members` showed 0 open jobs for everyone, and Ann got 507 before and after the
  shutting out. She got 201 after a restart, though the server then began with 124 MB in use.

**3. A `/*` inside an unquoted CSS `url()` silently drops a shape.** An editor is unlikely to write this.
- *Input.* On a page of 200 by 100 mm, with red cut and blue skipped: `<line stroke="red" x2="9"/>` and
  `<rect width="20" height="20" stroke="blue" style="fill:url(a/*b);stroke:red"/>`.
- *Right answer.* The rect is red, since CSS has no comments inside such a URL. By rule 13 it's cut, or the
  file is refused.
- *What it did.* 201, with only the line, and `size_mm` `[9,0]`. With `url(a/b)` it's `[20,20]`. In a
  `<style>`, `@font-face{src:url(data:a;base64,AA/*AA)}` loses the rules after it in the same way.

### For the owner to decide
Each of these may be deliberate, but could hurt someone.
- **A wrong report can't be put right.** A steward reported Ann's running job as finished. The machine's
  true report, of a fault at 5 mm, got 409, and so did forgiving the run. She paid all 34340 ms.
- **A steward can cut for free,** by reporting their own run as stopped at its start. The machine's
  `finished` then gets 409. Only `reported_by` shows it.
- **A dismissed steward can come back.** Bo appointed a second account, the head steward dismissed Bo, and
  that account appointed Bo again.
- **A stolen head steward's account can't be stopped.** Restarting with a new `STEWARD_NAME` makes a second
  head steward, who gets 403 for shutting out the first.
- **Names can be imitated.** `sаm`, with a Cyrillic а, joined beside `sam`. A steward who goes by the names
  in `GET /members` could enroll or appoint the wrong one.
- **A skip is charged for travel that may not happen.** A job stopped 10 mm along a line of 1 m, and skipped
  to a layer that starts just there. Of the next run's 4124 ms, 3450 were travel from the line's far end.
- **A skip frees no time until the job ends.** One job held 23846 ms for a last layer that cost 10011.
- **A layer that's over a lowered limit can't be skipped.** Resuming gets 422, even if all that's left to
  cut is within the limit.
- **A member can lower their own price.** Fifty circles of radius 1 mm, at 500 mm/s, cost 7219 ms as arcs
  and 1406 as 64 lines each. A line of 1 m costs 3483 ms at 300 mm/s, and 1414 at 10,000, whether or not the
  machine can go that fast.
- **A sheet can be wasted on a job that's quoted without complaint.** A shape in a group with `opacity="0"`
  is cut. A one-inch square drawn at 72 px to the inch is 19.05 mm. A line from x = -9 m to 9 m gets 201.
- **Some scripts and animation are ignored,** though README.md calls them unsupported. A red rect with
  `onload="this.remove()"` is cut. A hidden or skipped one is left out, even if a `<set>` inside it makes it
  visible or red.

### Tried, with nothing else found
- 150 random jobs through stops, faults, skips, forgiving and kills, with reports and forgiving sent three
  at a time. Their places and charges added up. Of eight quotes accepted at once, only the one that fit was.
- Odd bodies for resuming, positions at and past each edge, odd run numbers and page cursors, and a repeated
  idempotency key. The job routes as a stranger, an account with no allowance, another member and the machine.
- 1,200 random paths under transforms, against geometry worked out separately. The worst error was 0.04 mm,
  and each cost what its drawing did at `POST /jobs`. About 100 files with awkward styles, hiding or numbers.
- About 30 hostile requests of up to 8 MB at 256 MB, each answered within 2 seconds. Twelve of the largest
  jobs at once, and a stalled upload beside another.

Expiry and the turn of a month were only read, since they need another clock. No browser or editor was at
hand, so SVG and CSS were judged from their standards.
