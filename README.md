# Laser Minutes Meter

This is an HTTP service for a makerspace that shares a laser cutter. It tells a member what a job will
cost before they waste a sheet on it, and charges the job to their monthly allowance. Costs are in laser
time, and not in money. They cover cutting, travel, and extra time for the wear that high power puts on
the tube.

There are three kinds of caller. **Members** send in drawings, and accept the quotes that fit their
allowance. **The machine** takes jobs from a queue, and reports where each run ended. **Stewards** set
allowances and each material's power limit, and can forgive a run that a fault stopped.

A member never pays more than the quote that they accepted. A job that stops is charged only for the path
that was cut, and resuming it doesn't charge that path again. [The last section](#whats-proved-and-what-isnt)
says how much of this is proved.

## A job from start to finish

Build the server and start it. The two settings create Sam, the head steward, on the first start.

    stet build
    STEWARD_NAME=sam STEWARD_PASSWORD='a long password' tmp/main

Then paste this into bash, in another terminal. It needs Python 3, and curl 7.82 or later.

    api() { curl -s -X "$2" "127.0.0.1:8080$3" -H "Authorization: Bearer $1" ${4:+--json} ${4:+"$4"}; echo; }
    field() { python3 -c "import json, sys; print(json.load(sys.stdin)['$1'])"; }

    # Ann joins. Sam enrolls her, allows a material, and makes a key for the machine.
    joined=$(curl -s 127.0.0.1:8080/join --json '{"name":"ann","password":"another password"}')
    ann=$(echo "$joined" | field token)
    sam=$(curl -s 127.0.0.1:8080/login --json '{"name":"sam","password":"a long password"}' | field token)
    api $sam PUT /members/$(echo "$joined" | field id)/allowance '{"monthly_minutes":120}'
    api $sam PUT /materials/plywood-3mm '{"max_power":85}'
    laser=$(api $sam POST /machine-keys '{"label":"laser","password":"a long password"}' | field key)

    # Ann gets a quote for a half disk, and accepts it.
    job=$(api $ann POST /jobs '{"name":"coaster","material":"plywood-3mm","layers":[
      {"speed":15,"power":80,"passes":2,"segments":[
        {"type":"line","from":[10,10],"to":[110,10]},
        {"type":"arc","center":[60,10],"radius":50,"start_angle":0,"sweep":180}]}]}' | field id)
    api $ann POST /jobs/$job/accept

    # A fault stops the first run, Sam forgives it, and the second run finishes the job.
    api $laser POST /jobs/$job/start
    api $laser PUT /jobs/$job/runs/1 '{"outcome":"fault","at":{"layer":0,"pass":0,"segment":1,"along_mm":40}}'
    api $sam POST /jobs/$job/runs/1/forgive
    api $ann POST /jobs/$job/resume
    api $laser POST /jobs/$job/start
    api $laser PUT /jobs/$job/runs/2 '{"outcome":"finished"}'
    api $ann GET /allowance

The quote is for 51,606 ms. The first run costs 14,174 ms, which Sam gives back, so the last reply shows
that Ann has been charged 37,432 ms. The next two examples go on from here, in the same terminal.

## Going on from a later layer

A member whose job has stopped can skip the rest of a layer, or several layers.

    # Ann's engraving is dark enough in the second of its three passes, so she stops the machine.
    job=$(api $ann POST /jobs '{"name":"sign","material":"plywood-3mm","layers":[
      {"speed":15,"power":50,"passes":3,"segments":[{"type":"line","from":[0,0],"to":[100,0]}]},
      {"speed":15,"power":80,"passes":1,"segments":[{"type":"line","from":[100,0],"to":[100,50]}]}]}' | field id)
    api $ann POST /jobs/$job/accept
    api $laser POST /jobs/$job/start
    api $laser PUT /jobs/$job/runs/1 '{"outcome":"stopped","at":{"layer":0,"pass":1,"segment":0,"along_mm":50}}'

    # She goes on with the next layer, and the machine cuts from its start to the end of the job.
    api $ann POST /jobs/$job/resume '{"from_layer":1}'
    api $laser POST /jobs/$job/start
    api $laser PUT /jobs/$job/runs/2 '{"outcome":"finished"}'

Layers count from 0, as `GET /jobs/:id/layers` lists them, so an SVG file's skipped colors don't count.
`from_layer` has to be one of the job's layers, and later than the one in its `cut_from`. Any other whole
number gets 422 `bad_layer`, unless the job couldn't have resumed anyway, and anything else gets 400.
With no body, `{}` or a null, the job resumes where it stopped.

A job may skip ahead each time that it stops, and **can't go back.** Skipped path isn't charged. The
quote stays as it is, and the rest of it is held until the job is finished or canceled. The travel to the
new layer is charged as it was quoted, from the end of the layer before, wherever the head really is.

## A job from an SVG file

A member can send a file from their editor, and say how to cut each of its colors.

    # Ann cuts the red outline, and leaves out the blue guide.
    svg="<svg xmlns='http://www.w3.org/2000/svg' width='200mm' height='100mm' viewBox='0 0 200 100'>"
    svg+="<rect x='10' y='10' width='80' height='40' rx='5' stroke='red'/>"
    svg+="<line y1='30' x2='200' y2='30' stroke='#00f' stroke-dasharray='2 1'/></svg>"
    api $ann POST /jobs/svg '{"name":"tag","material":"plywood-3mm","svg":"'"$svg"'","layers":[
      {"color":"red","speed":15,"power":80,"passes":1},
      {"color":"blue","skip":true}]}'

The reply is a quote like any other, plus `"size_mm":[80,40]`, the width and height of all that's cut.
**Check that size.** A px, or a number with no unit, is a 96th of an inch, so a file that assumes 72 px
to the inch, as Illustrator's may, comes out a quarter too small. Give the root a `width` and `height`
in mm or inches, and a `viewBox`.

The page's bottom left corner is the machine's (0, 0). Paths, lines, polylines, polygons, rects, circles
and ellipses are cut, with their groups' transforms. Circular arcs stay arcs, and other curves become
lines within 0.05 mm of them. Layers are cut in the request's order, and their shapes in the file's.

A shape's color is its `stroke`, from an attribute, its `style` or a class. Write it as `#rgb`,
`#rrggbb`, `rgb()` or a CSS name. Fill, stroke width and opacity are ignored. Every color in the file has
to be listed, and `none`, for shapes with no stroke, can only be skipped. A skipped shape needn't be
supported or on the page. What's hidden is ignored, and only the converted drawing is kept.

### Files that are refused

| Refusal | Why |
|-|-|
| 400 `bad_svg` | Broken XML, numbers, transforms or path data, or a declared entity |
| 400 `bad_request` | A color that's unreadable or listed twice, more than 100 layers, or a cut beyond 10 m |
| 413 `too_many_segments` | More than 50,000 segments after conversion |
| 413 `too_complex` | More than 10,000 nested elements, attributes on one element or namespaces at once, or 100,000 styles for classes |
| 422 `no_size` | The root has no positive `width` or `height` in mm, cm, in, pt, pc or px |
| 422 `off_page` | A cut is more than 0.1 mm outside the page |
| 422 `unknown_color` | The message names the colors that aren't listed |
| 422 `nothing_to_cut` | Everything is hidden, skipped or too short |
| 422 `unsupported` | The message names it, and any `id`. See below |

Text, images, `use` (clones), a nested `svg`, `switch`, clipping, masks, filters, markers and dashes are
unsupported. So are gradient strokes and other ways of writing a color, such as `currentColor` or
`transparent`; selectors other than a single class; `@media`, `@import` and linked style sheets; a
transform or a shape's geometry in CSS; and a transform on the root. Convert text and clones to paths in
your editor. A `<text>` that has nothing but white space is ignored.

**Scripts and animation are never run. Some are refused, and the rest are ignored,** so that a shape is
cut as it's written, even if a browser would change it.

| What the file has | What happens |
|-|-|
| A `<script>`, or a `@keyframes` rule | It's refused, wherever it is |
| A `<set>`, `<animate>`, `<animateMotion>` or `<animateTransform>` with an `href` | It's refused, wherever it is |
| One of those with no `href`, in a shape that's cut or in a visible group | It's refused, unless it's hidden itself |
| One of those with no `href`, in a skipped shape, in something hidden or in `<defs>` | It's ignored, even if it would recolor or show the shape |
| An event handler such as `onload`, a `javascript:` link, or the CSS `animation` or `transition` | It's ignored |

**A file is unsupported if its CSS has any of these,** in a `<style>` or a `style`, even for a shape that
would be skipped:
- an unquoted `url()` with a quote, a bracket, a backslash or `/*` in it. Put the address in quotes
- a backslash outside quotes, a quote that isn't closed on its line, or a closing bracket that doesn't match
- a rule inside another, or the property `all`

**So is a shape that's placed by huge numbers,** since rounding could have moved it. Its distance from the
file's origin, at the start of each relative command of its path, may add up to 100,000 km, and so may its
transforms' shifts. Lengths count at the most that its transforms could stretch them, even where one undoes
another. An angle may be up to a billion degrees.

## The API

A caller signs in by sending their `token`, or the machine its key, as `Authorization: Bearer …`.

Lengths are in mm, speeds in mm/s and power in percent. Angles are in degrees, counterclockwise from
the x axis. Charges are in milliseconds of laser time. An error is `{"error":CODE,"message":…}`. Lists
of jobs and members take `?limit=` and `?from=`, which is the previous page's `next`.

| Route | Who | What it does |
|-|-|-|
| `POST /join`, `/login`, `/logout` | anyone | Accounts, by `name` and `password` |
| `POST /password` | member | Takes `old_password` and `new_password`, ends their sessions, and gives a new `token` |
| `GET /materials`, `/settings` | member | The power limits, and how the machine moves and wears |
| `GET /allowance` | member | This month's allowance, and what's charged, held and available |
| `POST /jobs` | member | A quote, with `fits_allowance` and `expires_at`. It costs nothing |
| `POST /jobs/svg` | member | The same from an SVG file, with `size_mm` |
| `GET /jobs` | member | Their own jobs, newest first |
| `GET /jobs/:id`, `/jobs/:id/layers` | its member, steward, machine | A job with its runs, and its drawing |
| `POST /jobs/:id/accept` | its member | Holds the quote's time and queues the job, if the quote fits the allowance and hasn't expired |
| `POST /jobs/:id/resume` | its member | Queues a stopped job again, from where it stopped or from the start of `from_layer` |
| `POST /jobs/:id/cancel` | its member, steward | Frees what's held, unless the job is running |
| `GET /queue` | machine, steward | The accepted and running jobs |
| `POST /jobs/:id/start` | machine | Begins run `current_run`, which cuts from `cut_from` |
| `PUT /jobs/:id/runs/:number` | machine, steward | Reports `finished`, or `stopped` or `fault` with `at`. It's safe to repeat, and the run's `reported_by` shows who sent it first |
| `GET /faults` | steward | The jobs that have a run which could be forgiven |
| `POST /jobs/:id/runs/:number/forgive` | steward | Gives back that run's charge |
| `PUT`, `DELETE /materials/:name` | steward | Sets a material's `max_power`, or withdraws it |
| `PATCH /settings` | steward | Changes the settings for new quotes |
| `GET /members` | steward | Every account, with its `open_jobs`, `open_segments` and `shut_out` |
| `PUT /members/:id/allowance`, `/members/:id/role` | steward | Sets `monthly_minutes`, or `is_steward` |
| `PUT /members/:id/access` | steward | Sets `shut_out`. Shutting out ends the account's sessions, revokes its keys, and cancels its jobs that aren't running |
| `GET`, `POST /machine-keys`, `DELETE /machine-keys/:id` | steward | The machine's keys |

In a position, `layer`, `pass` and `segment` count from 0, and `along_mm` has at most three decimal
places. Runs count from 1.

### Sending a request again

If a reply gets lost, a client can't tell whether its request took effect, and sending `POST /jobs` again
would make a second job. To avoid that, send an `idempotency-key` header, with a value that you make up
for that one request, and send the same value when you retry. It works on each route that changes a job.

For a day, even across a restart, the same request with the same key gets the first reply and changes
nothing more. A different request with that key gets 409 `key_reused`. A request that was refused doesn't
use up its key, and each account has its own keys.

### The estimate

The head starts at (0, 0), and cuts the segments in the order given. It speeds up and
slows down at `acceleration`. It slows for corners, by Grbl's `corner_deviation`, and for tight arcs,
and it stops at gaps and between passes. It crosses gaps at `travel_speed`. Wear is a share of the
cutting time, which rises evenly from none at `wear_above_power` (60) to `wear_percent_at_full_power`
(100). Set these to match your machine: the estimate hasn't been compared with a real one.

## For whoever runs the server

The server listens on `HOST` and `PORT` (127.0.0.1:8080), and keeps its data in the folder `DATA` (data/).
After the first start, set `DATA_THERE=1`, so that it refuses to start if that folder has gone missing.

### Backing up and restoring

Stop the server with Ctrl-C or SIGTERM, and wait for it to exit. Copy the whole folder, and then start the
server again. Don't copy it while the server is running, since its files may change as they're read.

    (umask 077; tar -czf laser-backup.tar.gz data)

Keep the copy on another machine, and keep it private, since it has everyone's drawings and password
hashes. The server doesn't know about such a copy, so it still logs that it knows of no backup.

To restore it, stop the server, put the copy in the folder's place, and start the server as before.

    mv data data-before-restore
    tar -xzf laser-backup.tar.gz

Everything goes back to how it was at the backup. Later jobs and charges are lost, and a job that has been
cut since may be in the queue again. Old passwords, sessions and machine keys work again, and anyone who
was shut out since is let back in, so make those changes again.

### Memory

Jobs and open jobs' drawings are kept in memory. Give the server at least 256 MB. `STET_MEMORY` sets how
much it may use, and it needs no more to start again on what it has taken.

**About 1 million segments of open jobs fit in 256 MB,** 2.3 million in 512 MB and 4.8 million in 1 GB, or
a third fewer if their layers are very short. A member's open jobs may have 250,000 between them, which
takes about 32 MB. New quotes get 507 while there's still room to cut, report and cancel the rest, and to
shut someone out. `GET /members` then shows whose open jobs are taking the room. Shutting those members
out frees it at once, and a quote that isn't accepted expires after 168 hours.

**A member may have 10,000 jobs in all,** counting those that are finished, canceled or expired. That's 20
a week for over nine years. Further quotes get 409, and they then need a new account. These jobs are kept
for good, and 10,000 take about 6 MB, or up to 30 MB for a day if each request had an `idempotency-key`.

**If the data is already too large,** as it may be once `STET_MEMORY` has been lowered, the server exits
with "the loaded data leaves no room", or canceling gets 507. Nothing is lost. Start it with twice the
memory, cancel jobs or shut members out until the rest fit, and then start it as before. If it's
closed jobs that don't fit, keep the larger setting.

### A forgotten password

Shut the account out, have the member join under a new name, and enroll that. Nobody can change or reset
another's password, since they could then spend that member's allowance. The old account keeps its
charges, so allow for this month's when you set the new allowance.

## What's proved, and what isn't

What's **proved** holds for every route and every input. What's **checked** isn't proved, but the server
tests it at every change, and saves nothing if it's false. What's **only tested** has been tried on
examples or on generated cases. `stet prove` runs the proofs, and `stet test --scripts` runs the tests.

The proofs have these limits:
- They're about what's saved and looked up, and not about reading a request or writing its reply. They
  don't promise that a request succeeds: when memory is short, even a report or a cancel may be refused.
- They take every report as true, including a steward's report of their own job. "The machine" is
  whoever holds a machine key, which any steward can make.
- They allow any price for a segment, even nothing, so they don't show that a quote is fair.
- They trust the library's sign-in and storage. They assume that the data which the server starts with
  follows these rules, and that nothing else edits it.

### Quotes and power limits
Proved:
- A quote is the cost of its whole drawing, with each segment counted once in each pass. No route changes
  a quote, or the drawing of a job that's still open.
- A quote is accepted only in the 168 hours after it's made, and expires only once they're over. A job
  that has been accepted never expires.
- No route quotes, accepts, resumes or starts a job that has a layer over its material's limit at that
  moment.

Only tested:
- Segments' lengths, and the estimates of time and wear, are compared with cases worked out by hand, and
  with a walk along generated drawings. No stretch of such a path is crossed faster than the head can move.
- A quote whose time is up does become `expired`, and loses its drawing.

### Runs and charges
Proved:
- A job's runs never add up to more than its quote.
- A job is started only once it's accepted, and charged only when a run ends. A run ends only on a report
  that it finished, or that it stopped or had a fault at a point of its drawing.
- A job's place, where its next run begins, is the furthest point that it has reached or skipped to. It
  never goes back. A job skips only as its member resumes it, and only to the start of a later layer.
- A run is charged only for the path from the job's place to where the run ended, at the prices that were
  saved with the quote. So no path is charged twice, and skipped path isn't charged at all.
- An ended run never changes, except to be forgiven. Expiring or canceling a job leaves its runs and their
  charges as they were, even if it's canceled by shutting its member out.
- A run is forgiven only if it was reported as a fault, and only once. That takes exactly its charge off
  the job.

Only tested:
- The routes accept what they should, pass on what was sent, and reply with the right amounts, drawing
  and place to resume. That includes skipping to the layer that was asked for. They're compared with a
  plain model of two members, whose allowances, limits and settings change.
- A refused request to resume leaves the job exactly as it was.

### Allowances
Proved:
- A quote is accepted only if it fits the allowance, less the member's totals of holds and of this
  month's charges. The job then holds the rest of its quote until it's finished or canceled.

Checked:
- Those totals move by exactly as much as the member's jobs do.
- If one change held time for several jobs, they would have to fit together. No route does that.
- A new job leaves its member within the limits on how many jobs and segments they have.

Only tested:
- A moment is counted in the right month.

### Who may do what
Proved:
- Only a job's own member accepts or resumes it, and only they or a steward cancel it.
- Only the machine starts a job. Only the machine or a steward ends a run, and a new run is saved with
  who reported it.
- Only a steward forgives a run, in their own name, or changes a limit, an allowance or a setting.
- A member's request can't read another member's stored job or drawing. The shared lookup by id refuses
  such a job just as if it didn't exist.

Checked:
- No job is quoted, accepted, resumed or started while its member is shut out.

Only tested:
- Every route replies as that lookup does, and no list, total or refusal tells a member about another's
  jobs.
- Only the right people appoint or dismiss a steward, make a machine key or shut an account out.
- A dismissed steward's keys stop working. Shutting an account out ends its sessions, refuses its logins,
  revokes its keys and cancels all of its waiting jobs. A new password ends the old sessions.

### SVG files
Nothing is proved about converting a file, though the compiler checks that it can't open or fetch
anything. The proofs above begin at the converted drawing, which is priced by the same code as
`POST /jobs`.

Only tested:
- What's visible is cut once, where it was drawn, and nothing else is. Generated curves under generated
  transforms are compared with their own formulas, and generated styles with what their declarations
  mean. Other colors, hiding, huge numbers and refusals are compared with cases written by hand. No test
  has a file from a real editor.
- The largest and most awkward files that we thought of are answered within 10 seconds on a server of
  256 MB. A file's text isn't saved or logged.

### Crashes, load and old data
Nothing is proved about these. Backing up and restoring were tried by hand, and have no test.

Only tested:
- Jobs and charges stay right in the races, crashes and disk faults that the tests simulate. A quote
  that's sent again with its `idempotency-key` makes no second job.
- The largest job can be quoted, cut and charged, and a server that has no room for quotes can still cut
  and cancel the jobs that it has.
- A server that was filled with quotes starts again, and its jobs can be fetched, reported and canceled.
  That's tried at 256 MB with jobs of many shapes, and at 512 MB and 1 GB with one.
- Four members who quote and cancel as often as they may leave room for others' quotes at 256 MB.
- Data that was saved before quotes expired still loads, with its prices and charges.
