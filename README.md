# Laser Minutes Meter

An HTTP service that prices laser cutter jobs from their cutting paths, and charges members for
machine time and tube wear against a monthly allowance. A member gets a quote and sees whether it
fits. The machine reports where each run ended, and stewards can forgive a run that a fault stopped.

## Running it

    stet build
    STEWARD_NAME=sam STEWARD_PASSWORD='a long password' tmp/main

It listens on `HOST` and `PORT` (127.0.0.1:8080), and keeps its data in `DATA` (data/). The two
`STEWARD_` settings create the head steward on the first start.

Open jobs' drawings are kept in memory, and a member who is at their limit takes about 32 MB of it. Give
the server at least 256 MB. `STET_MEMORY` sets how much it may use. If new quotes get 507, `GET /members`
shows whose jobs are taking the room. Shutting those members out frees it at once, and a quote that
isn't accepted expires after 168 hours.

**If a member forgets their password,** shut the account out, and have them join under a new name and
enroll that. Stewards can't reset a password, since they could then spend that member's allowance. The
old account keeps its charges, so allow for this month's when you set the new allowance.

## A job from start to finish

    api() { curl -s -X "$2" "127.0.0.1:8080$3" -H "Authorization: Bearer $1" ${4:+--json} ${4:+"$4"}; echo; }
    field() { python3 -c "import json, sys; print(json.load(sys.stdin)['$1'])"; }

    # Ann joins. Sam enrolls her, allows a material, and makes a key for the machine.
    joined=$(curl -s 127.0.0.1:8080/join --json '{"name":"ann","password":"another password"}')
    ann=$(echo "$joined" | field token)
    sam=$(curl -s 127.0.0.1:8080/login --json '{"name":"sam","password":"a long password"}' | field token)
    api $sam PUT /members/$(echo "$joined" | field id)/allowance '{"monthly_minutes":120}'
    api $sam PUT /materials/plywood-3mm '{"max_power":85}'
    laser=$(api $sam POST /machine-keys '{"label":"laser","password":"a long password"}' | field key)

    # Ann gets a quote for a half disk, and accepts it.
    job=$(api $ann POST /jobs '{"name":"coaster","material":"plywood-3mm","layers":[
      {"speed":15,"power":80,"passes":2,"segments":[
        {"type":"line","from":[10,10],"to":[110,10]},
        {"type":"arc","center":[60,10],"radius":50,"start_angle":0,"sweep":180}]}]}' | field id)
    api $ann POST /jobs/$job/accept

    # A fault stops the first run, Sam forgives it, and the second run finishes the job.
    api $laser POST /jobs/$job/start
    api $laser PUT /jobs/$job/runs/1 '{"outcome":"fault","at":{"layer":0,"pass":0,"segment":1,"along_mm":40}}'
    api $sam POST /jobs/$job/runs/1/forgive
    api $ann POST /jobs/$job/resume
    api $laser POST /jobs/$job/start
    api $laser PUT /jobs/$job/runs/2 '{"outcome":"finished"}'
    api $ann GET /allowance

## The API

Lengths are in mm, speeds in mm/s and power in percent. Angles are in degrees, counterclockwise from
the x axis. Charges are in milliseconds of laser time. An error is `{"error":CODE,"message":…}`. Lists
of jobs and members take `?limit=` and `?from=`, which is the previous page's `next`.

| Route | Who | What it does |
|-|-|-|
| `POST /join`, `/login`, `/logout` | anyone | Accounts, by `name` and `password` |
| `POST /password` | member | Takes `old_password` and `new_password`, ends their sessions, and gives a new `token` |
| `GET /materials`, `/settings` | member | The power limits, and how the machine moves and wears |
| `GET /allowance` | member | This month's allowance, and what's charged, held and available |
| `POST /jobs` | member | A quote, with `fits_allowance` and `expires_at`. It costs nothing |
| `GET /jobs` | member | Their own jobs, newest first |
| `GET /jobs/:id`, `/jobs/:id/layers` | its member, steward, machine | A job with its runs, and its drawing |
| `POST /jobs/:id/accept` | its member | Holds the quote's time, and queues the job, unless the quote's time is up |
| `POST /jobs/:id/resume` | its member | Queues a stopped job again |
| `POST /jobs/:id/cancel` | its member, steward | Frees what's held, unless the job is running |
| `GET /queue` | machine, steward | The accepted and running jobs |
| `POST /jobs/:id/start` | machine | Begins run `current_run`, which cuts from `cut_from` |
| `PUT /jobs/:id/runs/:number` | machine, steward | Reports `finished`, or `stopped` or `fault` with `at`. It's safe to repeat, and the run's `reported_by` shows who sent it first |
| `GET /faults` | steward | The jobs that have a run which could be forgiven |
| `POST /jobs/:id/runs/:number/forgive` | steward | Gives back that run's charge |
| `PUT`, `DELETE /materials/:name` | steward | Sets a material's `max_power`, or withdraws it |
| `PATCH /settings` | steward | Changes the settings for new quotes |
| `GET /members` | steward | Every account, with its `open_jobs`, `open_segments` and `shut_out` |
| `PUT /members/:id/allowance`, `/members/:id/role` | steward | Sets `monthly_minutes`, or `is_steward` |
| `PUT /members/:id/access` | steward | Sets `shut_out`. Shutting out ends the account's sessions, revokes its keys, and cancels its jobs that aren't running |
| `GET`, `POST /machine-keys`, `DELETE /machine-keys/:id` | steward | The machine's keys |

In a position, `layer`, `pass` and `segment` count from 0, and `along_mm` has at most three decimal
places. Runs count from 1.

**The estimate.** The head starts at (0, 0), and cuts the segments in the order given. It speeds up and
slows down at `acceleration`. It slows for corners, by Grbl's `corner_deviation`, and for tight arcs,
and it stops at gaps and between passes. It crosses gaps at `travel_speed`. Wear is a share of the
cutting time, which rises evenly from none at `wear_above_power` (60) to `wear_percent_at_full_power`
(100). Set these to match your machine: the estimate hasn't been compared with a real one.

## What's proved, and what isn't

Proved for every route and every input:
- A job's runs never add up to more than its quote, and no route changes a quote or its drawing.
- A new job's power is the highest in the drawing that's saved with it, and its quote is the cost of
  that drawing's whole path. The path has each segment once, in order, with its layer, its passes and
  its length to the micron.
- A run is charged the cost of the path between the furthest point that was reached before it and
  the furthest point after it, at the prices that were saved with the quote. That point never goes
  back, so no path is charged twice. Path that isn't cut adds nothing to the cost.
- A job is started only once it's accepted, and charged only as it stops running. Its run ends on a
  report that it finished, or of a stop or a fault at a point of its drawing, and on no other. An ended
  run never changes, except to be forgiven.
- A new run is saved with who reported it, the machine or that steward, and that never changes.
- A quote is dated when it's made. It's accepted only in the 168 hours after that, and expires only
  once they're over. A job that has been accepted never expires.
- Expiring or canceling a job leaves its runs and their charges as they were. That includes the jobs
  that are canceled by shutting a member out.
- No route quotes, accepts, resumes or starts a job that has a layer over its material's limit at that
  moment.
- A job's time is held only if it fits the allowance, along with the member's stored totals of holds
  and of this month's charges. The job then holds the rest of its quote until it's finished or
  canceled. That those totals are right is checked, and not proved.
- Only a job's own member accepts or resumes it, and only they or a steward cancel it. Only the machine
  starts it, and only the machine or a steward ends a run. Only a steward changes a limit, an
  allowance or a setting.
- Only a steward forgives a run, in their own name, only if it was reported as a fault, and only once.
  That takes exactly the run's charge off the job.
- A member's request can't read another member's stored job or drawing. Looking one up by its id, to
  see it or to change it, is refused just as if it didn't exist.

These rely on the library's sign-in and storage, and on the machine's reports being true. They're about
what's saved and looked up, and stop short of reading a request and writing its reply. What's said of a
saved job's layers and prices is proved by following it from an empty store, so it doesn't cover data
that something else has edited. "The machine" is whoever holds a machine key, which any steward can
make. The proofs allow any price for a segment, even nothing, so they don't show that a quote is fair.

Checked on every change, but not proved:
- A member's totals of holds and charges move by exactly as much as their jobs do.
- If one change held time for several jobs, they would have to fit together. No route does that.
- A member stays within the limits on how many jobs they have.
- No job is quoted, accepted, resumed or started while its member is shut out.

Only tested:
- A segment's length in millimeters, and the estimates of time and wear. They're compared with cases
  worked out by hand, and with a walk along generated drawings. No stretch of a generated path is
  crossed faster than the head can move.
- Who may appoint a steward or make a machine key, and that a dismissed steward's keys stop working.
- That a quote whose time is up does become `expired`, and loses its drawing.
- Who may shut an account out, and that doing so ends its sessions, refuses its logins, revokes its
  keys and cancels all of its waiting jobs.
- Changing a password.
- That data which was saved before quotes expired still loads, with its prices and charges.
- Which month a moment is in.
- That the routes accept what they should, pass on what was sent, and reply with the right amounts,
  drawing and place to resume. They're compared with a plain model of two members, whose allowances,
  limits and settings change.
- That no list, total or other reply tells a member about another's jobs.
- Requests that race, recovery from crashes and disk faults, the largest job, and running out of memory.
