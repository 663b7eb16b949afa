# Notes

## Open questions
SPEC.md leaves these open. Each has the answer that the service gives today.

- **What is a charge counted in?** Laser time, and not money. Tube wear is charged as extra time.
- **Can a member go over their allowance?** No. A quote that doesn't fit can't be accepted.
- **Which month pays for a job?** The calendar month, in UTC, in which each run ends. Forgiving a
  run gives the time back to that month, even if the month is over.
- **Is forgiven path charged when the job resumes?** No. The job goes on from where it stopped.
- **Who is a member?** Anyone may make an account, but it can't submit jobs until a steward gives
  it an allowance. Otherwise a second account would be a second allowance.
- **Should a curve cost the same as an arc and as many short lines?** It doesn't. Only an arc is
  slowed for its radius, and lines only for their corners. At 500 mm/s, going round and round a
  circle of 1 mm radius costs a sixth as much if it has 64 sides. Timing the real machine would show
  which is right.
- **Can a wrong report be corrected?** No. A steward may report any running job, even their own, and
  the machine's true report then gets 409. A run doesn't show who reported it, and one that's wrongly
  reported as finished or stopped can't be forgiven.
- **Should a quote expire?** It doesn't, and it keeps its price when the settings change. So a member
  can save up quotes at old prices. They take memory too, and a steward can't list them.
- **How is a member shut out, or a password changed?** There's no way. An allowance of 0 stops them
  from accepting more time, but they can still get quotes, and resume what they had accepted.

## Rules that must always hold
1. I never pay more for a job than the quote that I accepted.
2. If my job stops, I pay only for the path that was completed.
3. When my job resumes, I'm not charged for that path again.
4. A job whose power is over the steward's limit for its material is never quoted, accepted or
   started.
5. A quote is accepted only if it fits what's left of my allowance, and then that time is kept for
   it.
6. Only a steward forgives a run, only if a fault stopped it, and only once.
7. No other member can see my jobs or spend my allowance, even one who used to be a steward.
8. I'm charged only for a job that I accepted and the machine started, and the machine is given the
   drawing that I was quoted for.
9. A run that has ended stays on my record as it was, unless it's forgiven.

## Other rules
- Part of a segment is charged by its share of the segment's length, rounded down. The travel to a
  segment is charged once any of it is cut. Going back to where a job stopped is free.
- A run that stops short of an earlier one is free, and the job keeps the further place.
- A report may be up to 0.01 mm past the end of its segment. One that's off the path gets 422, and the
  run goes on. A different report of a run that has ended gets 409.
- Ends within 0.01 mm of each other are joined, and cutting across the gap is part of the next
  segment's time. Such a gap is free at the start of a pass. A segment under 0.0005 mm long gets 400.
- The queue is in the order that jobs were quoted, and not accepted. It keeps a job whose material has
  since been limited or withdrawn, which gets 422 at its start, so the machine has to skip it. Several
  jobs may be running at once.
- A stopped job keeps holding the rest of its quote until it's finished or canceled. Holds carry into
  the next month, and unused allowance doesn't.
- Lowering an allowance doesn't undo a job that has been accepted.
- A material with no limit is refused. A lowered limit doesn't stop a run that has begun. It applies
  to every layer of a job that resumes, even those that are already cut.
- A job's drawing is deleted once it's finished or canceled. Its quote and runs are kept.
- Any steward can appoint another, and only the head steward can dismiss one. A steward may set their
  own allowance and forgive their own runs, and a forgiven run shows who forgave it.
- Dismissing a steward revokes the machine keys that they made, even one that the laser is using. A
  run that's under way can be reported with a new key, or by a steward.
- Accounts can't be deleted, since their charges are the workshop's records.
- A job may have 100 layers, 100 passes in a layer and 50,000 segments, in 8 MiB of JSON. Coordinates
  and radii go up to 10 m, and speeds from 0.1 to 10,000 mm/s. The bed's size isn't checked.
- A member may have 200 open jobs with 250,000 segments between them, and 100,000 jobs in all.
- When the server's memory is nearly full, new quotes get 507, so that the jobs that it has can still
  be cut or canceled.
