# Notes

## Open questions
None.

## Rules that must always hold
1. I never pay more for a job than the quote that I accepted.
2. If my job stops, I pay only for the path that was completed.
3. When my job resumes, I'm not charged for that path again.
4. A job whose power is over the steward's limit for its material is never quoted, accepted or
   started.
5. A quote is accepted only if it fits what's left of my allowance, and then that time is kept for
   it.
6. Only a steward forgives a run, only if a fault stopped it, and only once.
7. No other member can see my jobs or spend my allowance, even one who used to be a steward.
8. I'm charged only for a job that I accepted and the machine started, and the machine is given the
   drawing that I was quoted for.
9. A run that has ended stays on my record as it was, unless it's forgiven.
10. A quote is never accepted once its time is up, and expiry never touches a job that I accepted.
11. While I'm shut out, nothing is done with my account or my keys, and no job of mine starts.
12. Neither expiry nor shutting out changes a charge or an ended run.
13. Every visible shape in my SVG file whose color I didn't skip is cut once in each pass, where I
    drew it, to within 0.05 mm, and nothing else is. Otherwise my file is refused, and no job is made.
14. A job from my SVG file costs exactly what its drawing would if I sent that to `POST /jobs`.
15. Nothing that a file refers to is opened or fetched, no file stalls the service or exhausts its
    memory, and only the converted drawing is kept.
16. Once I've skipped ahead, the machine is never sent back to what I skipped, even after another stop
    or a restart.
17. If my request to resume is refused, my job stays exactly as it was.
18. After a restart with the same settings, every job that the server had can still be cut, reported or
    canceled, and quotes still expire.

## Other rules
- Charges are laser time, and not money. Tube wear is charged as extra time. Nobody goes over their
  allowance: a quote that doesn't fit can't be accepted.
- The calendar month, in UTC, in which a run ends pays for it. That month gets back what's forgiven,
  even if it's over.
- Forgiven path isn't charged when the job resumes. The job goes on from where it stopped, unless its
  member skips ahead.
- Anyone may make an account, but it can't submit jobs until a steward gives it an allowance.
- Short lines are slowed only for their corners, so a curve that's made of them can cost less than the
  same curve as an arc.
- A report is final, whether the machine or a steward sent it. A steward may report their own job.
- A run's `reported_by` is whoever reported it first. It's left out for runs that were saved before it
  was recorded.
- A quote lasts 168 hours from `quoted_at`, even one that was saved before quotes expired. From then
  on, accepting it gets 409 `quote_expired`, whatever its power or the allowance. A job that was
  accepted or canceled first gets `wrong_status`, however old it is.
- A quote whose time is up becomes `expired` within an hour of the server's running. It's then no
  longer open, and can't be canceled.
- Shutting out ends an account's sessions, refuses its logins with 403, revokes the machine keys that
  it made, and cancels its quoted, accepted and stopped jobs. A running job is still reported and
  charged. If it stops, it stays stopped.
- Shutting someone out again changes nothing, so it doesn't cancel a job that was running and has
  stopped since. A steward can cancel that by its id.
- Only the head steward shuts out a steward or lets one back in, and nobody does either to themselves.
- Nobody can shut out the head steward, so that account can't be taken back if its password is stolen
  and changed.
- Letting someone back in keeps their allowance, role and charges, and restores no session, key or
  canceled job. While they're out, stewards can still set their allowance and role, forgive their runs
  and cancel their jobs.
- Changing a password ends all of that account's sessions, and leaves its machine keys as they are.
  Nobody can change or reset another's password.
- Part of a segment is charged by its share of the segment's length, rounded down. The travel to a
  segment is charged once any of it is cut. Going back to where a job stopped is free.
- A run that stops short of an earlier one, or in path that was skipped, is free, and the job keeps the
  further place.
- A `from_layer` is written in digits, as the API's other whole numbers are, so `1.0` and `1e0` get 400.
  So does a body with any other field. That 400 comes before the refusals that are about the job.
- Skipped path isn't charged, so a job that skips some finishes for less than its quote.
- A skip doesn't shrink the hold. The job holds the rest of its quote until it's finished or canceled.
- After a skip, the travel to the new layer is charged as it was quoted, from the end of the layer
  before, wherever the head really is.
- A report may be up to 0.01 mm past the end of its segment. One that's off the path gets 422, and the
  run goes on. A different report of a run that has ended gets 409.
- Ends within 0.01 mm of each other are joined, and cutting across the gap is part of the next
  segment's time. Such a gap is free at the start of a pass. A segment under 0.0005 mm long gets 400.
- The queue is in the order that jobs were quoted, and not accepted. It keeps a job whose material has
  since been limited or withdrawn, which gets 422 at its start, so the machine has to skip it. Several
  jobs may be running at once.
- A stopped job keeps holding the rest of its quote until it's finished or canceled. Holds carry into
  the next month, and unused allowance doesn't.
- Lowering an allowance doesn't undo a job that has been accepted.
- A material with no limit is refused. A lowered limit doesn't stop a run that has begun. It applies
  to every layer of a job that resumes, even those that are already cut or are being skipped.
- A job's drawing is deleted once it's finished, canceled or expired. Its quote and runs are kept.
- Any steward can appoint another, and only the head steward can dismiss one. A steward may set their
  own allowance and forgive their own runs, and a forgiven run shows who forgave it.
- Dismissing a steward revokes the machine keys that they made, even one that the laser is using. A
  run that's under way can be reported with a new key, or by a steward.
- Accounts can't be deleted, since their charges are the workshop's records.
- A job may have 100 layers, 100 passes in a layer and 50,000 segments, in 8 MiB of JSON. Coordinates
  and radii go up to 10 m, and speeds from 0.1 to 10,000 mm/s. The bed's size isn't checked.
- A member may have 200 open jobs with 250,000 segments between them, and 10,000 jobs in all. One
  who already had more keeps them, and gets no new quote.
- When the server's memory is nearly full, new quotes get 507, so that the jobs that it has can still
  be cut or canceled. Quotes still expire then, and an account can still be shut out.

## Other rules for SVG files
- The limits of 100 layers and 10 m apply to what's cut, and get 400. The list of colors may be longer,
  or empty, and the page may be larger.
- A layer that has `"skip":true` and also a speed, power or passes gets 400.
- A file's faults are reported one at a time. Unlisted colors are reported only if nothing else is
  wrong with it.
- A skipped shape's numbers, transform and path data still mustn't be broken. A hidden shape's may be.
- A negative size or radius, an odd count of `points`, and a `viewBox` with no area get `bad_svg`.
- A shape's lengths may be in the page's units or in percent. Units such as `em` are unsupported.
- Only shapes can be skipped, so visible text, an image, a `use` or a nested `svg` is refused whatever
  its color. Hiding it works.
- Text is empty if it has only white space, including no-break and zero-width spaces, in its `tspan`,
  `textPath` and `a` elements. One that has a `tref` or a shape in it is refused, and so is any `flowRoot`.
- A long run of pieces that are each too short is cut, and not dropped. Once such a run has gone
  0.005 mm, it's cut as one line.
- A shape whose transform flattens it, as `scale(1,0)` does, is hidden, as SVG says.
- A link (`a`) is a group. An ellipse that's circular once transformed is an arc.
- A style rule with another kind of selector is ignored if it sets nothing that could change a cut.
- A `-webkit-` property counts only where browsers know it: for clipping, masks, filters and transforms.
  A stroke such as `rgb(255,0%,0)`, which isn't valid CSS, is unsupported.
- A `use` that `visibility` hides is still refused if anything in the file is set to `visible`, since
  it might show that.
- A file whose root has no namespace is read as SVG, and the prefixes `inkscape` and `sodipodi` needn't
  be declared.
- A shape whose numbers are over README.md's limit gets `off_page`, and not `unsupported`, if its
  transforms put it off the page, even by rounding.
- An account with no allowance gets 403 before its request is read. Files are converted one at a time.
- Converted coordinates and angles are rounded to six decimal places.
