# Notes

## Open questions
None.

## Rules that must always hold
1. I never pay more for a job than the quote that I accepted.
2. If my job stops, I pay only for the path that was completed, and I'm not charged for that path again
   when it resumes.
3. I'm charged only for a job that I accepted and the machine started, and the machine is given the
   drawing that I was quoted for.
4. A run that has ended stays on my record as it was, and so does its charge, even if I'm shut out or a
   quote expires. The one exception is that a steward may forgive it, once, if a fault stopped it.
5. A quote is accepted only if it fits what's left of my allowance, and then that time is kept for it.
6. A quote is never accepted once its time is up, and expiry never touches a job that I accepted.
7. A job whose power is over the steward's limit for its material is never quoted, accepted or started.
8. Once I've skipped ahead, the machine is never sent back to what I skipped, even after another stop or
   a restart. If my request to resume or skip is refused, my job stays exactly as it was.
9. No other member can see my jobs or spend my allowance, even one who used to be a steward.
10. While I'm shut out, nothing is done with my account or my keys, and no job of mine starts.
11. Every visible shape in my SVG file whose color I didn't skip is cut once in each pass, where I drew
    it, to within 0.05 mm, and nothing else is. Otherwise my file is refused, and no job is made.
12. A job from my SVG file costs exactly what its drawing would if I sent that to `POST /jobs`.
13. Nothing that a file refers to is opened or fetched, no file stalls the service or exhausts its
    memory, and only the converted drawing is kept.
14. After a restart with the same settings, every job that the server had can still be cut, reported or
    canceled, and quotes still expire.

## Other rules

### Accounts
- Anyone may make an account, but it can't submit jobs until a steward gives it an allowance. Accounts
  can't be deleted, since their charges are the workshop's records.
- Any steward can appoint another, and only the head steward can dismiss one. A steward may set their
  own allowance and forgive their own runs.
- Dismissing a steward revokes the machine keys that they made, even one that the laser is using. A run
  that's under way can be reported with a new key, or by a steward. Changing a password revokes no key.
- Only the head steward shuts out a steward or lets one back in, and nobody does either to themselves.
  So the head steward's account can't be taken back if its password is stolen and changed.
- While someone is shut out, their logins get 403. Their running job is still reported and charged, and
  if it stops, it stays stopped, even if they're shut out again. Stewards can still cancel it, forgive
  their runs and set their allowance and role. Letting them back in keeps their allowance, role and
  charges, and restores no session, key or canceled job.

### Quotes
- A job may have 100 layers, 100 passes in a layer and 50,000 segments, in 8 MiB of JSON. Coordinates
  and radii go up to 10 m, and speeds from 0.1 to 10,000 mm/s. A segment under 0.0005 mm long gets 400.
  The bed's size isn't checked.
- A member may have 200 open jobs. One who already has more jobs than a limit allows keeps them, and
  gets no new quote.
- Ends within 0.01 mm of each other are joined, and cutting across the gap is part of the next segment's
  time. Such a gap is free at the start of a pass.
- Short lines are slowed only for their corners, so a curve that's made of them can cost less than the
  same curve as an arc.
- A quote's 168 hours count from `quoted_at`, however old the release that saved it. From then on,
  accepting it gets 409 `quote_expired`, whatever its power or the allowance, but a job that was accepted
  or canceled first gets `wrong_status`. The quote becomes `expired` within an hour of the server's
  running, even if memory is nearly full. It's then no longer open, and can't be canceled.
- A job's drawing is deleted once it's finished, canceled or expired. Its quote and runs are kept.

### Cutting
- A material with no limit is refused. A lowered limit doesn't stop a run that has begun. It applies to
  every layer of a job that resumes, even those that are already cut or are being skipped.
- The queue is in the order that jobs were quoted, and not accepted. It keeps a job whose material has
  since been limited or withdrawn, which gets 422 at its start, so the machine has to pass over it.
  Several jobs may be running at once.
- A report may be up to 0.01 mm past the end of its segment. One that's off the path gets 422, and the
  run goes on.
- A report is final, whether the machine or a steward sent it, so a different report of the same run
  gets 409. `reported_by` is left out for runs that were saved before it was recorded.
- A `from_layer` is written in digits, as the API's other whole numbers are, so `1.0` and `1e0` get 400.
  So does a body with any other field. That 400 comes before the refusals that are about the job.

### Charges
- Part of a segment is charged by its share of the segment's length, rounded down. The travel to a
  segment is charged once any of it is cut. Going back to where a job stopped is free.
- A run that stops short of an earlier one, or in path that was skipped, is free, and the job keeps the
  further place.
- The calendar month, in UTC, in which a run ends pays for it. That month gets back what's forgiven,
  even if it's over. A forgiven run shows who forgave it, and its path isn't charged when the job resumes.
- Holds carry into the next month, and unused allowance doesn't. Lowering an allowance doesn't undo a
  job that has been accepted.

### Requests with SVG files
- An account with no allowance gets 403 before its request is read. Files are converted one at a time.
- The limits of 100 layers and 10 m apply to what's cut. The list of colors may be longer, or empty, and
  the page may be larger. A layer that has `"skip":true` and also a speed, power or passes gets 400.
- A file's faults are reported one at a time. Unlisted colors are reported only if nothing else is wrong
  with it. A shape whose numbers are over README.md's limit gets `off_page`, and not `unsupported`, if
  its transforms put it off the page, even by rounding.

### What's in an SVG file
- A file whose root has no namespace is read as SVG, and the prefixes `inkscape` and `sodipodi` needn't
  be declared.
- A negative size or radius, an odd count of `points`, and a `viewBox` with no area get `bad_svg`. A
  skipped shape's numbers, transform and path data still mustn't be broken. A hidden shape's may be.
- A shape's lengths may be in the page's units or in percent. Units such as `em` are unsupported.
- Only shapes can be skipped, so visible text, an image, a `use` or a nested `svg` is refused whatever
  its color. Hiding it works, except that a `use` which `visibility` hides is still refused if anything
  in the file is set to `visible`, since it might show that.
- Text is empty if it has only white space, including no-break and zero-width spaces, in its `tspan`,
  `textPath` and `a` elements. One that has a `tref` or a shape in it is refused, and so is a `flowRoot`,
  even an empty one.
- A link (`a`) is a group. A shape whose transform flattens it, as `scale(1,0)` does, is hidden.
- A style rule whose selector isn't a single class is ignored if it sets nothing that could change a cut.
- A `-webkit-` property counts only where browsers know it: for clipping, masks, filters and transforms.
  A stroke such as `rgb(255,0%,0)`, which isn't valid CSS, is unsupported.
- An ellipse that's circular once transformed is an arc. A run of pieces that are each too short is cut
  as one line once it has gone 0.005 mm. Coordinates and angles are rounded to six decimal places.
