# Notes

## Open questions
SPEC.md leaves these open. Each has the answer that the service gives today.

- **What is a charge counted in?** Laser time, and not money. Tube wear is charged as extra time.
- **Can a member go over their allowance?** No. A quote that doesn't fit can't be accepted.
- **Which month pays for a job?** The calendar month, in UTC, in which each run ends. Forgiving a
  run gives the time back to that month, even if the month is over.
- **Is forgiven path charged when the job resumes?** No. The job goes on from where it stopped.
- **Who is a member?** Anyone may make an account, but it can't submit jobs until a steward gives
  it an allowance. Otherwise a second account would be a second allowance.

## Rules that must always hold
1. I never pay more for a job than the quote that I accepted.
2. If my job stops, I pay only for the path that was completed.
3. When my job resumes, I'm not charged for that path again.
4. A job whose power is over the steward's limit for its material is never quoted, accepted or
   started.
5. A quote is accepted only if it fits what's left of my allowance, and then that time is kept for
   it.
6. Only a steward forgives a run, only if a fault stopped it, and only once.
7. No other member can see my jobs or spend my allowance.
