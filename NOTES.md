# Notes

## Open questions
SPEC.md names no plan, so each of these was decided here. Check them against a real plan's rules.

- **What if the corrected pension is smaller?** The overpayment is reported and bears no interest.
  Nothing here decides whether it's recovered.
- **Is interest simple or compound?** It's simple, at the plan's rate for each day.
- **What if the original lump sum is above the plan's limit once service is corrected?** It stands,
  since it was the retiree's choice. The limit applies only to a reopened choice. If the whole
  pension couldn't have bought that lump sum, the case is refused, for a person to settle.
- **When does a reopened choice take effect?** From the day the pension began, as if it had been
  made then. The day itself can't be reopened.
- **What is the survivor's share a share of?** Each slice after its early retirement reduction, and
  before anything is given up for the survivor's option or the lump sum.

## Rules that must always hold
1. Each day that I worked counts in exactly one slice of my pension, and no other day counts.
2. Each slice gets its own yearly increases, and never another slice's.
3. My original choices stand, unless I ask to change one and the plan allows it.
4. I'm owed what I should have had, less what I was paid, plus interest. I'm never charged interest.
5. Every figure that I hear is exactly the figure that was calculated.
6. If a table lacks something that my pension needs, the case is refused. Nothing is guessed.
