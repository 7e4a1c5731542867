# Notes

## Rules that must always hold
1. Each day that I worked counts in exactly one slice of my pension, and no other day counts.
2. Each slice gets its own yearly increases, and never another slice's.
3. My original choices stand, unless I ask to change one and the plan allows it.
4. I'm owed what I should have had, less what I was paid, plus interest. I'm never charged interest.
5. Every figure that I hear is exactly the figure that was calculated.
6. If a table lacks something that my pension needs, the case is refused. Nothing is guessed.
7. The order of my payments never changes my figures, or whether my case is refused.
8. If I ask for more cash than the plan allows, my pension and arrears are exactly as if I hadn't
   asked.
9. If I then ask for the most that I was told, I get it, unless rule 6 refuses the case.
10. My old record's figures, plus all the changes, come to exactly my corrected figures and what I'm
    owed.
11. Each day whose hours were wrong is in exactly one correction, and no other day is in any, however
    the spells are cut or ordered.
12. Giving my old record never changes my corrected figures.
13. Marking a payment as arrears, in place of a lump sum, never changes my pension or what I'm owed.
14. Each payment is in exactly one account: its year's, the lump sum's or the arrears'.
15. If I have a break in service, or a new choice is in force, my summary says so.
16. Money that paid my interest never also counts as pension paid ahead.
17. How my spells are cut or ordered never changes my explanation. A refusal may still name a spell's
    own date.

## Other rules
- If the corrected pension is smaller, the overpayment is reported and bears no interest. Nothing
  here decides whether it's recovered.
- Interest is simple, at the plan's rate for each day.
- The original lump sum stands even if the correction, or the cost of a new survivor option, takes
  it above the plan's limit. The limit applies only to a reopened choice. If the whole pension
  couldn't have bought the original lump sum, the case is refused, for a person to settle.
- A reopened choice takes effect from the day the pension began, as if it had been made then. The
  day itself can't be reopened.
- The survivor's share is a share of each slice after its early retirement reduction, and before
  anything is given up for the survivor's option or the lump sum.
- A gap in the reductions or the interest rates isn't refused. A missing reduction is read from the
  line between its neighbors, and each rate runs on until the next, or for good if it's the last.
- Each amount is rounded to the nearest penny where it's worked out, and a half rounds up. Later
  steps use the rounded amount. Interest is rounded once, at the end, so paying it along the way
  loses no fraction of a penny.
- Age is counted in complete months, so starting a day before the normal age is a month early.
  Someone born on February 29 has their birthday on March 1 in other years.
- Between two rows of a table of reductions, the percent lies on a straight line, which starts from
  no reduction at no months. That and a prorated increase are rounded to four places in the
  retiree's favor.
- A late start earns no uplift. Final pay is used as given, so revalue it first for someone who left
  before their pension began.
- An increase that falls on the pension's first day doesn't apply.
- The first month is paid for its days from the start, and is never due before the start. The month
  of the calculation counts only once its pay day has come.
- Any monthly payment in the seven days before the coming pay day refuses the case, whatever it was
  for. One that was made earlier than that counts as overpaid until the pay day. There's no coming
  pay day after the calendar's last, in December 9999.
- That goes for a first month that was paid on time too. With a start on June 27 and a pay day of 2,
  its payment is in the seven days before July 2, so the case is refused until then.
- A day's interest is 1/365 of the yearly rate, even in a leap year. The day of the calculation
  earns none.
- The lump sum, the pension and any payments of arrears share one balance, so too much of one offsets
  too little of another. Interest that's still unpaid is set against any overpayment in what's owed.
- Only the summary sets unpaid interest apart. The passage on how the payments add up gives all that
  was paid, and all the interest that was earned.
- A table needs only the rows that the case uses or names. A slice without service needs none, and
  isn't mentioned in the explanation, which calls the other slices parts and numbers them from one.
- A lump sum of zero cash or zero percent is the same choice as `"no_cash"`, and is reported as that.
  Two survivor options are different choices if their names differ, even on the same terms.
- Asking for the choice that was already made isn't a change, even if it's above the limit. A change
  that the plan doesn't allow is explained, and the rest is still worked out. No most is given if
  the plan doesn't reopen the lump sum.
- The most cash is the limit's percent of what the whole pension buys, after the cost of the
  survivor's option that's in force. So a request in cash needs the factor of every slice that pays
  anything, however large the request is, and even if the limit is zero.
- A request in percent is judged without cash factors. So if one is missing and the original choice
  doesn't need it, the retiree still hears the most, and asking for that is refused for the factor.
- A case is refused if spells overlap or exceed full time, if service is before birth, before the
  first slice or not before the pension's start, or if the start or a payment is after the date of
  the calculation.
- Each step from the old record to the corrected one is a whole case on the original choices. So it
  may need a row that the corrected case doesn't, such as a cash factor for the original lump sum,
  and the original cash has to be affordable at every step, even if the lump sum is reopened.
- The old figures, the corrections and the new choices are all worked without the payments of
  arrears. So they may need an interest rate for a day that those payments covered. If the step for
  the new choices or for the arrears fails, the refusal names the old service, and no correction.
- A case's own refusal comes before any about the old service, and then the earliest step that fails
  is the one that's named. An old spell that ends before it begins, or has no hours, is a bad file,
  as a corrected one is.
- A correction that's worth nothing is still listed and explained, and so are new choices that
  change no figure. A request that's denied, or above the limit, isn't a new choice.
- Payments of arrears that come to zero aren't a step, and aren't mentioned in the explanation.
