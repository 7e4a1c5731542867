# Notes

## Rules that must always hold
1. Each day that I worked counts in exactly one slice of my pension, and no other day counts.
2. Each slice gets its own yearly increases, and never another slice's.
3. My original choices stand, unless I ask to change one and the plan allows it.
4. If I ask for more cash than the plan allows, my pension and arrears are exactly as if I hadn't
   asked. If I then ask for the most that I was told, I get it, unless rule 5 refuses the case.
5. If a table lacks something that my pension needs, the case is refused. Nothing is guessed.
6. I'm owed what I should have had, less what I was paid, plus interest. I'm never charged interest,
   and money that paid my interest never also counts as pension paid ahead.
7. Each payment is in exactly one account: its year's, the lump sum's or the arrears'. Marking one
   as arrears, in place of a lump sum, never changes my pension or what I'm owed.
8. The order of my payments never changes my figures, or whether my case is refused.
9. Giving my old record never changes my corrected figures. Its figures, plus all the changes, come
   to exactly my corrected figures and what I'm owed.
10. Each day whose hours were wrong is in exactly one correction, and no other day is in any.
11. How my spells are cut or ordered never changes my corrections or my explanation. A refusal may
    still name a spell's own date.
12. Every figure that I hear is exactly the figure that was calculated.
13. If I have a break in service, or a new choice is in force, my summary says so.

## Other rules
### The pension
- Each amount is rounded to the nearest penny where it's worked out, and a half rounds up. Later
  steps use the rounded amount.
- Age is counted in complete months, so starting a day before the normal age is a month early.
  Someone born on February 29 has their birthday on March 1 in other years.
- Between two rows of a table of reductions, the percent lies on a straight line, which starts from
  no reduction at no months. That and a prorated increase are rounded to four places in the
  retiree's favor.
- An increase that falls on the pension's first day doesn't apply.
- A table needs only the rows that the case uses or names, so a slice without service needs none.

### Choices
- The day on which the pension began can't be reopened.
- The plan's limit applies only to a reopened lump sum. The original one stands even if the
  correction, or the cost of a new survivor option, takes it above that.
- A lump sum of zero cash or zero percent is the same choice as `"no_cash"`, and is reported as
  that.
- Survivor options go by their exact names, so two differ even on the same terms. If the plan lacks
  both the original and the requested one, the refusal names the original.
- Asking for the choice that was already made isn't a change, even if it's above the limit. A
  request that's denied, or above the limit, isn't a new choice.
- No most is given if the plan doesn't reopen the lump sum. The most cash is the limit's percent of
  what the whole pension buys, after the cost of the survivor's option that's in force. So a request
  in cash needs the factor of every slice that pays anything, however large the request is, and even
  if the limit is zero.
- A request in percent is judged without cash factors. So if one is missing and the original choice
  doesn't need it, the retiree still hears the most, and asking for that is refused for the factor.

### Payments and interest
- The first month is paid for its days from the start, and is never due before the start. The month
  of the calculation counts only once its pay day has come.
- There's no coming pay day after the calendar's last, in December 9999.
- A day's interest is 1/365 of the yearly rate, even in a leap year, and the day of the calculation
  earns none. The last rate runs on for good. Interest is rounded once, at the end, so paying it
  along the way loses no fraction of a penny.
- The lump sum, the pension and any payments of arrears share one balance, so too much of one
  offsets too little of another. Interest that's still unpaid is set against any overpayment in
  what's owed.
- Payments of arrears that come to zero aren't a step, and aren't mentioned in the explanation.

### The old service
- Each stage on the way to the corrected case is a whole case, so it may need a row that the
  corrected one doesn't. That may be a cash factor for the original lump sum, or an interest rate
  for a day that the payments of arrears covered. The original cash has to be affordable after every
  correction, even if the lump sum is reopened.
- A case's own refusal comes before any about the old service, and then the earliest step that fails
  is the one that's named. If that's the step for the new choices or for the arrears, the refusal
  names no correction.
- An old spell that ends before it begins, or has no hours, is a bad file, as a corrected one is.
- A correction that's worth nothing is still listed and explained, and so are new choices that
  change no figure.

### The explanation
- The summary tells of each new choice straight after its date, and then of any arrears that were
  paid. It ends with how many breaks there are, and their days in all. A break is a longest run of
  days without service, between the corrected service's first and last days.
- The summary's interest is only what's unpaid, and is left out if that's zero, or more than what's
  owed. The passage on how the payments add up gives all that was earned. It tells what was paid
  apart from arrears, then the arrears, and then what that leaves.
- If arrears were paid, the passage on what has changed ends by saying that its figures leave them
  out, and what they come to.
- Slices with service are called parts, and numbered from one. The others aren't mentioned.
- Within a part, service is told oldest first, and days in a row at the same hours are one spell.
  The JSON keeps the spells apart.
