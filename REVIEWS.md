# Reviews

## 2027-01-09, at 7c21deb
**No bug was found.**

### What was tried
- 8,000 random cases through the command, against a separate model in exact fractions. They had
  month ends, leap days, spells on a slice's boundary, missing rows, reopened choices, old service
  and all three kinds of payment. The pension, the survivor's pension, the lump sum, what's owed and
  every step's worth agreed in the 6,533 that were accepted, and both refused the other 1,467. The
  spoken summary, changes and arrears, heard back from their words, came to the same figures.
- About 90 odd files and options: repeated and unknown names, odd numbers and dates, control
  characters, and files that were empty, cut short, doubled, swapped, piped or linked. Also a full
  and a closed output. Each was read rightly or rejected, and none panicked.
- A caller in another project, which saved and read back a result, asked for the most cash that it
  was told, and reversed the payments and spells.
- A case as of 9999 (0.2 s), a mistake in every week of 42 years (0.7 s), and one on every day, with
  both records cut into single days (31 s).

### For the owner to decide
Each of these follows the rules as they're written, but could hurt a retiree. Each starts from the
example plan and record, as of 2027-01-08 unless it says otherwise, where 7,886.17 is owed. "The
arrears" are that sum, paid that day and marked as arrears.

1. **A payment that's entered twice, once without its kind, counts twice.** Add a second line for the
   lump sum of 34,794.49 on 2022-07-01, with no `kind`, and the retiree is overpaid by 27,887.19. Do
   the same with the arrears, and they're overpaid by 7,886.17. There's no warning. The ticket's case
   6 asks for such a pair to be accepted, but it's an easy slip when marking a payment that's already
   in the record.
2. **Once the arrears are paid, a new shortfall earns no interest until it passes the interest that
   was paid.** Pay the arrears, miss the payment of 2027-01-28, and work the case as of 2027-02-27.
   It's 937.83 that's owed, with nothing for those 30 days, which at 4 percent would be 3.08. The
   978.87 that was paid as interest is treated as pension paid ahead. Ten more months at the old
   863.87 earn none either.
3. **Once the plan pays the corrected pension, the retiree hears that they were overpaid on the old
   record.** Give the README's old service, pay the arrears, and pay 937.83 on the 28th of January,
   February and March. As of 2027-03-28 nothing is owed, but they hear "On that record, you would
   have been overpaid by" 221.88. The old record wouldn't have brought the higher monthly payments,
   any more than the arrears. This bears on the open question in NOTES.md.
4. **Giving the old service can cost the retiree their whole answer.** With an original choice of
   `{"cash": 34794.49}` and `"old_service": []`, the case is refused, though the corrected figures
   could be given. So is a case whose interest rates begin on 2022-07-02, with the README's old
   service and 3,102.61 of arrears paid on 2022-07-01. It's accepted without the old service.
5. **A row can be demanded though its value can't matter.** Start the pension on 2022-03-15, with
   service to the day before and no payments. It's refused for having no increase for 2022, which is
   prorated to nothing. A row of 0 percent and one of 9 give the same figures.

Earlier tickets settled these gaps, which still give a different answer with no warning:
- Without the interest rate from 2023-08-03, 7,668.79 is owed, and without the last one, 7,997.61.
  Without the third slice's first reduction, it's 8,302.40.
- With December's payment dated eight days early, on 2026-12-20, 6,936.64 is owed as of 2026-12-24,
  which is a month short. With that payment left out, 8,751.08 is owed as of 2027-01-08.

## 2027-01-09, at 36aeb9b
**No bug was found.** The code is as it was for the review above, so this one looked elsewhere.

### What was tried
- Every value in a plan and a record was removed, repeated, or swapped for an odd one, which made
  3,340 cases. Those had unknown and escaped names at every depth, two choices in one, nulls, dates
  with times, and numbers with too many places. Each was read as written or rejected.
- 12,000 random cases at the extremes: the years 1 and 9999, a penny and the largest sum, 0 and 100
  percent, and pensions a day old. None panicked. In the 8,805 that were accepted, paying what was
  owed left nothing owed, asking for too much cash changed no figure, and cutting and shuffling the
  spells changed none either. Asking for the most was granted, apart from five cases whose figures
  were then too large to hold.
- The example with its old service, as of each of the 1,653 days since its start. The old record
  was always square, and what's owed never fell or jumped.
- The explanation, read for its sense, with no service, all of the pension given up, reopened and
  denied choices, and a case on its first day. Also the figures of most of the ticket's cases.
- README.md's sample from another project, with a plan and a record saved and read back, the
  passages' topics, and a refusal about the old service.
- A pension that has been paid for 40 years, with up to 40 slices. A mistake in nearly every week
  took 4 to 6 s, even with a new interest rate each day, and one on most days of 11 years took 8
  to 12 s.

### For the owner to decide
These are new, and the five above still stand. Each follows the rules as they're written. Each starts
from the example plan and record, as of 2027-01-08, where 7,886.17 is owed.

1. **Spells that are copied from timesheets lose their weekends.** Enter the part-time years as one
   spell for each Monday to Friday, at the same 22.5 hours a week. The pension falls from 11,254.00
   to 10,493.24, and 1,127.00 is owed, with no warning. A year is 365.25 calendar days, but README.md
   doesn't say that a spell has to cover the days off too. A gap that's a slip goes unnoticed in the
   same way: end the second spell in 2005 for 2006, and 5,764.89 is owed.
2. **The summary doesn't say when a new choice is behind its figures.** Request a `lump_sum` of
   `"no_cash"`. The retiree hears that their pension was worked out again "from your corrected
   service record", and then that they've been overpaid by 18,771.91. The correction was in their
   favor, and the debt comes from their own request. With `--show summary`, they never hear that.
3. **Money that the retiree paid back can't be entered.** Pay 8,000 of arrears, and they're overpaid
   by 113.83. If they return it, a payment of -113.83 is a bad file, so they go on hearing that they
   were overpaid, unless an earlier payment is altered.
4. **Each spell is read aloud, even where nothing changed.** Enter the part-time years as 132 monthly
   spells, as a payroll might. The figures are the same, but the explanation grows from 79 sentences
   to 341, and from 968 words to 4,775. Corrections are joined into runs, and service isn't.
5. **A new survivor option is told as a pure loss.** Let the plan reopen `survivor`, and give the
   README's old service. "Choosing again" takes 675.22 a year off the pension and 5,939.06 off what's
   owed. The 3,516.86 a year that it adds for the survivor is only in the JSON, though a later passage
   gives the survivor's new total.

Gaps that README.md or NOTES.md name, which give an answer with no warning:
- With December's payment typed as 8,638.70 for 863.87, 103.01 is owed. With its year typed as 2025,
  it's 7,851.61.
- With the lump sum's `kind` left out, what's owed is right, but the retiree hears "As a lump sum,
  you were paid zero pounds."
- Starting at 72 gives the same pension as starting at 65, at the same cash factors.
