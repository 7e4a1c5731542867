# Reviews

## 2027-01-09, at 7c21deb
**No bug was found.**

### What was tried
- 8,000 random cases through the command, against a separate model in exact fractions. They had
  month ends, leap days, spells on a slice's boundary, missing rows, reopened choices, old service
  and all three kinds of payment. The pension, the survivor's pension, the lump sum, what's owed and
  every step's worth agreed in the 6,533 that were accepted, and both refused the other 1,467. The
  spoken summary, changes and arrears, heard back from their words, came to the same figures.
- About 90 odd files and options: repeated and unknown names, odd numbers and dates, control
  characters, and files that were empty, cut short, doubled, swapped, piped or linked. Also a full
  and a closed output. Each was read rightly or rejected, and none panicked.
- A caller in another project, which saved and read back a result, asked for the most cash that it
  was told, and reversed the payments and spells.
- A case as of 9999 (0.2 s), a mistake in every week of 42 years (0.7 s), and one on every day, with
  both records cut into single days (31 s).

### For the owner to decide
Each of these follows the rules as they're written, but could hurt a retiree. Each starts from the
example plan and record, as of 2027-01-08 unless it says otherwise, where 7,886.17 is owed. "The
arrears" are that sum, paid that day and marked as arrears.

1. **A payment that's entered twice, once without its kind, counts twice.** Add a second line for the
   lump sum of 34,794.49 on 2022-07-01, with no `kind`, and the retiree is overpaid by 27,887.19. Do
   the same with the arrears, and they're overpaid by 7,886.17. There's no warning. The ticket's case
   6 asks for such a pair to be accepted, but it's an easy slip when marking a payment that's already
   in the record.
2. **Once the arrears are paid, a new shortfall earns no interest until it passes the interest that
   was paid.** Pay the arrears, miss the payment of 2027-01-28, and work the case as of 2027-02-27.
   It's 937.83 that's owed, with nothing for those 30 days, which at 4 percent would be 3.08. The
   978.87 that was paid as interest is treated as pension paid ahead. Ten more months at the old
   863.87 earn none either.
3. **Once the plan pays the corrected pension, the retiree hears that they were overpaid on the old
   record.** Give the README's old service, pay the arrears, and pay 937.83 on the 28th of January,
   February and March. As of 2027-03-28 nothing is owed, but they hear "On that record, you would
   have been overpaid by" 221.88. The old record wouldn't have brought the higher monthly payments,
   any more than the arrears. This bears on the open question in NOTES.md.
4. **Giving the old service can cost the retiree their whole answer.** With an original choice of
   `{"cash": 34794.49}` and `"old_service": []`, the case is refused, though the corrected figures
   could be given. So is a case whose interest rates begin on 2022-07-02, with the README's old
   service and 3,102.61 of arrears paid on 2022-07-01. It's accepted without the old service.
5. **A row can be demanded though its value can't matter.** Start the pension on 2022-03-15, with
   service to the day before and no payments. It's refused for having no increase for 2022, which is
   prorated to nothing. A row of 0 percent and one of 9 give the same figures.

Earlier tickets settled these gaps, which still give a different answer with no warning:
- Without the interest rate from 2023-08-03, 7,668.79 is owed, and without the last one, 7,997.61.
  Without the third slice's first reduction, it's 8,302.40.
- With December's payment dated eight days early, on 2026-12-20, 6,936.64 is owed as of 2026-12-24,
  which is a month short. With that payment left out, 8,751.08 is owed as of 2027-01-08.
