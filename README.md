# Pension Put Right

A library that recalculates a pension after its service record is corrected. From the plan's tables,
the corrected service and the payments received, it rebuilds each slice, the lump sum and the
survivor's share. It returns the new pension and the arrears with interest, and explains them in
short sentences for reading aloud. Given the old service too, it says what was wrong and what each
correction is worth. A small command drives it.

## Running it
Build it with `stet build`, and then:

    $ tmp/main examples/plan.json examples/record.json --as-of 2027-01-08 --show summary
    Your pension has been worked out again from your corrected service record.
    These figures are as of the eighth of January twenty twenty-seven.
    The plan owes you seven thousand eight hundred and eighty-six pounds and seventeen pence.
    That includes interest of nine hundred and seventy-eight pounds and eighty-seven pence.
    Your corrected pension is eleven thousand two hundred and fifty-four pounds a year.
    That is nine hundred and thirty-seven pounds and eighty-three pence a month.

Without `--show`, it prints [the whole explanation](examples/explanation.txt). With `--show json`, it
prints every figure. It exits with 1 if it refuses the case, with 2 for a bad file or option, and
with 3 if its output was lost, or 141 if that's because a pipe was closed.

To call the library from another Stet project, run `stet add DIR pensions/put_right` there, with this
folder as DIR. [put_right.stet](put_right.stet) lists all that a caller can use.

```stet
import time { Date }
import pensions/put_right { Plan, Record }

pub fn spoken(plan: Plan, record: Record, today: Date) -> Text {
  found = put_right.recalculate(plan, record, today)  // It fails with a Refusal or TooLarge.
  put_right.text(put_right.explain(found))
}
```

## The input
Start from [the example plan](examples/plan.json) and [record](examples/record.json). Money has up
to two places, and percents and factors have up to four. An unknown name is an error.

| In the plan | Meaning |
|-|-|
| `currency` | `"pounds"`, `"dollars"` or `"euros"` |
| `slices` | In date order. Each runs from its `from` until the next begins |
| `slices[].accrual` | With 60, a full-time year earns a sixtieth of final pay |
| `slices[].normal_age`, `early_reductions` | The age for no reduction, and the percent taken off by `months_early` |
| `slices[].cash_factors` | The cash for each 1 of yearly pension given up, by `age` at the start |
| `slices[].increases` | `"no_increases"`, `{"fixed": 3}` or `{"by_year": [{"year": 2026, "percent": 2.5}]}` |
| `days_in_year` | The days of service that make a year, 365.25 by default |
| `increase_month` | Increases take effect on the first of this month |
| `prorates_first_increase` | If true, the first increase is a twelfth for each complete month since the start |
| `pay_day` | The day on which each month's pension is due. Use 31 for the last day |
| `interest_rates` | Yearly percents, each from its `from` until the next |
| `survivor_options` | Each has a `name`, the survivor's `share`, and any `cost` to the retiree, in percent |
| `may_reopen` | Whether the `lump_sum` and the `survivor` option may be chosen again. By default neither may |
| `max_given_up_percent` | The most that a reopened lump sum may give up, 100 by default |

| In the record | Meaning |
|-|-|
| `born`, `pension_start` | Dates |
| `final_pay`, `full_time_hours` | Yearly pay at the full-time rate, and the weekly hours that are full time |
| `service` | The corrected spells, with their weekly `hours`. `from` and `to` both count |
| `old_service` | Optional. The spells as they were first recorded, in the same form, or `[]` if none was |
| `original_choices` | A `survivor` option's name, and a `lump_sum`: `"no_cash"`, `{"cash": 20000}`, or `{"percent": 20}` of the pension given up |
| `requested_changes` | Either choice that the retiree would like to make again, if any |
| `payments` | All that was received. Mark a lump sum with `"kind": "lump_sum"`, and a payment of arrears with `"kind": "arrears"` |

Service is counted in calendar days, so **a spell has to cover its weekends and holidays.** A longest
run of days without service, between the corrected service's first and last days, is a break. It may
be real, so the case is still worked out, and the summary ends like this:

    Your corrected record has two breaks in service, of ninety days in all.
    Days in a break earn no pension.

Days that are missing at either end of the service go unnoticed.

Spells may be cut anywhere, and come in any order. Within each part of the pension, the retiree hears
days in a row at the same hours as one spell. The JSON keeps them apart.

A doubtful payment would lower what's owed, so a case is refused for any of these:
- A payment that's dated more than 31 days before the pension's start, or after the calculation.
- Two payments with the same date, amount and kind. If both were really received, enter them as one
  sum.
- A monthly payment in the seven days before the first pay day after the calculation. It may be that
  month's pension, paid early, so work the case as of that pay day or later.

Other slips in the payments go unnoticed, such as a wrong amount, a missing line, or a wrong date
that's within those limits.

**A repayment can't be entered,** since no payment may be negative. A retiree who has paid back an
overpayment goes on hearing that they were overpaid.

Where the lump sum may be reopened, a request that's above the plan's limit, or for more than the
whole pension buys, is denied. The original lump sum stands, the rest is worked out, and the retiree
hears the most that they could have asked for. In the JSON, `pension.choices` then has a
`lump_sum_outcome` of `"above_limit"`, and a `lump_sum_most` of `{"percent": …}` or `{"cash": …}`,
in the form of the request.

A case is refused if the plan lacks its original or its requested survivor option, whether or not that
option would be in force. Names have to match exactly. If it lacks both, the original is named.

If a choice is reopened, the summary says so straight after its date, with either or both of these:

    They include your new choice of lump sum.
    They include your new choice of pension for your survivor.

## The calculation
1. Each slice earns final pay times its years of service, over its accrual. A part-time day counts
   in proportion to its hours.
2. Its early retirement reduction comes off. The survivor's share is taken of what's left.
3. The cost of the survivor's option comes off, and then the pension given up for the lump sum.
   Every slice gives up the same fraction, at its own cash factor.
4. Each year, the slice and its survivor's share rise by that slice's increase.
5. The lump sum is due on the first day, and a twelfth of the yearly pension is due each month.
6. Each day that ends with more due than paid earns simple interest on the difference. That leaves
   out any money that went to pay interest.

[NOTES.md](NOTES.md) has the finer rules, and what was decided where the specification is silent.

## Paying the arrears
Once the plan has paid the arrears, add that payment to the record, and work the case again:

```json
{"on": "2027-01-08", "amount": 7886.17, "kind": "arrears"}
```

The example's summary then says:

    The plan has already paid you seven thousand eight hundred and eighty-six pounds and seventeen pence in arrears.
    Nothing is owed either way.

There may be several. Each counts toward the total paid, the shortfall, the interest and what's owed,
but it's in no year's account, nor the lump sum's. Their sum is `arrears.arrears_paid`, in the JSON
and in a caller's result. The retiree hears what they were paid apart from arrears, then the arrears,
and then what that leaves. Like a lump sum, such a payment may be in the seven days before a pay day.

When a day ends with the retiree ahead, that day's lump sums and payments of arrears go to pay
interest. The sum that goes is the least of these:
- how far they're ahead
- that day's payments of those two kinds
- the interest earned before that day, to the nearest penny, less any already paid.

From then on, that sum doesn't count toward being ahead or short, so a month that's missed later earns
interest of its own. Monthly payments never pay interest, and unpaid interest earns none.

**Arrears pay interest only on their own day,** so they first cover any month that's outstanding. If
that month's pension then comes late, it counts as pension paid ahead, and not as interest.

| In `arrears` | Meaning |
|-|-|
| `shortfall` | All that was due, less all that was paid |
| `interest` | All that was earned, whether or not it has been paid |
| `interest_paid` | What has gone to pay it, counting the day of the calculation |
| `owed` | `shortfall` plus `interest` |

The summary's "That includes interest of …" gives only the unpaid interest. It's left out if that's
zero, or more than what's owed.

## What was wrong, and what it's worth
Say that the example's part-time years were first recorded at 15 hours. Add this to its record:

```json
"old_service": [
  {"from": "1988-09-05", "to": "1995-08-31", "hours": 37.5},
  {"from": "1995-09-01", "to": "2006-08-31", "hours": 15},
  {"from": "2006-09-01", "to": "2022-06-30", "hours": 37.5}
],
```

The explanation then has this passage, whose topic is `comparison`, straight after the summary:

    Here is what has changed.
    On your old record, your pension would now be ten thousand three hundred and sixty-six pounds and forty pence a year.
    On that record, nothing would be owed either way.
    Your record was wrong from the first of September nineteen ninety-five to the thirty-first of August two thousand and six.
    It showed fifteen hours a week.
    It should have shown twenty-two point five hours a week.
    Putting that right adds eight hundred and eighty-seven pounds and sixty pence a year to your pension.
    So far, with any lump sum and interest, that comes to seven thousand eight hundred and eighty-six pounds and seventeen pence in your favor.

The JSON, and a caller's result, have the same in `comparison`:

```json
"comparison": {
  "old": {"pension": 10366.40, "survivor": 6479.01, "lump_sum": 34794.49, "owed": 0.00},
  "corrections": [{
    "from": "1995-09-01", "to": "2006-08-31", "old_hours": 15.00, "hours": 22.50,
    "change": {"pension": 887.60, "survivor": 554.76, "lump_sum": 3102.61, "owed": 7886.17}
  }]
}
```

A correction is a longest run of days with the same old hours and the same, different, corrected
hours. A day without service has zero hours, and a slice's boundary doesn't split a correction.
1. `old` is the case on the old service and the original choices, with the same date. It has the same
   payments, apart from any of arrears, which the old record wouldn't have brought.
2. The corrections are put right one at a time, oldest first, keeping the earlier ones. Each is worth
   the `change` that its step makes, which may be negative.
3. If either choice is reopened, the new choices are one more step, whose change is in `new_choices`.
4. If any arrears were paid, those payments are the last step, whose change is in `arrears_payments`.
   It takes them, and the interest that they saved, off what's owed. The passage then ends "Those
   figures leave out the arrears that you have already been paid. With any interest they saved, they
   come to … in the plan's favor."

**The order of the steps affects each one's worth,** though not their total. For instance, interest
runs only while the retiree is short, so a correction that just uses up an overpayment earns none.

**Corrected monthly payments make the old record look overpaid.** Only payments of arrears are left
out of `old`, so once the plan pays the higher pension, each month's extra counts as an overpayment
there. The corrected figures aren't affected.

The old spells are checked as the corrected ones are. If they fail, or a step can't be worked out,
the case is refused. The message has the usual reason, the words "old service", and the correction's
first day if its step failed. A caller gets those in `Refusal.old_service`.

Each step works the whole case again. On the example, 574 corrections take under a tenth of a second,
and a different mistake on every day of 42 years takes about 17 seconds.

## What's proved, and what's tested
These are proved of the figures that `recalculate` returns, to the penny, for every case that it
accepts:
- **Service.** Each day of service is listed in exactly one slice, at its own hours, and no other day
  is listed. Every day is between birth and the pension's start, at no more than full time.
- **Slices.** Each slice earns what its listed days and hours come to at its own accrual. Its
  reduction is read from its own table, and there's none from its normal age on.
- **Choices.** The choices in force are the original ones, unless a change is requested and the plan
  allows it. Where the lump sum may be reopened, a new one is granted just when it's within the
  limit. Each choice is rightly marked as unchanged, reopened, denied or above the limit. The plan
  has each survivor option that the record names.
- **The most that may be asked for.** This figure is given just when a request for a lump sum is
  marked as above the limit. It's in cash or a percent, as the request was. It's exactly at the
  limit, measured with the survivor's option that's in force.
- **The lump sum.** One that was chosen as cash is exactly that cash, and every slice gives up the
  same fraction for it. One that was chosen as a percent gives up that percent of each slice. Each
  slice is valued at its own factor for exactly the retiree's age, and a reopened choice is within
  the plan's limit.
- **The survivor.** The survivor's share, and its cost to the retiree, are the chosen option's
  percents of each slice after its early retirement reduction.
- **Increases.** Each slice with service, and its survivor's share, rises once a year by the percent
  in its own table, with the first prorated if the plan says so. No slice falls below what it began
  at.
- **Totals.** The pension and the survivor's pension are the sums of their slices, at the start and
  now, and the monthly pension is a twelfth.
- **Installments.** There's one for each month whose pay day has come. It's a twelfth of what the
  slices paid at that time, less the first month's days before the start.
- **Interest.** It's earned on each day's shortfall, at the latest rate that had begun by that day,
  and every day with a shortfall has such a rate. The shortfall is the pension and lump sum due by
  then, less all that was paid, apart from what had gone to pay interest.
- **Interest paid.** Each day's is the least of the three sums above. In all, it's never more than
  the interest that was earned, or than the lump sums and payments of arrears.
- **Arrears.** What's owed is the lump sum and the installments, less all the payments, plus interest
  that's never negative.
- **Accounts.** Each payment is counted in just one account, by its kind: its own year's, the lump
  sum's or the arrears'. Together they come to the total paid.
- **Marking a payment as arrears.** If a case is accepted both with a payment marked as a lump sum
  and with it marked as arrears, the pension and what's owed are the same.
- **Payments.** No two have the same date, amount and kind. One that's entered twice under different
  kinds, such as once as arrears and once unmarked, is counted twice. None is dated after the
  calculation, or more than 31 days before the start. No monthly one is in the seven days before a
  pay day that's still to come.
- **Corrections.** Each day whose hours were wrong is in exactly one correction, at its old and
  corrected hours, and no other day is in any, however the spells are cut or ordered. Days in a row
  with the same mistake make one correction, and the oldest comes first. The old spells meet the same
  rules as the corrected ones.
- **The changes add up.** The old record's pension, survivor's pension, lump sum and amount owed,
  plus all the changes, are exactly the corrected figures. New choices are a step just when a choice
  is reopened, and payments of arrears just when they come to more than zero.
- **The old service changes nothing else.** If a case is accepted both with it and without it, the
  two results differ only in `comparison`.

Some helpers have proofs of their own:
- The check on the payments refuses only those that break the rule on payments above, in whatever
  order they come.
- The step that decides the choices grants a request for the most that it gave, unless it refuses
  the case.
- When the old service is put right up to a day, it has the corrected hours through that day, and the
  old hours after it.
- The interest is zero if the payments never fell behind.
- The list of words for a whole number adds back up to that number.

The proofs stop at the figures. They take the rules in [NOTES.md](NOTES.md) as right, and they don't
say that a case is accepted, or that no call panics. Nor do they say that the plan's tables are
complete: if a reduction or an interest rate is left out and other rows cover its place, the figures
change with no warning.

The rest is only tested:
- **That valid cases are accepted.** Random cases are compared with a day-by-day model, and others
  were worked by hand.
- **The old record's figures, and each step's worth.** The proof covers only their sum, and not
  which steps leave out the payments of arrears. The model works each step afresh, and it also says
  which step a refusal has to name. That a case's own refusal comes before one about its old service
  is tested by examples, and so are the refusals that only a payment of arrears brings about.
- **How two whole cases compare.** A request above the limit leaves every figure as it is without
  one, a case that asks for the most is accepted, and the order of the payments changes no figure.
  Someone who is paid all that they're owed, as arrears or a lump sum, then earns interest as if
  they'd never been short, to within a penny.
- **The reason for a refusal.** A cash factor, a year's increase, a survivor option, the last
  reduction or the first interest rates are taken out of a valid case. It has to be refused for that
  row if the pension needs it or the record names it, and otherwise give the same figures. The dates
  that a doubtful payment's refusal names are tested by examples.
- **The whole explanation.** A separate listener turns its words back into digits, in the plan's
  currency. What it hears is compared with a script of every sentence that should be said, in order.
  It also adds up each part, the arrears and the changes from the words alone. That covers the two
  figures that are told apart from arrears, which aren't in the result. Service is told oldest first.
  The script finds the breaks, the new choices and the spells to be told from the record itself.
  Cutting and shuffling either record's spells changes no word.
- **The command,** with its exit codes, a case with 6,000 years of payments, and one with 3,522
  corrections.
- **Use from another project,** which adds the library, and runs the command's own source.

The rules on a file's contents, such as the order of the slices, are checked as it's read. In a plan
or a record that's built in code, breaking one of them panics.
