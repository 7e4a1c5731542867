# Pension Put Right

This library recalculates a pension that's already being paid, after its service record is
corrected. You give it the plan's tables, the corrected service and the payments received. It
rebuilds the lump sum, the survivor's share and each slice of the pension, which is the part earned
in one period. It returns the new pension and the arrears with interest, and explains them in short
sentences for reading aloud. A small command drives it.

## Running it
From this folder, build the command, and then run it on the example:

    $ stet build
    $ tmp/main examples/plan.json examples/record.json --as-of 2027-01-08 --show summary
    Your pension has been worked out again from your corrected service record.
    These figures are as of the eighth of January twenty twenty-seven.
    The plan owes you seven thousand eight hundred and eighty-six pounds and seventeen pence.
    That includes interest of nine hundred and seventy-eight pounds and eighty-seven pence.
    Your corrected pension is eleven thousand two hundred and fifty-four pounds a year.
    That is nine hundred and thirty-seven pounds and eighty-three pence a month.

Without `--show`, it prints [the whole explanation](examples/explanation.txt). With `--show json`,
it prints every figure. It exits with 1 if it [refuses the case](#refusals), with 2 for a bad file
or option, and with 3 if its output was lost, or 141 if that's because a pipe was closed. Read [the
limits](#limits) before you rely on an answer.

To call the library from another Stet project, run `stet add DIR pensions/put_right` there, with
this folder as DIR. [put_right.stet](put_right.stet) lists all that a caller can use.

```stet
import time { Date }
import pensions/put_right { Plan, Record }

pub fn spoken(plan: Plan, record: Record, today: Date) -> Text {
  found = put_right.recalculate(plan, record, today)  // It fails with a Refusal or TooLarge.
  put_right.text(put_right.explain(found))
}
```

## What's proved, and what's only tested
These are proved to the penny, for every case that `recalculate` accepts:
- Each day of service counts in exactly one slice, at its own hours, and no other day counts.
- Each slice earns, is reduced and rises by its own terms alone, and never falls below what it began
  at. The totals are the sums of the slices.
- The original choices stand, unless the retiree asks for a change that the plan allows. Each
  request's outcome is reported truly, and so is the most that a retiree who asks for too much may
  have.
- The lump sum, the survivor's share and what they cost are those of the choices in force.
- What's owed is the lump sum and each month's pension, less all the payments, plus interest that's
  never negative. The interest, and how much of it has been paid, follow
  [the rules below](#interest-and-paying-the-arrears).
- Each payment is in exactly one account, and no spell or payment breaks the rules under
  [Refusals](#refusals).
- Each day whose hours were wrong is in exactly one correction, and no other day is in any. The old
  record's figures, plus all the changes, are exactly the corrected ones.
- Giving the old service changes no corrected figure, and marking a lump sum as arrears changes
  neither the pension nor what's owed, so long as the case is accepted both ways.

The proofs take the rules here and in [NOTES.md](NOTES.md) as right. They stop at the figures, and
they don't say that a case is accepted, or that no call panics. The rest is only tested:
- A valid case is accepted, and a refusal gives the right reason. Random cases are compared with a
  day-by-day model, and others were worked by hand.
- The old record's figures, and each step's worth, match that model. Only their sum is proved.
- The order of the payments changes no figure, and nor does a request above the limit. A case that
  asks for the most is accepted. Someone who is paid all that they're owed then earns interest as if
  they'd never been short, to within a penny.
- The explanation says the right sentences, with the calculated figures. A separate listener turns
  its words back into digits, compares them with a script, and adds them up. Cutting and
  shuffling the spells changes no word.
- The command works, with its exit codes and on very large cases, and so does use from another
  project.

To check it all, run `stet prove --thorough`, and then `stet test --thorough --scripts`.

## The input
Start from [the example plan](examples/plan.json) and [record](examples/record.json). Money has up
to two places, and percents and factors have up to four. An unknown name is an error.

| In the plan | Meaning |
|-|-|
| `currency` | `"pounds"`, `"dollars"` or `"euros"` |
| `slices` | In date order. Each runs from its `from` until the next begins |
| `slices[].accrual` | With 60, a full-time year earns a sixtieth of final pay |
| `slices[].normal_age`, `early_reductions` | The age for no reduction, and the percent taken off by `months_early` |
| `slices[].cash_factors` | The cash for each 1 of yearly pension given up, by `age` at the start |
| `slices[].increases` | `"no_increases"`, `{"fixed": 3}` or `{"by_year": [{"year": 2026, "percent": 2.5}]}` |
| `days_in_year` | The days of service that make a year, 365.25 by default |
| `increase_month` | Increases take effect on the first of this month |
| `prorates_first_increase` | If true, the first increase is a twelfth for each complete month since the start |
| `pay_day` | The day on which each month's pension is due. Use 31 for the last day |
| `interest_rates` | Yearly percents, each from its `from` until the next |
| `survivor_options` | Each has a `name`, the survivor's `share`, and any `cost` to the retiree, in percent |
| `may_reopen` | Whether the `lump_sum` and the `survivor` option may be chosen again. By default neither may |
| `max_given_up_percent` | The most that a reopened lump sum may give up, 100 by default |

| In the record | Meaning |
|-|-|
| `born`, `pension_start` | Dates |
| `final_pay`, `full_time_hours` | Yearly pay at the full-time rate, and the weekly hours that are full time |
| `service` | The corrected spells, with their weekly `hours`. `from` and `to` both count |
| `old_service` | Optional. The spells as they were first recorded, in the same form, or `[]` if none was |
| `original_choices` | A `survivor` option's name, and a `lump_sum`: `"no_cash"`, `{"cash": 20000}`, or `{"percent": 20}` of the pension given up |
| `requested_changes` | Either choice that the retiree would like to make again, if any |
| `payments` | All that was received. Mark a lump sum with `"kind": "lump_sum"`, and a payment of arrears with `"kind": "arrears"` |

Service is counted in calendar days, so **a spell has to cover its weekends and holidays.** Spells
may be cut anywhere, and come in any order.

## The calculation
1. Each slice earns final pay times its years of service, over its accrual. A part-time day counts
   in proportion to its hours.
2. Its early retirement reduction comes off. The survivor's share is taken of what's left.
3. The cost of the survivor's option comes off, and then the pension given up for the lump sum.
   Every slice gives up the same fraction, at its own cash factor.
4. Each year, the slice and its survivor's share rise by that slice's increase.
5. The lump sum is due on the first day, and a twelfth of the yearly pension is due each month.

[NOTES.md](NOTES.md) has the finer rules, such as how amounts are rounded.

## Choosing again
A new choice applies from the day the pension began, and the summary says that its figures include
it. A request that the plan doesn't allow is explained, and the rest is still worked out.

A new lump sum is also denied if it's above the plan's limit, or more than the whole pension buys.
The retiree then hears the most that they could have asked for. In the JSON, `pension.choices` has a
`lump_sum_outcome` of `"above_limit"`, and a `lump_sum_most` in the same form as the request.

## Interest, and paying the arrears
Each day that ends with more due than paid earns simple interest on the difference, at that day's
rate. Once the plan has paid any arrears, add each such payment to the record, and work the case
again. With this one, the example's summary says that nothing is owed either way:

```json
{"on": "2027-01-08", "amount": 7886.17, "kind": "arrears"}
```

When a day ends with the retiree ahead, that day's lump sums and payments of arrears go to pay
interest. The sum that goes is the least of how far they're ahead, those payments, and the unpaid
interest from before that day, to the nearest penny. From then on, it doesn't count toward being
ahead or behind, so a month that's missed later earns interest of its own. Monthly payments never
pay interest, and unpaid interest earns none.

| In the JSON's `arrears` | Meaning |
|-|-|
| `years`, `lump_sum` | What was due and paid as each year's monthly pension, and as a lump sum |
| `arrears_paid` | The payments of arrears, which are in neither of those accounts |
| `shortfall` | All that was due, less all that was paid |
| `interest` | All that was earned, whether or not it has been paid |
| `interest_paid` | What has gone to pay it, counting the day of the calculation |
| `owed` | `shortfall` plus `interest`, which is negative if the retiree was overpaid |

## What was wrong, and what it's worth
Say that the example's part-time years were first recorded at 15 hours. Add this to its record:

```json
"old_service": [
  {"from": "1988-09-05", "to": "1995-08-31", "hours": 37.5},
  {"from": "1995-09-01", "to": "2006-08-31", "hours": 15},
  {"from": "2006-09-01", "to": "2022-06-30", "hours": 37.5}
],
```

A passage after the summary, whose topic is `comparison`, then tells what was wrong and what putting
it right is worth. The JSON, and a caller's result, have the figures:

```json
"comparison": {
  "old": {"pension": 10366.40, "survivor": 6479.01, "lump_sum": 34794.49, "owed": 0.00},
  "corrections": [{
    "from": "1995-09-01", "to": "2006-08-31", "old_hours": 15.00, "hours": 22.50,
    "change": {"pension": 887.60, "survivor": 554.76, "lump_sum": 3102.61, "owed": 7886.17}
  }]
}
```

A correction is a longest run of days with the same old hours and the same, different, corrected
hours. A day without service has zero hours, and a slice's boundary doesn't split a correction.

`old` is the case on the old service and the original choices, with the same date, and without any
payment of arrears. These steps lead from there to the corrected case, and each is worth the change
that it makes, which may be negative:
1. The `corrections` are made one at a time, oldest first.
2. If either choice is reopened, `new_choices` comes next.
3. If any arrears were paid, `arrears_payments` takes them, and the interest that they saved, off
   what's owed.

## Refusals
A refused case needs a person to mend its input. These are the reasons:
- The spells overlap or exceed full time, or have a day that's before birth, before the first slice,
  or not before the pension's start.
- The pension starts after the date of the calculation.
- A table lacks a row that the pension needs, or the plan lacks the record's original or requested
  survivor option, even one that wouldn't be in force.
- The whole pension couldn't have bought the original lump sum, or a figure is too large to hold.
- A payment is dated more than 31 days before the pension's start, or after the calculation.
- Two payments have the same date, amount and kind. If both were really received, enter one sum.
- A monthly payment is in the seven days before the first pay day after the calculation. It may be
  that month's pension, paid early, so work the case as of that pay day or later.
- The old spells break the same rules, or a step from them can't be worked out. The message then
  has the words "old service", and the correction's first day if its step failed. A caller gets
  those in `Refusal.old_service`.

## Limits
**Some slips in the input give a wrong answer with no warning.**
- A payment with a wrong amount or a plausible wrong date goes unnoticed, and so does a missing one.
  One that's entered twice under different kinds counts twice.
- A lump sum without its `kind` counts as a monthly payment, so the retiree hears that they were
  paid zero as a lump sum.
- A month that's paid more than seven days early counts as overpaid until its pay day.
- Days that are missing at either end of the service go unnoticed. A break in the middle may be
  real, so it isn't refused, but the summary ends by telling of it.
- If a reduction or an interest rate is left out and other rows cover its place, those rows are
  used.

**Some things aren't calculated.**
- A repayment can't be entered, since no payment may be negative. A retiree who has paid back an
  overpayment goes on hearing that they were overpaid. Nothing here decides whether one is
  recovered.
- A late start earns no uplift. Final pay is used as given, so revalue it first for someone who left
  before their pension began.
- Arrears pay interest only on their own day, so they first cover any month that's outstanding. If
  that month's pension then comes late, it counts as pension paid ahead, and not as interest.

**The comparison with the old record can mislead.**
- The order of the steps affects each one's worth, though not their total. For instance, a
  correction that just uses up an overpayment earns no interest.
- Once the plan pays the corrected pension, each month's extra looks like an overpayment on the old
  record. The corrected figures aren't affected.
- A new survivor option is told only as what it costs the retiree. What it adds for the survivor is
  in the JSON, and a later passage gives the survivor's new total.

**Some cases are refused, though an answer could be given.**
- Giving the old service can cost the retiree their whole answer, since each step has to be a valid
  case. For instance, an empty old service can't buy an original lump sum that was chosen as cash.
- A year's increase has to be in its table even if it's prorated to nothing.
- A first month that was paid on time, but within a week of the next pay day, is refused until then.

**Two limits concern size, and use from code.**
- Each step works the whole case again. On the example, 574 corrections take under a tenth of a
  second, and a different mistake on every day of 42 years takes up to about half a minute.
- The rules on a file's contents, such as the order of the slices, are checked as it's read. In a
  plan or a record that's built in code, breaking one of them panics.
