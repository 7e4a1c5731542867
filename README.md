# Pension Put Right

A library that recalculates a pension after its service record is corrected. From the plan's tables,
the corrected service and the payments received, it rebuilds each slice, the lump sum and the
survivor's share. It returns the new pension and the arrears with interest, and explains them in
short sentences for reading aloud. A small command drives it.

## Running it
Build it with `stet build`, and then:

    $ tmp/main examples/plan.json examples/record.json --as-of 2027-01-08 --show summary
    Your pension has been worked out again from your corrected service record.
    These figures are as of the eighth of January twenty twenty-seven.
    The plan owes you seven thousand eight hundred and eighty-six pounds and seventeen pence.
    That includes interest of nine hundred and seventy-eight pounds and eighty-seven pence.
    Your corrected pension is eleven thousand two hundred and fifty-four pounds a year.
    That is nine hundred and thirty-seven pounds and eighty-three pence a month.

Without `--show`, it prints [the whole explanation](examples/explanation.txt). With `--show json`, it
prints every figure. It exits with 1 if it refuses the case, with 2 for a bad file or option, and
with 3 if its output was lost.

To call the library from another module in src/:

```stet
import time { Date }
import ./explanation
import ./plan { Plan }
import ./recalculation
import ./record { Record }

pub fn spoken(plan: Plan, record: Record, today: Date) -> Text {
  found = recalculation.recalculate(plan, record, today)  // It fails with a Refusal or TooLarge.
  explanation.text(explanation.explain(found))
}
```

## The input
Start from [the example plan](examples/plan.json) and [record](examples/record.json). Money has up
to two places, and percents and factors have up to four. An unknown name is an error.

| In the plan | Meaning |
|-|-|
| `currency` | `"pounds"`, `"dollars"` or `"euros"` |
| `slices` | In date order. Each runs from its `from` until the next begins |
| `slices[].accrual` | With 60, a full-time year earns a sixtieth of final pay |
| `slices[].normal_age`, `early_reductions` | The age for no reduction, and the percent taken off by `months_early` |
| `slices[].cash_factors` | The cash for each 1 of yearly pension given up, by `age` at the start |
| `slices[].increases` | `"no_increases"`, `{"fixed": 3}` or `{"by_year": [{"year": 2026, "percent": 2.5}]}` |
| `days_in_year` | The days of service that make a year, 365.25 by default |
| `increase_month` | Increases take effect on the first of this month |
| `prorates_first_increase` | If true, the first increase is a twelfth for each complete month since the start |
| `pay_day` | The day on which each month's pension is due. Use 31 for the last day |
| `interest_rates` | Yearly percents, each from its `from` until the next |
| `survivor_options` | Each has a `name`, the survivor's `share`, and any `cost` to the retiree, in percent |
| `may_reopen` | Whether the `lump_sum` and the `survivor` option may be chosen again. By default neither may |
| `max_given_up_percent` | The most that a reopened lump sum may give up, 100 by default |

| In the record | Meaning |
|-|-|
| `born`, `pension_start` | Dates |
| `final_pay`, `full_time_hours` | Yearly pay at the full-time rate, and the weekly hours that are full time |
| `service` | The corrected spells, with their weekly `hours`. `from` and `to` both count |
| `original_choices` | A `survivor` option's name, and a `lump_sum`: `"no_cash"`, `{"cash": 20000}`, or `{"percent": 20}` of the pension given up |
| `requested_changes` | Either choice that the retiree would like to make again, if any |
| `payments` | All that was received. Mark a lump sum with `"kind": "lump_sum"` |

## The calculation
1. Each slice earns final pay times its years of service, over its accrual. A part-time day counts
   in proportion to its hours.
2. Its early retirement reduction comes off. The survivor's share is taken of what's left.
3. The cost of the survivor's option comes off, and then the pension given up for the lump sum.
   Every slice gives up the same fraction, at its own cash factor.
4. Each year, the slice and its survivor's share rise by that slice's increase.
5. The lump sum is due on the first day, and a twelfth of the yearly pension is due each month.
6. Each day that ends with more due than paid earns simple interest on the difference.

[NOTES.md](NOTES.md) has the finer rules, and what was decided where the specification is silent.

## What's proved, and what's tested
These are proved for every case that `recalculate` accepts:
- Each day of service is listed in exactly one slice, at its own hours, and no other day is listed.
- Each slice with service rises once a year by the percent in its own table, compounded to the
  penny, and the new pension is the sum of the slices. A prorated first increase is only proved to
  be no more than the table's.
- The choices in force are the original ones, unless a change is requested and the plan allows it.
  A lump sum that was chosen as cash is exactly that cash.
- What's owed is the lump sum and the installments, less all the payments, plus interest that's
  never negative.

Two helpers have proofs of their own. The interest is zero if the payments never fell behind, and
the list of words for a whole number adds back up to that number.

The rest is only tested:
- The amounts that service earns, the reductions, the exchange for cash, the survivor's share, each
  installment and the size of the interest are compared with a day-by-day model on random cases,
  and with cases worked by hand. The tests also show that valid cases are accepted.
- The explanation's figures are turned from words back into digits by a separate listener, and
  compared with the calculation, sentence by sentence.
- The command, its refusals, and a case with 6,000 years of payments.

The rules on a file's contents, such as the order of the slices, are checked as it's read.
