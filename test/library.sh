#!/bin/sh
# Adds the library to another project, and calls it from there. It runs in an empty folder.
set -eu

project=$(cd "$(dirname "$0")/.." && pwd)
stet new . tool empty
stet add "$project" pensions/put_right

# Twenty full-time years earn a third of final pay.
cat > src/main.stet <<'END'
import time { Date }
import pensions/put_right { Choices, Payment, Plan, Record, Slice, Spell, SurvivorOption }

fn main() {
  joined = Date { year: 2000, month: 1, day: 1 }
  retired = Date { year: 2020, month: 1, day: 1 }
  plan = Plan {
    currency: :euros,
    slices: [Slice { from: joined, accrual: 60, normal_age: 60, increases: :no_increases }],
    increase_month: 4,
    pay_day: 28,
    interest_rates: [],
    survivor_options: [SurvivorOption { name: "half", share: 50 }],
  }

  record = Record {
    born: Date { year: 1960, month: 1, day: 1 },
    pension_start: retired,
    final_pay: 36_000,
    full_time_hours: 40,
    service: [Spell { from: joined, to: Date { year: 2019, month: 12, day: 31 }, hours: 40 }],
    original_choices: Choices { lump_sum: :no_cash, survivor: "half" },
    payments: [],
  }

  found = put_right.recalculate(plan, record, retired)
  Console.print("{found.pension.now.pension}")
  Console.print(put_right.text(put_right.explain(found)))

  // None of that service was recorded at first.
  compared = put_right.recalculate(plan, Record { ..record, old_service: [] }, retired).comparison
    else panic("an empty list is an old service")
  Console.print("{compared.old.pension} + {compared.corrections[0].change.pension}")

  payments: List<Payment> = [Payment { on: retired, amount: 25, kind: :arrears }]
  paid = put_right.recalculate(plan, Record { ..record, payments }, retired).arrears.arrears_paid
  Console.print("{paid} in arrears")
}
END

stet run src/main.stet > out
grep -qxF '12000.00' out
grep -qxF '0.00 + 12000.00' out
grep -qxF '25.00 in arrears' out
grep -qxF 'Your corrected pension is twelve thousand euros a year.' out

# Whatever the command can do, a caller can too. So its own source has to work here.
sed 's|^import \.\./put_right|import pensions/put_right|' "$project/src/main.stet" > src/main.stet
stet needs --fix
cp "$project"/examples/*.json .
stet run src/main.stet -- plan.json record.json --as-of 2027-01-08 > out
diff "$project/examples/explanation.txt" out
