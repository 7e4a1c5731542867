#!/bin/sh
# Runs a case that spans the whole calendar: 40 slices, 48,000 spells of service, and 6,000 years of
# monthly payments, each of them a pound short. It runs in an empty folder.
set -eu

awk 'BEGIN {
  printf "{\"currency\": \"pounds\", \"increase_month\": 4, \"pay_day\": 28, \"slices\": ["
  for (slice = 0; slice < 40; slice++) {
    printf "%s{\"from\": \"%04d-01-01\", \"accrual\": 60,", slice ? "," : "", slice * 100
    printf "\"normal_age\": 65, \"increases\": {\"fixed\": 0}}"
  }
  printf "], \"interest_rates\": [{\"from\": \"0000-01-01\", \"percent\": 5}],"
  printf "\"days_in_year\": 360, \"survivor_options\": [{\"name\": \"half\", \"share\": 50}]}"
}' > plan.json

# Each year has 12 spells of 15 days, which is half a year. So the pension is 2,000 sixtieths of
# 360, which is 1,000 a month.
awk 'BEGIN {
  printf "{\"born\": \"0000-01-01\", \"pension_start\": \"4000-01-01\", \"final_pay\": 360,"
  printf "\"full_time_hours\": 40, \"service\": ["
  for (n = 0; n < 48000; n++) {
    month = sprintf("%04d-%02d", int(n / 12), n % 12 + 1)
    printf "%s{\"from\": \"%s-01\", \"to\": \"%s-15\", \"hours\": 40}", n ? "," : "", month, month
  }
  printf "], \"original_choices\": {\"lump_sum\": \"no_cash\", \"survivor\": \"half\"},"
  printf "\"payments\": ["
  for (n = 0; n < 72000; n++) {
    printf "%s{\"on\": \"%04d-%02d-28\", \"amount\": 999}", n ? "," : "", 4000 + int(n / 12), n % 12 + 1
  }
  printf "]}"
}' > record.json

"$PROGRAM" plan.json record.json --as-of 9999-12-31 > out
grep -qxF 'That is one thousand pounds a month.' out
grep -qxF 'So you were paid seventy-two thousand pounds too little.' out
grep -qxF 'Here is part forty.' out
grep -qF 'has forty-seven thousand nine hundred and ninety-nine breaks in service,' out

# The same case, as if it had first been recorded without its first spell or its last.
sed -e 's/.*"service": \[{[^}]*},//' -e 's/,{[^}]*}\], "original_choices".*//' record.json > spells
{ printf '{"old_service": ['; cat spells; printf '],'; cut -c2- record.json; } > compared.json
"$PROGRAM" plan.json compared.json --as-of 9999-12-31 > out
grep -qxF 'That is one thousand pounds a month.' out
[ "$(grep -cxF 'Putting that right adds twenty-five pence a year to your pension.' out)" = 2 ]

# The same again, with each month's missing pound paid as arrears on its pay day.
sed 's/{"on": "[^"]*", "amount": 999/&},&, "kind": "arrears"/g; s/999, "kind"/1, "kind"/g' \
  compared.json > squared.json
"$PROGRAM" plan.json squared.json --as-of 9999-12-31 > out
grep -qxF 'The plan has already paid you seventy-two thousand pounds in arrears.' out
grep -qxF 'So you were paid seventy-two thousand pounds too little.' out
grep -qxF 'That leaves nothing owed either way.' out
grep -qxF 'Those figures leave out the arrears that you have already been paid.' out

# With the pay day a day earlier, the payments are late. Two pounds of arrears a month pay all the
# interest that they earn.
sed 's/"pay_day": 28/"pay_day": 27/' plan.json > earlier.json
sed 's/1, "kind"/2, "kind"/g' squared.json > ahead.json
"$PROGRAM" earlier.json ahead.json --as-of 9999-12-31 --show json > out
tr -d ' \n' < out | grep -q '"interest":\([1-9][0-9.]*\),"interest_paid":\1,'
