{
  "currency": "pounds",
  "slices": [
    {
      "from": "1980-01-01",
      "accrual": 80,
      "normal_age": 60,
      "early_reductions": [{"months_early": 60, "percent": 20}],
      "cash_factors": [{"age": 61, "factor": 12.4}, {"age": 62, "factor": 12}],
      "increases": "no_increases"
    },
    {
      "from": "1997-04-06",
      "accrual": 60,
      "normal_age": 65,
      "early_reductions": [{"months_early": 12, "percent": 5}, {"months_early": 60, "percent": 21}],
      "cash_factors": [{"age": 61, "factor": 16.5}, {"age": 62, "factor": 16}],
      "increases": {"fixed": 3}
    },
    {
      "from": "2005-04-06",
      "accrual": 60,
      "normal_age": 65,
      "early_reductions": [{"months_early": 12, "percent": 6}, {"months_early": 60, "percent": 24}],
      "cash_factors": [{"age": 61, "factor": 15.5}, {"age": 62, "factor": 15}],
      "increases": {"by_year": [
        {"year": 2023, "percent": 2.5},
        {"year": 2024, "percent": 2.5},
        {"year": 2025, "percent": 1.7},
        {"year": 2026, "percent": 2.5}
      ]}
    }
  ],
  "increase_month": 4,
  "prorates_first_increase": true,
  "pay_day": 28,
  "interest_rates": [
    {"from": "2022-01-01", "percent": 3},
    {"from": "2023-08-03", "percent": 5.25},
    {"from": "2025-08-07", "percent": 4}
  ],
  "survivor_options": [
    {"name": "standard", "share": 50},
    {"name": "enhanced", "share": 75, "cost": 6}
  ],
  "may_reopen": {"lump_sum": true},
  "max_given_up_percent": 25
}
