{
  "born": "1960-07-01",
  "pension_start": "2022-07-01",
  "final_pay": 32400,
  "full_time_hours": 37.5,
  "service": [
    {"from": "1988-09-05", "to": "1995-08-31", "hours": 37.5},
    {"from": "1995-09-01", "to": "2006-08-31", "hours": 22.5},
    {"from": "2006-09-01", "to": "2022-06-30", "hours": 37.5}
  ],
  "original_choices": {"lump_sum": {"percent": 20}, "survivor": "standard"},
  "requested_changes": {"survivor": "enhanced"},
  "payments": [
    {"on": "2022-07-01", "amount": 34794.49, "kind": "lump_sum"},
    {"on": "2022-07-28", "amount": 807.71},
    {"on": "2022-08-28", "amount": 807.71},
    {"on": "2022-09-28", "amount": 807.71},
    {"on": "2022-10-28", "amount": 807.71},
    {"on": "2022-11-28", "amount": 807.71},
    {"on": "2022-12-28", "amount": 807.71},
    {"on": "2023-01-28", "amount": 807.71},
    {"on": "2023-02-28", "amount": 807.71},
    {"on": "2023-03-28", "amount": 807.71},
    {"on": "2023-04-28", "amount": 819.37},
    {"on": "2023-05-28", "amount": 819.37},
    {"on": "2023-06-28", "amount": 819.37},
    {"on": "2023-07-28", "amount": 819.37},
    {"on": "2023-08-28", "amount": 819.37},
    {"on": "2023-09-28", "amount": 819.37},
    {"on": "2023-10-28", "amount": 819.37},
    {"on": "2023-11-28", "amount": 819.37},
    {"on": "2023-12-28", "amount": 819.37},
    {"on": "2024-01-28", "amount": 819.37},
    {"on": "2024-02-28", "amount": 819.37},
    {"on": "2024-03-28", "amount": 819.37},
    {"on": "2024-04-28", "amount": 835.22},
    {"on": "2024-05-28", "amount": 835.22},
    {"on": "2024-06-28", "amount": 835.22},
    {"on": "2024-07-28", "amount": 835.22},
    {"on": "2024-08-28", "amount": 835.22},
    {"on": "2024-09-28", "amount": 835.22},
    {"on": "2024-10-28", "amount": 835.22},
    {"on": "2024-11-28", "amount": 835.22},
    {"on": "2024-12-28", "amount": 835.22},
    {"on": "2025-01-28", "amount": 835.22},
    {"on": "2025-02-28", "amount": 835.22},
    {"on": "2025-03-28", "amount": 835.22},
    {"on": "2025-04-28", "amount": 847.29},
    {"on": "2025-05-28", "amount": 847.29},
    {"on": "2025-06-28", "amount": 847.29},
    {"on": "2025-07-28", "amount": 847.29},
    {"on": "2025-08-28", "amount": 847.29},
    {"on": "2025-09-28", "amount": 847.29},
    {"on": "2025-10-28", "amount": 847.29},
    {"on": "2025-11-28", "amount": 847.29},
    {"on": "2025-12-28", "amount": 847.29},
    {"on": "2026-01-28", "amount": 847.29},
    {"on": "2026-02-28", "amount": 847.29},
    {"on": "2026-03-28", "amount": 847.29},
    {"on": "2026-04-28", "amount": 863.87},
    {"on": "2026-05-28", "amount": 863.87},
    {"on": "2026-06-28", "amount": 863.87},
    {"on": "2026-07-28", "amount": 863.87},
    {"on": "2026-08-28", "amount": 863.87},
    {"on": "2026-09-28", "amount": 863.87},
    {"on": "2026-10-28", "amount": 863.87},
    {"on": "2026-11-28", "amount": 863.87},
    {"on": "2026-12-28", "amount": 863.87}
  ]
}
