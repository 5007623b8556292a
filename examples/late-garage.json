{
  "today": "2026-09-15",
  "rules": {
    "old_terms_years": 20,
    "credit_months": 12,
    "expansion": {
      "allowance": {"watts": 1000, "percent": 10, "whichever": "greater"},
      "over_allowance": "split",
      "batteries": "exempt",
      "max_system_watts": 10000
    },
    "prices": [
      {"from": "2026-01-01", "import_price": 0.30, "old_rate": 0.30, "new_rate": 0.05, "fixed_charge": 10}
    ]
  },
  "system": {"connected": "2018-05-01", "equipment": [{"name": "south", "watts": 5000}]},
  "changes": [
    {"date": "2023-04-10", "reported": "2023-04-10", "work": {"add": {"name": "porch", "watts": 600}}},
    {"date": "2025-02-03", "work": {"repair": {"name": "south", "removed_watts": 500, "installed_watts": 500}}},
    {"date": "2026-05-17", "reported": "2026-08-20", "work": {"add": {"name": "garage", "watts": 800}}},
    {"date": "2026-11-01", "work": {"add": {"name": "wall", "kind": "exporting_battery", "watts": 5000}}}
  ],
  "opening_credits": [{"expires": "2026-10-31", "amount": 20}],
  "meter_totals": [
    {"from": "2026-04-01", "to": "2026-04-30", "imported_wh": 300000, "exported_wh": 350000},
    {"from": "2026-05-01", "to": "2026-05-31", "imported_wh": 250000, "exported_wh": 464000},
    {"from": "2026-06-01", "to": "2026-06-30", "imported_wh": 300000, "exported_wh": 480000},
    {"from": "2026-07-01", "to": "2026-07-31", "imported_wh": 900000, "exported_wh": 400000},
    {"from": "2026-08-01", "to": "2026-08-31", "imported_wh": 300000, "exported_wh": 440000}
  ],
  "statements": [
    {"to": "2026-04-30", "issued": "2026-05-05", "energy_charge": 90, "fixed_charge": 10, "credit_earned": 105, "credit_used": 90},
    {"to": "2026-05-31", "issued": "2026-06-05", "energy_charge": 75, "fixed_charge": 10, "credit_earned": 139.20, "credit_used": 75},
    {"to": "2026-06-30", "issued": "2026-07-05", "energy_charge": 90, "fixed_charge": 10, "credit_earned": 144, "credit_used": 90},
    {"to": "2026-07-31", "issued": "2026-08-05", "energy_charge": 270, "fixed_charge": 10, "credit_earned": 120, "credit_used": 270}
  ]
}
