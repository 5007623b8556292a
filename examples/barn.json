{
  "today": "2026-09-15",
  "rules": {
    "old_terms_years": 20,
    "credit_months": 12,
    "expansion": {
      "allowance": {"watts": 1000, "percent": 10, "whichever": "greater"},
      "over_allowance": "split",
      "batteries": "exempt",
      "max_system_watts": 10000
    },
    "prices": [
      {"from": "2026-01-01", "import_price": 0.30, "old_rate": 0.30, "new_rate": 0.05, "fixed_charge": 10}
    ]
  },
  "system": {"connected": "2018-05-01", "equipment": [{"name": "south", "watts": 5000}]},
  "changes": [
    {"date": "2026-10-01", "work": {"add": {"name": "barn", "watts": 3000}}, "cost": 6000}
  ],
  "forecast": {
    "months": 240,
    "typical_year": [
      {"wh_per_kw": 100000, "day_wh": 200000, "night_wh": 500000},
      {"wh_per_kw": 100000, "day_wh": 200000, "night_wh": 500000},
      {"wh_per_kw": 100000, "day_wh": 200000, "night_wh": 500000},
      {"wh_per_kw": 100000, "day_wh": 200000, "night_wh": 500000},
      {"wh_per_kw": 100000, "day_wh": 200000, "night_wh": 500000},
      {"wh_per_kw": 100000, "day_wh": 200000, "night_wh": 500000},
      {"wh_per_kw": 100000, "day_wh": 200000, "night_wh": 500000},
      {"wh_per_kw": 100000, "day_wh": 200000, "night_wh": 500000},
      {"wh_per_kw": 100000, "day_wh": 200000, "night_wh": 500000},
      {"wh_per_kw": 100000, "day_wh": 200000, "night_wh": 500000},
      {"wh_per_kw": 100000, "day_wh": 200000, "night_wh": 500000},
      {"wh_per_kw": 100000, "day_wh": 200000, "night_wh": 500000}
    ]
  }
}
