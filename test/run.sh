#!/bin/sh
# Runs the built program, $PROGRAM, on the largest records, in four scenes: rebilling, the earlier
# unchecked days, the later ones and a forecast. Each scene edits the records of an earlier one.
set -eu

# 1. Rebilling. There's a century of monthly bills at the largest amounts, with a panel added each
# year and never reported.
python3 - > records.json <<'PYTHON'
import calendar, json

months = [(year, month) for year in range(2000, 2100) for month in range(1, 13)]
changes, meters, statements = [], [], []
for year, month in months:
    first = f"{year}-{month:02}-01"
    last = f"{year}-{month:02}-{calendar.monthrange(year, month)[1]}"
    if month == 1:
        changes.append({"date": first, "work": {"add": {"name": f"panel {year}", "watts": 400}}})
    meters.append({"from": first, "to": last, "imported_wh": 10**9, "exported_wh": 10**9})
    statements.append({
        "to": last, "issued": last,
        "energy_charge": 10**10, "credit_earned": 10**10, "credit_used": 10**10,
    })

print(json.dumps({
    "today": "2100-01-01",
    "rules": {
        "old_terms_years": 200,
        "credit_months": 1200,
        "expansion": {
            "allowance": {"watts": 1000, "percent": 0, "whichever": "greater"},
            "over_allowance": "end",
            "batteries": "exempt",
        },
        "prices": [{"from": "2000-01-01", "import_price": 10000, "old_rate": 10000, "new_rate": 0}],
    },
    "system": {"connected": "2000-01-01", "equipment": [{"name": "south", "watts": 5000}]},
    "changes": changes, "meter_totals": meters, "statements": statements,
}))
PYTHON

# The third panel ends the old terms, so all but the first 24 bills lose their whole credit.
"$PROGRAM" --json records.json > report.json
grep -qF '"owed": 11760000000000.00' report.json
"$PROGRAM" records.json > summary.txt
grep -q 'Total  *11760000000000.00' summary.txt

# 2. Earlier unchecked days. With no meter totals, it looks over eight thousand years, and 2,000
# panels that were each reported two days late. All but the first two are over the allowance.
python3 - > unmetered.json <<'PYTHON'
import json

with open("records.json") as file:
    records = json.load(file)

records.update(today="9999-12-31", meter_totals=[], statements=[])
records["rules"]["old_terms_years"] = 7999
records["rules"]["expansion"]["over_allowance"] = "split"
records["changes"] = [
    {
        "date": f"{year}-01-01", "reported": f"{year}-01-03",
        "work": {"add": {"name": f"panel {year}", "watts": 400}},
    }
    for year in range(2000, 10000, 4)
]
print(json.dumps(records))
PYTHON

"$PROGRAM" unmetered.json > summary.txt
grep -qx 'Warning: bills between 2008-01-01 and 9996-01-02 may be wrong' summary.txt

# 3. Later unchecked days. The same days are later ones if the century's meter totals are there, with
# no statements. A report within a meter total is in time, so the first unchecked day is after them.
python3 - > unbilled.json <<'PYTHON'
import json

with open("records.json") as file:
    meters = json.load(file)["meter_totals"]
with open("unmetered.json") as file:
    records = json.load(file)

print(json.dumps({**records, "meter_totals": meters}))
PYTHON

"$PROGRAM" unbilled.json > summary.txt
grep -qx 'Warning: later bills between 2100-01-01 and 9996-01-02 may be wrong' summary.txt
grep -qF 'Warning: there are no meter totals from 2100-01-01 on.' summary.txt

# 4. The longest forecast, at the largest amounts, with a panel planned for each of its months. The
# first two fit the allowance, the third is cut to 200 W and the rest are left out.
python3 - > forecast.json <<'PYTHON'
import json

with open("records.json") as file:
    records = json.load(file)

records.update(today="2099-12-31", meter_totals=[], statements=[])
records["changes"] = [
    {
        "date": f"{year}-{month:02}-01", "cost": 10**10,
        "work": {"add": {"name": f"panel {year}-{month}", "watts": 400}},
    }
    for year in range(2100, 2150) for month in range(1, 13)
]
typical = {"wh_per_kw": 4 * 10**6, "day_wh": 0, "night_wh": 10**9}
records["forecast"] = {"months": 600, "typical_year": [typical] * 12}
print(json.dumps(records))
PYTHON

"$PROGRAM" forecast.json > summary.txt
grep -q 'Billed  *5880000000000.00  *5999552000000.00  *5856032000000.00$' summary.txt
grep -q 'Cost of plans  *0.00  *6000000000000.00  *25000000000.00$' summary.txt
grep -qF 'Trimming cuts panel 2100-3 (2100-03-01) to 200 W installed.' summary.txt
test "$(grep -c 'Trimming leaves out' summary.txt)" = 597
"$PROGRAM" --json forecast.json > report.json
grep -qF '"saving": -1032000000.00' report.json

# As planned, the third panel ends the terms, so the later ones don't count against the quotes.
grep -qF 'The plans add 1,200 W toward the allowance.' summary.txt
