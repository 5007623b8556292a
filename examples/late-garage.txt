Changes
  Date               Work                                   Old terms  Why
  2023-04-10         add porch (panels, 600 W)              keeps      within the allowance
  2025-02-03         repair south                           keeps      a like-for-like repair
  2026-05-17         add garage (panels, 800 W)             splits     over the allowance, so on the new rate
  2026-11-01 (plan)  add wall (exporting battery, 5,000 W)  keeps      this battery is exempt

Old terms on 2026-09-15
  They end on 2038-05-01.
  The original 5,000 W may grow by 1,000 W. Added so far: 1,400 W.
  The largest addition that keeps the old rate:
    panels: none
    exporting battery: any size
    backup battery: any size

Exports
  Period to   Equipment  Rate       Wh
  2026-04-30  south      old   312,500
              porch      old    37,500
  2026-05-31  south      old   387,500
              porch      old    46,500
              garage     new    30,000
  2026-06-30  south      old   375,000
              porch      old    45,000
              garage     new    60,000
  2026-07-31  south      old   312,500
              porch      old    37,500
              garage     new    50,000
  2026-08-31  south      old   343,750
              porch      old    41,250
              garage     new    55,000

Rebilled statements
  Period to   Credit was  Credit now  Bill was  Bill now   Owed
  2026-05-31      139.20      131.70     10.00     10.00   0.00
  2026-06-30      144.00      129.00     10.00     10.00   0.00
  2026-07-31      120.00      107.50     10.00     41.80  31.80
  Total                                                   31.80
  Not reported in time: garage (2026-05-17)

Not billed yet
  Period to   Charges  Credit earned  Credit used   Bill
  2026-08-31   100.00         118.25        90.00  10.00

Banked credit on 2026-09-15: 28.25
  Earned      Expires     Amount
  2026-08-31  2027-08-31   28.25
  Rebilling takes the last statement's balance from 3.20 to 0.00.
