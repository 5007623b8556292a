Changes
  Date               Work                        Old terms  Why
  2026-10-01 (plan)  add barn (panels, 3,000 W)  splits     over the allowance, so on the new rate

Old terms on 2026-09-15
  They end on 2038-05-01.
  The original 5,000 W may grow by 1,000 W. Added so far: 0 W.
  The largest addition that keeps the old rate:
    panels: 1,000 W
    exporting battery: any size
    backup battery: any size
  These quotes leave no room for the plans. The plans add 3,000 W toward the allowance.

Banked credit on 2026-09-15: 0.00

Forecast for 2026-10-01 to 2046-09-30 (these are estimates)
                      As is     Planned     Trimmed
  Billed           24375.00    18168.75    19700.00
  Cost of plans        0.00     6000.00     2000.00
  Saving               0.00      206.25     2675.00
  Credit lapsed        0.00        0.00        0.00
  Credit left          0.00        0.00        0.00
  Old terms end  2038-05-01  2038-05-01  2038-05-01
  Pays back               -  2045-08-31  2032-04-30
  Trimming cuts barn (2026-10-01) to 1,000 W installed.
