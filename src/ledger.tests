import ./causes
import ./samples { add_panels, day, usual_prices }

// June exported 200 kWh, all credited at the old rate, and half of the credit was banked.
fn june() -> Statement {
  Statement {
    to: day("2025-06-30"),
    issued: day("2025-07-05"),
    energy_charge: 30,
    credit_earned: 60,
    credit_expires: day("2026-03-31"),
    credit_used: 30,
  }
}

// July exported nothing, and spent June's credit.
fn july() -> Statement {
  Statement {
    to: day("2025-07-31"),
    issued: day("2025-08-05"),
    energy_charge: 40,
    credit_earned: 0,
    credit_used: 30,
  }
}

fn by_rules(old_rate_wh: WattHours, new_rate_wh: WattHours) -> Charges {
  billing.charges_for(usual_prices(), 0, ByRate { old_rate_wh, new_rate_wh }, day("2026-06-30"))
}

// Enters a statement from a utility that knew of nothing on the new rate.
fn Ledger.enter(
  edit self,
  statement: Statement,
  charges: Charges,
  decisions: [Decision],
) -> (Figures, Rebilling) {
  @rebill(
    statement,
    charges,
    decisions,
    as_reported: () => ByRate { old_rate_wh: charges.exports.total(), new_rate_wh: 0 },
    causes: () => causes.late_changes(decisions, [], :counted, statement),
  )
}

fn shed(reported: Date?) -> Decision {
  Decision {
    change: Change { date: day("2025-06-30"), reported, work: add_panels("shed", 5000) },
    verdict: :splits,
    reason: :split_off,
    added_watts: 5000,
    down_watts: 0,
    shifts_exports: true,
  }
}

test "a change is late if it was made by the period's end, and not reported before the statement" {
  expect is_late(shed(none), june())
  expect is_late(shed(day("2025-07-05")), june())
  expect not is_late(shed(day("2025-07-04")), june())
  expect not is_late(shed(none), Statement { ..june(), to: day("2025-06-29") })
  expect is_late(Decision { ..shed(none), shifts_exports: false }, june())
}

test "a repriced credit keeps its expiry date, and a later bill that spent it is adjusted" {
  var ledger = Ledger.new([])
  (figures, rebilling) = ledger.enter(june(), by_rules(100_000, 100_000), [shed(none)])
  expect rebilling.status == :repriced and rebilling.late_changes == [shed(none).change]
  expect figures.charges.credit_earned == 35 and rebilling.owed == 0
  expect ledger.revised.credits
    == [Credit { earned: day("2025-06-30"), expires: day("2026-03-31"), amount: 5 }]
  expect ledger.as_issued.balance() == 30

  (_, next) = ledger.enter(july(), by_rules(0, 0), [shed(none)])
  expect next.status == :credit_adjusted and next.owed == 25
}

test "where the new rate pays more, rebilling gives a refund" {
  var ledger = Ledger.new([])
  _ = ledger.enter(june(), Charges { ..by_rules(0, 200_000), credit_earned: 100 }, [shed(none)])
  (figures, rebilling) = ledger.enter(july(), by_rules(0, 0), [shed(none)])
  expect rebilling.owed == -10 and figures.balance == 30
}

test "a statement that's wrong for another reason stands, and the difference is shown" {
  var ledger = Ledger.new([])
  (figures, rebilling) = ledger.enter(june(), by_rules(100_000, 100_000), [shed(day("2025-06-30"))])
  expect rebilling.status == :stands and figures == rebilling.as_issued
  expect rebilling.unexplained_credit == -25
}

test "a late change that moves no exports doesn't reopen a statement" {
  var ledger = Ledger.new([])
  rounded_up = Statement { ..june(), credit_earned: 60.01 }
  (_, rebilling) = ledger.enter(rounded_up, by_rules(200_000, 0), [shed(none)])
  expect rebilling.status == :stands and rebilling.unexplained_credit == -0.01
}

test "a statement that left credit unspent stands" {
  var ledger = Ledger.new([])
  (figures, rebilling) =
    ledger.enter(Statement { ..june(), credit_used: 10 }, by_rules(200_000, 0), [])
  expect rebilling.owed == 0 and figures.balance == 50
}

test "a statement that can't be right is refused, and changes nothing" {
  var ledger = Ledger.new([Credit { expires: day("2025-07-31"), amount: 29.99 }])
  before = copy ledger
  expect ledger.enter(july(), by_rules(0, 0), []) fails Problem.overdrawn(day("2025-07-31"))
  expect ledger.enter(
    Statement { ..june(), new_rate_wh: 11 },
    by_rules(5, 5),
    [],
  ) fails Problem.credits_too_many_wh(day("2025-06-30"))
  expect ledger == before
}
