// Takes the periods in order, rebilling the settled ones that a late change has made wrong.
//
// It keeps two banks. One follows the past statements as they were issued, and the other follows
// the bills as they should be. A late change can cut a credit that a later bill has spent.
import json { Json }
import time { Date }
import ./bank { Bank, Credit }
import ./billing { Charges, Figures }
import ./exports { ByRate }
import ./history { Change, Decision }
import ./units { Amount, Money, WattHours }

// A settled bill, as the utility issued it.
pub data Statement {
  to: Date,  // The last day of its period.
  issued: Date,
  energy_charge: Amount,
  fixed_charge: Amount = 0,
  new_rate_wh: WattHours = 0,  // The rest of the period's exports were credited at the old rate.
  credit_earned: Amount,
  credit_expires: Date? = none,  // If it's left out, the utility's rules give it.
  credit_used: Amount,
}
  where to <= issued, "`issued` is before `to`",
    credit_used <= energy_charge, "`credit_used` is more than `energy_charge`",
    to <= (credit_expires else to), "`credit_expires` is before `to`"

pub type Status =
  | stands           // Nothing more is owed either way, though its balance may have changed.
  | repriced         // A late change moved some of its exports to the other rate.
  | credit_adjusted  // An earlier rebilling changed how much credit there was to pay it.

// What becomes of a past statement.
pub data Rebilling {
  status: Status,
  as_issued: Figures,
  late_changes: List<Change>,  // Those that it was repriced for.
  owed: Money,                 // What's now owed on top. A refund is negative.
  unexplained_credit: Money,   // What the rules would credit beyond the bill. It isn't applied.
}

pub Statement is Json
pub Rebilling is Json

pub type Problem = credits_too_many_wh(Date) | overdrawn(Date)

pub Problem is Shown {
  fn text(self) -> Text {
    match self {
      :credits_too_many_wh(to) => "the statement to {to} credits more watt-hours than were exported"
      :overdrawn(to) => "the statement to {to} uses more credit than was banked"
    }
  }
}

// Whether a statement was issued without knowing of a change that bears on it. A report on the day
// of issue is too late.
pub fn is_late(decision: Decision, statement: Statement) -> Bool {
  // A change that was reported before the statement, or made after its period, never reopens it.
  claim if decision.change.reported is some(day) and day < statement.issued { not result }
  claim if decision.change.date > statement.to { not result }

  decision.shifts_exports
    and decision.change.date <= statement.to
    and (decision.change.reported else statement.issued) >= statement.issued
}

pub type Ledger { pub readonly as_issued: Bank, pub readonly revised: Bank }

pub fn Ledger.new(opening_credits: [Credit]) -> Ledger {
  claim result.as_issued == result.revised

  var bank = Bank.new()
  for credit in opening_credits { bank.deposit(credit) }
  Ledger { as_issued: bank, revised: bank }
}

// Enters the next past statement, and returns its revised figures. `by_rules` is what its period
// comes to, given the whole history.
pub fn Ledger.rebill(
  edit self,
  statement: Statement,
  by_rules: Charges,
  decisions: [Decision],
) -> (Figures, Rebilling) {
  // The same watt-hours are credited, the charges stand, and the credit keeps its expiry date.
  claim if succeeds {
    charges = result.0.charges
    charges.exports.total() == by_rules.exports.total()
      and charges.energy_charge == statement.energy_charge
      and charges.fixed_charge == statement.fixed_charge
      and charges.credit_expires == (statement.credit_expires else by_rules.credit_expires)
  }

  // Without a late change, the statement earns what it says.
  spec is_all_reported = decisions.all(decision => not is_late(decision, statement))
  claim if succeeds and is_all_reported {
    result.0.charges.credit_earned == statement.credit_earned and result.1.status != :repriced
  }

  // If no earlier statement was changed either, nothing is owed and the bank is as it was issued.
  claim if succeeds and is_all_reported and old @as_issued == old @revised {
    result.1.owed == 0 and result.0 == result.1.as_issued and @as_issued == @revised
  }

  stated = stated_charges(statement, by_rules)
  var bank = copy @as_issued
  as_issued = billing.settle(edit bank, statement.to, stated, statement.credit_used)
  if as_issued.credit_used != statement.credit_used { fail Problem.overdrawn(statement.to) }
  @as_issued = bank

  late_changes = decisions.filter(each => is_late(each, statement)).map(each => each.change)
  is_repriced = not late_changes.is_empty() and stated.exports != by_rules.exports
  charges = if is_repriced {
    Charges { ..stated, exports: by_rules.exports, credit_earned: by_rules.credit_earned }
  } else {
    stated
  }

  // A statement that left credit unspent isn't made to spend more.
  limit = if as_issued.balance > 0 { statement.credit_used } else { statement.energy_charge }
  revised = billing.settle(edit @revised, statement.to, charges, limit)
  owed = revised.amount_due - as_issued.amount_due
  rebilling = Rebilling {
    status: if is_repriced { :repriced } else if owed != 0 { :credit_adjusted } else { :stands },
    as_issued,
    late_changes: if is_repriced { late_changes } else { [] },
    owed,
    unexplained_credit: by_rules.credit_earned - charges.credit_earned,
  }

  (revised, rebilling)
}

fn stated_charges(statement: Statement, by_rules: Charges) -> Charges {
  old_rate_wh = WattHours.of(by_rules.exports.total() - statement.new_rate_wh)
    else fail Problem.credits_too_many_wh(statement.to)
  Charges {
    exports: ByRate { old_rate_wh, new_rate_wh: statement.new_rate_wh },
    energy_charge: statement.energy_charge,
    fixed_charge: statement.fixed_charge,
    credit_earned: statement.credit_earned,
    credit_expires: statement.credit_expires else by_rules.credit_expires,
  }
}
