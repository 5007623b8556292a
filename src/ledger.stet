// Rebills one past statement at a time, if a late change has made it wrong. accounts.stet gives it
// the statements in order.
//
// It keeps two banks. One follows the past statements as they were issued, and the other follows
// the bills as they should be. A late change can cut a credit that a later bill has spent.
import json { Json }
import time { Date }
import ./bank { Bank, Credit }
import ./billing { Charges, Figures }
import ./exports { ByRate }
import ./history { Change, Decision }
import ./passbook { Passbook }
import ./rulebook
import ./units { Amount, Money, WattHours }

// A settled bill, as the utility issued it.
pub data Statement {
  to: Date,  // The last day of its period.
  issued: Date,
  energy_charge: Amount,
  fixed_charge: Amount = 0,
  new_rate_wh: WattHours = 0,  // The rest of the period's exports were credited at the old rate.
  credit_earned: Amount,
  credit_expires: Date? = none,  // If it's left out, the utility's rules give it.
  credit_used: Amount,
}
  where to <= issued, "`issued` is before `to`",
    credit_used <= energy_charge, "`credit_used` is more than `energy_charge`",
    to <= (credit_expires else to), "`credit_expires` is before `to`"

pub type Status =
  | stands           // Nothing more is owed either way, though its balance may have changed.
  | repriced         // Late reporting moved exports, and it had the wrong number at each rate.
  | credit_adjusted  // An earlier rebilling changed how much credit there was to pay it.

// What becomes of a past statement.
pub data Rebilling {
  status: Status,
  as_issued: Figures,
  late_changes: List<Change>,  // Those that it was repriced for.
  owed: Money,                 // What's now owed on top. A refund is negative.
  unexplained_credit: Money,   // What the rules would credit beyond the bill. It isn't applied.
}

pub Statement is Json
pub Rebilling is Json

pub type Problem = credits_too_many_wh(Date) | overdrawn(Date)

pub Problem is Shown {
  fn text(self) -> Text {
    match self {
      :credits_too_many_wh(to) => "the statement to {to} credits more watt-hours than were exported"
      :overdrawn(to) => "the statement to {to} uses more credit than was banked"
    }
  }
}

// Whether a statement was issued without knowing of a change that was made by its period's end.
pub spec fn Statement.missed(self, change: Change) -> Bool {
  change.date <= @to and not rulebook.is_known(change, :reported_before(@issued))
}

// Whether these figures have the statement's charges and expiry date.
pub spec fn Statement.charges_stand_in(self, figures: Figures) -> Bool {
  charges = figures.charges
  charges.energy_charge == @energy_charge
    and charges.fixed_charge == @fixed_charge
    and charges.credit_expires == (@credit_expires else charges.credit_expires)
}

pub spec fn Statement.credit_stands_in(self, figures: Figures) -> Bool {
  figures.charges.credit_earned == @credit_earned
    and figures.charges.exports.new_rate_wh == @new_rate_wh
}

// Whether a rebilling starts from the statement as it was issued, and asks for the difference.
// Credit that the statement chose to leave banked isn't spent.
pub spec fn Rebilling.leads_to(self, revised: Figures, statement: Statement) -> Bool {
  limit = if @as_issued.balance > 0 { statement.credit_used } else { statement.energy_charge }
  statement.charges_stand_in(@as_issued)
    and statement.credit_stands_in(@as_issued)
    and @as_issued.credit_used == statement.credit_used
    and @as_issued.spends_up_to(statement.credit_used)
    and statement.charges_stand_in(revised)
    and revised.charges.credit_expires == @as_issued.charges.credit_expires
    and revised.spends_up_to(limit)
    and @owed == revised.amount_due - @as_issued.amount_due
    and (@status == :repriced
      or (statement.credit_stands_in(revised) and (@status == :stands) == (@owed == 0)))
}

pub fn is_late(decision: Decision, statement: Statement) -> Bool {
  // A change that was reported before the statement, or made after its period, never reopens it.
  claim result == statement.missed(decision.change)

  decision.change.date <= statement.to and not decision.change.is_reported_before(statement.issued)
}

pub type Ledger { pub readonly as_issued: Bank, pub readonly revised: Bank }

pub fn Ledger.new(opening_credits: [Credit]) -> Ledger {
  claim result.as_issued == result.revised
  claim Passbook { opening: opening_credits, entries: [] }.leaves(result.revised.credits)

  bank = Bank.new(opening_credits)
  Ledger { as_issued: bank, revised: bank }
}

// Enters the next past statement, and returns its revised figures. `by_rules` is what its period
// comes to, given the whole history. `as_reported` apportions its exports by just the changes that
// the utility knew of, or gives none if nothing that it knew of was running. `causes` gives the
// late changes to name if it's repriced. Each goes through the history again, so it's only called
// where the answer matters.
pub fn Ledger.rebill(
  edit self,
  statement: Statement,
  by_rules: Charges,
  decisions: [Decision],
  as_reported: pure fn() -> ByRate?,
  causes: pure fn() -> List<Change>,
) -> (Figures, Rebilling) {
  // The same watt-hours are credited, the charges stand, and the credit keeps its expiry date.
  claim if succeeds {
    charges = result.0.charges
    charges.exports.total() == by_rules.exports.total()
      and charges.energy_charge == statement.energy_charge
      and charges.fixed_charge == statement.fixed_charge
      and charges.credit_expires == (statement.credit_expires else by_rules.credit_expires)
  }

  // A statement is repriced just when late reporting moved exports between the rates, and it has
  // the wrong new-rate watt-hours. Then it earns what the rules give, and otherwise what it says.
  spec is_moved = decisions.any(decision => is_late(decision, statement))
    and as_reported()?.new_rate_wh != by_rules.exports.new_rate_wh
  spec is_reopened = statement.new_rate_wh != by_rules.exports.new_rate_wh and is_moved
  claim if succeeds { (result.1.status == :repriced) == is_reopened }
  claim if succeeds {
    result.0.charges.credit_earned
      == if is_reopened { by_rules.credit_earned } else { statement.credit_earned }
  }

  claim if succeeds { result.1.leads_to(result.0, statement) }
  claim if succeeds and is_reopened { result.0.charges.exports == by_rules.exports }
  claim if succeeds {
    result.1.unexplained_credit == by_rules.credit_earned - result.0.charges.credit_earned
  }

  // If neither it nor an earlier statement was repriced, nothing is owed and the bank is as it was
  // issued, whatever is wrong with the statement.
  claim if succeeds and not is_reopened and old @as_issued == old @revised {
    result.1.owed == 0 and result.0 == result.1.as_issued and @as_issued == @revised
  }

  claim if succeeds {
    billing.is_settled(old @as_issued.credits, @as_issued.credits, statement.to, result.1.as_issued)
      and billing.is_settled(old @revised.credits, @revised.credits, statement.to, result.0)
  }

  stated = stated_charges(statement, by_rules)
  var bank = copy @as_issued
  as_issued = billing.settle(edit bank, statement.to, stated, statement.credit_used)
  if as_issued.credit_used != statement.credit_used { fail Problem.overdrawn(statement.to) }
  @as_issued = bank

  is_repriced = stated.exports != by_rules.exports
    and decisions.any(each => is_late(each, statement))
    and as_reported()?.new_rate_wh != by_rules.exports.new_rate_wh
  charges = if is_repriced {
    Charges { ..stated, exports: by_rules.exports, credit_earned: by_rules.credit_earned }
  } else {
    stated
  }

  // A statement that left credit unspent isn't made to spend more.
  limit = if as_issued.balance > 0 { statement.credit_used } else { statement.energy_charge }
  revised = billing.settle(edit @revised, statement.to, charges, limit)
  owed = revised.amount_due - as_issued.amount_due
  rebilling = Rebilling {
    status: if is_repriced { :repriced } else if owed != 0 { :credit_adjusted } else { :stands },
    as_issued,
    late_changes: if is_repriced { causes() } else { [] },
    owed,
    unexplained_credit: by_rules.credit_earned - charges.credit_earned,
  }

  (revised, rebilling)
}

fn stated_charges(statement: Statement, by_rules: Charges) -> Charges {
  old_rate_wh = WattHours.of(by_rules.exports.total() - statement.new_rate_wh)
    else fail Problem.credits_too_many_wh(statement.to)
  Charges {
    exports: ByRate { old_rate_wh, new_rate_wh: statement.new_rate_wh },
    energy_charge: statement.energy_charge,
    fixed_charge: statement.fixed_charge,
    credit_earned: statement.credit_earned,
    credit_expires: statement.credit_expires else by_rules.credit_expires,
  }
}
