// Most of the rules that NOTES.md says must always hold, as the homeowner would put them. Each is
// proved of `solar.assess`, for all the records that it accepts. Rules 8 and 13, and the part of
// rule 1 that credits each watt-hour once, are claims on `assess` itself, in solar.stet.

part proofs/promises

import time { Date }
import ./accounts
import ./bank { Credit }
import ./billing { MeterTotal }
import ./estimate { Forecast }
import ./exports { ExactStake, Share, Source }
import ./history { Change, Decision }
import ./ledger { Statement }
import ./outlooks { Future, Outlook }
import ./passbook { passbook_of }
import ./periods
import ./records { Records, Rules, new_rate_wh_in, story_is_by_date }
import ./report { Bill, Report }
import ./roof { Equipment, Work }
import ./rulebook { State, Story }
import ./solar

// Rule 1. From the day that the old terms end, no watts earn the old rate, whether they're counted
// or not.
pub proof fn no_old_rate_after_the_terms(records: Records, source: Source, at: Int, day: Date) {
  spec story = records.story(none)
  claim if solar.assess(records) returns report and report.old_terms.end <= day <= records.today {
    story.watts_at(source, :old_rate, at, time.epoch_day(day)) == 0
  }

  if day <= records.today {
    stays_over(story, time.epoch_day(records.today), time.epoch_day(day))
  }
}

// Rule 1 again. A period that begins once the old terms are over has no share at the old rate.
pub proof fn later_periods_earn_the_new_rate(records: Records, bill: Bill) {
  claim if solar.assess(records) returns report
      and report.bills.has(bill)
      and report.old_terms.end <= bill.meter.from {
    bill.shares.all(share => share.rate == :new_rate)
  }

  spec story = records.story(none)
  story_is_by_date(records)
  if solar.assess(records) returns report
      and report.bills.has(bill)
      and report.old_terms.end <= bill.meter.from {
    prove accounts.is_charged(bill, records) and accounts.is_apportioned(bill, story)
    names = story.start.after_all(story.changes).pieces.map(each => each.name)
    all_on_the_new_rate(story, records.today, :counted, names, bill.meter)
    all_on_the_new_rate(story, records.today, :batteries, names, bill.meter)
  }
}

// Rule 2. The additions that keep the old rate fit the allowance together, and on no day do more
// counted watts earn the old rate than the original system plus the allowance.
pub proof fn additions_count_together(records: Records, day: Int) {
  spec story = records.story(none)
  spec allowance = records.rules.expansion.allowance
  spec original = story.start.original_watts
  claim if solar.assess(records) returns report {
    allowance.allows(original, kept_watts(story, report.decisions))
  }

  spec places = range_list(0, story.on(day).pieces.size)
  claim allowance.allows(
    original,
    places.sum(at => story.watts_at(:counted, :old_rate, at, day)) - original,
  )

  starts_sound(records)
  stays_sound(story.start, story.changes, day)
  earns_no_more_than_kept(story, day, story.on(day).pieces.size)
  if solar.assess(records) returns report {
    decisions_fit(story, report.decisions, report.decisions.size)
  }
}

// The counted watts that are added by the changes shown as keeping the terms, forgiven or not.
spec fn kept_watts(story: Story, decisions: [Decision]) -> Int {
  last = decisions.last() else return 0
  earlier = decisions[..decisions.size - 1]
  kind =
    story.start.after_all(story.changes.first_items(earlier.size)).worked_on(last.change.work).kind
  is_kept = last.verdict == :keeps and story.start.expansion.counts(kind)
  kept_watts(story, earlier) + if is_kept { last.added_watts } else { 0 }
}

// Rule 3. The old terms run their full term, unless a change is shown as ending them, and a repair
// that puts in no more than it takes out never is.
pub proof fn only_growth_ends_the_terms(records: Records) {
  claim if solar.assess(records) returns report {
    end = report.old_terms.end
    end == records.full_term()
      or (end < records.full_term()
        and report.decisions.any(each => each.verdict == :ends and each.change.date == end))
  }

  claim if solar.assess(records) returns report {
    every decision in report.decisions {
      if decision.change.work is :repair(repair)
          and repair.installed_watts <= repair.removed_watts {
        decision.added_watts == 0 and decision.verdict is :keeps | :already_ended
      }
    }
  }

  spec story = records.story(none)
  starts_sound(records)
  if solar.assess(records) returns report {
    ends_by_a_decision(
      story,
      report.decisions,
      report.decisions.size,
      time.epoch_day(records.today),
    )
    prove every i in 0..report.decisions.size {
      is_sound(story.start.after_all(story.changes[..i]))
    } by {
      all_stay_sound(story.start, story.changes[..i])
    }
  }
}

// Whether `later` is `records` with one more change, and the same system, terms and day.
spec fn has_one_more(later: Records, records: Records, change: Change) -> Bool {
  later.changes == records.changes + [change]
    and later.system == records.system
    and later.rules == records.rules
    and later.today == records.today
}

spec fn is_even_swap(work: Work) -> Bool {
  work is :repair(repair) and repair.removed_watts == repair.installed_watts
}

// Rule 3 again. Swapping like for like, on any day, leaves the old terms and the allowance as they
// were.
pub proof fn an_even_swap_changes_nothing(records: Records, swap: Change, later: Records) {
  require has_one_more(later, records, swap) and is_even_swap(swap.work)

  claim if solar.assess(records) returns before and solar.assess(later) returns after {
    after.old_terms == before.old_terms
  }

  starts_sound(records)
  story_is_by_date(records)
  story_is_by_date(later)
  spec sorted = rulebook.by_date(records.changes)
  spec at = rulebook.place_for(swap.date, sorted)
  swap_is_idle(
    records.story(none).start,
    sorted[..at],
    swap,
    sorted[at..],
    time.epoch_day(records.today),
  )
}

// Rule 4. An addition that's made today keeps the old rate just if it's within today's quote.
pub proof fn the_quote_is_honored(
  records: Records,
  equipment: Equipment,
  addition: Change,
  later: Records,
) {
  require has_one_more(later, records, addition)
  require addition.date == records.today and addition.work == :add(equipment)

  claim if solar.assess(records) returns before and solar.assess(later) returns after {
    quote = before.largest_addition.of_kind(equipment.kind)
    after.decisions.any(
      each => each.change == addition and (each.verdict == :keeps) == quote.admits(equipment.watts)
    )
  }

  story_is_by_date(records)
  story_is_by_date(later)
  spec start = records.story(none).start
  spec sorted = rulebook.by_date(records.changes)
  spec at = rulebook.place_for(records.today, sorted)
  up_to_today(start, sorted, records.today)
  prove later.story(none).changes[..at] == sorted[..at]
    and later.story(none).changes[at] == addition
  if solar.assess(later) returns after {
    prove after.decisions[at].change == addition
      and start.after_all(sorted[..at]).decides(after.decisions[at])
  }
}

// Rule 5. Each cent of credit is spent, lapsed or still there.
pub proof fn every_cent_is_accounted_for(records: Records) {
  claim if solar.assess(records) returns report {
    bank.cents_in(records.opening_credits)
        + report.bills.sum(bill => bill.figures.charges.credit_earned.units)
      == report.bills.sum(bill => bill.figures.credit_used.units + bill.figures.credit_lapsed.units)
        + report.credits.lapsed_since_last_period.units
        + bank.cents_in(report.credits.today)
  }

  if solar.assess(records) returns report { balances(records, report.bills) }
}

// Rule 5 again. No more credit expires on a day than was banked to expire then, and none that has
// expired is shown as banked today.
pub proof fn credits_keep_their_expiry_dates(records: Records, day: Date) {
  claim if solar.assess(records) returns report {
    cents_expiring(report.credits.today, day)
      <= if day < records.today { 0 } else { banked_to_expire(records, report.bills, day) }
  }

  time.epoch_day_round_trip(day)
  if solar.assess(records) returns report {
    expiring_is_the_drop(report.credits.today, day)
    drops_by_no_more(records, report.bills, day)
  }
}

spec fn cents_expiring(credits: [Credit], day: Date) -> Int {
  credits.sum(credit => if credit.expires == day { credit.amount.units } else { 0 })
}

spec fn banked_to_expire(records: Records, bills: [Bill], day: Date) -> Int {
  cents_expiring(records.opening_credits, day) + bills.sum(bill => {
    charges = bill.figures.charges
    if charges.credit_expires == day { charges.credit_earned.units } else { 0 }
  })
}

// Rule 6. If each change was reported before every statement that it could bear on, then they all
// stand as issued and nothing is owed, whatever is wrong with them.
pub proof fn timely_reports_reopen_nothing(records: Records) {
  require every statement in records.statements {
    every change in records.changes {
      change.date > statement.to or (change.reported is some(day) and day < statement.issued)
    }
  }

  claim if solar.assess(records) returns report {
    report.owed == 0 and every bill in report.bills {
      if bill.rebilling is some(rebilling) {
        rebilling.status == :stands and bill.figures == rebilling.as_issued
      }
    }
  }

  if solar.assess(records) returns report {
    prove report.bills.all(bill => not bill.is_repriced())
    prove report.bills.all(bill => bill.cents_owed() == 0)
  }
}

// Rule 6 again. A statement isn't repriced if the same proportion of its watt-days earns the new
// rate with the late changes and without them, however those are divided among the equipment.
pub proof fn harmless_changes_reprice_nothing(records: Records, bill: Bill, statement: Statement) {
  spec known = records.story(:reported_before(statement.issued)).stakes(bill.meter)
  spec actual = records.story(none).stakes(bill.meter)

  require periods.statement_for(bill.meter, records.statements) == statement
  require known.size > 0
  require exports.new_rate_watt_days(known) * exports.total_watt_days(actual)
    == exports.new_rate_watt_days(actual) * exports.total_watt_days(known)

  claim if solar.assess(records) returns report and report.bills.has(bill) {
    not bill.is_repriced()
  }

  if solar.assess(records) returns report and report.bills.has(bill) {
    prove accounts.is_charged(bill, records) and accounts.is_apportioned(bill, records.story(none))
    prove every shares: List<Share> {
      if exports.are_fair(shares, bill.meter.exported_wh, known) {
        new_rate_wh_in(shares) == new_rate_wh_in(bill.shares)
      }
    } by {
      in_the_same_proportion(bill.meter.exported_wh, shares, known, bill.shares, actual)
    }
  }
}

// Whether a statement's credit is right for its watt-hours, and those are right too unless late
// reporting moved them.
spec fn has_no_slip(statement: Statement, bill: Bill, records: Records) -> Bool {
  by_rules = new_rate_wh_in(bill.shares)
  statement.credit_earned.units == records.rules.credit_for(bill.meter, statement.new_rate_wh)
    and (statement.new_rate_wh == by_rules or records.has_moved(bill, statement))
}

// Rule 7. Where the utility made no slip, a bill ends up with just the credit that the rules give
// from all the changes, however late they were reported. What she paid on the statement and what
// she now owes come to that bill, with nothing added.
pub proof fn lateness_costs_nothing_extra(records: Records, bill: Bill, statement: Statement) {
  require periods.statement_for(bill.meter, records.statements) == statement

  spec paid =
    statement.fixed_charge.units + statement.energy_charge.units - statement.credit_used.units
  claim if solar.assess(records) returns report and report.bills.has(bill) {
    paid + bill.cents_owed() == bill.figures.amount_due.units
      and if has_no_slip(statement, bill, records) {
        records.rules.credits(bill.meter, bill.shares, bill.figures.charges)
      }
  }

  if solar.assess(records) returns report and report.bills.has(bill) {
    prove accounts.is_charged(bill, records)
  }
}

// Rule 9. No trimmed plan splits or ends the old terms, which end when today's do. One that isn't
// just as it was planned would do so with one more watt.
pub proof fn trimmed_plans_keep_the_terms(records: Records) {
  spec today = records.story(none).on(time.epoch_day(records.today))
  claim if solar.assess(records) returns report and report.forecast is some(forecast) {
    forecast.trimmed.old_terms_end == report.old_terms.end
      and are_harmless(today, forecast.trimmed.plans, outlooks.plans_in(records))
  }

  story_is_by_date(records)
  spec start = records.story(none).start
  only_those_made(start, rulebook.by_date(records.changes), records.today)
  if solar.assess(records) returns report and report.forecast is some(forecast) {
    trimming_does_no_harm(today, outlooks.plans_in(records), forecast.trimmed.plans)
    history.in_two_parts(start, outlooks.made_in(records), forecast.trimmed.plans)
  }
}

spec fn are_harmless(today: State, trimmed: [Change], plans: [Change]) -> Bool {
  every i in 0..trimmed.size {
    Change { date, work, .. } = trimmed[i]
    before = today.after_all(trimmed[..i])
    before.verdict_on(date, work) is :keeps | :already_ended
      and (plans.has(trimmed[i]) or before.harms_with(date, work, rulebook.installed_by(work) + 1))
  }
}

// Rule 10. Give the library the same changes, meter totals and banked credit as real ones, and each
// bill has the figures that were forecast.
pub proof fn forecast_bills_come_true(records: Records, outlook: Outlook, real: Records) {
  spec meters = outlook.bills.map(bill => bill.meter)

  require real.rules == records.rules and real.system == records.system
  require real.changes == outlooks.made_in(records) + outlook.plans
  require real.meter_totals == meters and real.statements.is_empty()

  claim if solar.assess(records) returns report
      and report.forecast is some(forecast)
      and [forecast.as_is, forecast.planned, forecast.trimmed].has(outlook)
      and real.opening_credits == report.credits.today
      and solar.assess(real) returns later {
    later.bills.size == outlook.bills.size and every i, bill in later.bills {
      bill.meter == outlook.bills[i].meter and bill.figures == outlook.bills[i].figures
    }
  }

  if solar.assess(records) returns report
      and report.forecast is some(forecast)
      and [forecast.as_is, forecast.planned, forecast.trimmed].has(outlook)
      and real.opening_credits == report.credits.today
      and solar.assess(real) returns later {
    asked = records.forecast else return
    comes_true(records, asked, outlook.future(), real, later.bills)
  }
}

// Rule 11. Asking for a forecast changes no other figure in the report.
pub proof fn a_forecast_changes_nothing_else(records: Records) {
  spec unasked = Records { ..records, forecast: none }
  claim if solar.assess(records) returns report and solar.assess(unasked) returns without {
    without == Report { ..report, forecast: none }
  }
}

spec fn is_close_match(decision: Decision, rules: Rules) -> Bool {
  decision.change.work is :repair(_)
    and 1 <= decision.added_watts <= rules.expansion.repair_tolerance_watts
}

// Rule 12. A close match is never shown as ending the old terms, so by rule 3 it never ends them.
// It's forgiven just where it would have, and every other change has the verdict that it would with
// no tolerance.
pub proof fn a_close_match_never_ends_the_terms(records: Records, at: Int) {
  spec story = records.story(none)
  claim if solar.assess(records) returns report and report.decisions.get(at) is some(decision) {
    not (is_close_match(decision, records.rules) and decision.verdict == :ends)
  }

  claim if solar.assess(records) returns report and report.decisions.get(at) is some(decision) {
    Change { date, work, .. } = decision.change
    strictly = story.start.after_all(story.changes[..at]).strict_verdict_on(date, work)
    is_forgiven = is_close_match(decision, records.rules) and strictly == :ends
    decision.reason.is_forgiven() == is_forgiven and (is_forgiven or decision.verdict == strictly)
  }

  starts_sound(records)
  if 0 <= at < story.changes.size { all_stay_sound(story.start, story.changes[..at]) }
}
