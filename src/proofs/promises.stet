// What stays true from one change, or one bill, to the next.

part of promises

spec fn kept_in(state: State) -> Int { state.pieces.sum(piece => piece.kept) }

spec fn is_sound(state: State) -> Bool {
  growth = kept_in(state) - state.original_watts
  state.pieces.all(piece => 0 <= piece.running <= piece.peak and piece.kept >= 0)
    and growth <= state.added_watts
    and state.expansion.allowance.allows(state.original_watts, growth)
}

spec fn has_same_start(state: State, start: State) -> Bool {
  state.expansion == start.expansion and state.original_watts == start.original_watts
}

proof fn starts_sound(records: Records) {
  spec start = records.story(none).start
  claim is_sound(start) and kept_in(start) == start.original_watts
}

proof fn one_stays_sound(state: State, date: Date, work: Work) {
  require is_sound(state)

  spec next = state.after(date, work)
  spec is_kept = state.can_do(work)
    and state.verdict_on(date, work) == :keeps
    and state.expansion.counts(state.worked_on(work).kind)
  claim kept_in(next) == kept_in(state) + if is_kept { state.growth_from(work) } else { 0 }
  claim is_sound(next) and has_same_start(next, state)
}

proof fn all_stay_sound(start: State, changes: [Change]) {
  require is_sound(start)

  claim is_sound(start.after_all(changes)) and has_same_start(start.after_all(changes), start)

  if changes.last() is some(last) {
    earlier = changes[..changes.size - 1]
    all_stay_sound(start, earlier)
  }
}

proof fn stays_sound(start: State, changes: [Change], day: Int) {
  require is_sound(start)

  claim is_sound(start.on(day, changes)) and has_same_start(start.on(day, changes), start)

  if changes.last() is some(last) {
    earlier = changes[..changes.size - 1]
    stays_sound(start, earlier, day)
  }
}

proof fn earns_no_more_than_kept(story: Story, day: Int, count: Int) {
  require is_sound(story.on(day)) and 0 <= count <= story.on(day).pieces.size

  claim range_list(0, count).sum(at => story.watts_at(:counted, :old_rate, at, day))
    <= story.on(day).pieces[..count].sum(piece => piece.kept)

  if count > 0 { earns_no_more_than_kept(story, day, count - 1) }
}

proof fn stays_over(story: Story, today: Int, day: Int) {
  require rulebook.are_by_date(story.changes) and day <= today
  decreases story.changes.size

  claim if time.epoch_day(story.on(today).end) <= day { time.epoch_day(story.on(day).end) <= day }

  // This is `history.ends_once` for one day, which is much quicker to prove afresh than to cite.
  if story.changes.last() is some(last) {
    earlier = story.changes[..story.changes.size - 1]
    stays_over(Story { ..story, changes: earlier }, today, day)
    if time.epoch_day(last.date) <= day {
      history.all_by(story.start, earlier, day)
      history.all_by(story.start, earlier, today)
    }
  }
}

proof fn all_on_the_new_rate(
  story: Story,
  today: Date,
  source: Source,
  names: [Text],
  meter: MeterTotal,
) {
  require rulebook.are_by_date(story.changes)
  require story.on(time.epoch_day(today)).end <= meter.from and meter.to <= today

  claim story.stakes_of(source, names, meter).all(stake => stake.rate == :new_rate)

  if names.size > 0 {
    all_on_the_new_rate(story, today, source, names[..names.size - 1], meter)
    history.ends_once(story.start, story.changes, time.epoch_day(today))
    prove every day: Int {
      if time.epoch_day(meter.from) <= day <= time.epoch_day(today) {
        story.watts_at(source, :old_rate, names.size - 1, day) == 0
      }
    }

    time.epoch_day_round_trip(meter.from)
  }
}

proof fn decisions_fit(story: Story, decisions: [Decision], count: Int) {
  require is_sound(story.start) and story.is_decided_as(decisions) and 0 <= count <= decisions.size

  spec state = story.start.after_all(story.changes[..count])
  claim is_sound(state) and has_same_start(state, story.start)
  claim kept_in(state) == kept_in(story.start) + kept_watts(story, decisions[..count])

  if count > 0 {
    decisions_fit(story, decisions, count - 1)
    last = story.changes[count - 1]
    one_stays_sound(story.start.after_all(story.changes[..count - 1]), last.date, last.work)
  }
}

proof fn ends_by_a_decision(story: Story, decisions: [Decision], count: Int, day: Int) {
  require story.is_decided_as(decisions)
    and rulebook.are_by_date(story.changes)
    and 0 <= count <= decisions.size

  spec end = story.start.on(day, story.changes[..count]).end
  claim end == story.start.end
    or (end < story.start.end
      and decisions.any(each => each.verdict == :ends and each.change.date == end))

  if count > 0 {
    ends_by_a_decision(story, decisions, count - 1, day)
    if time.epoch_day(story.changes[count - 1].date) <= day {
      history.all_by(story.start, story.changes[..count - 1], day)
    }
  }
}

proof fn swap_is_idle(start: State, earlier: [Change], swap: Change, later: [Change], day: Int) {
  require is_sound(start) and is_even_swap(swap.work)

  claim start.on(day, earlier + [swap] + later) == start.on(day, earlier + later)

  if later.size > 0 {
    swap_is_idle(start, earlier, swap, later[..later.size - 1], day)
  } else {
    stays_sound(start, earlier, day)
  }
}

proof fn up_to_today(start: State, changes: [Change], today: Date) {
  require rulebook.are_by_date(changes)

  spec at = rulebook.place_for(today, changes)
  claim start.on(time.epoch_day(today), changes) == start.after_all(changes[..at])

  if at < changes.size { up_to_today(start, changes[..changes.size - 1], today) }
}

proof fn one_bill_earlier(records: Records, bills: [Bill]) {
  require bills.size > 0

  claim passbook_of(records.opening_credits, bills).earlier()
    == passbook_of(records.opening_credits, bills[..bills.size - 1])
}

proof fn balances(records: Records, bills: [Bill]) {
  require passbook_of(records.opening_credits, bills).adds_up()

  claim bank.cents_in(records.opening_credits)
      + bills.sum(bill => bill.figures.charges.credit_earned.units)
    == bills.sum(bill => bill.figures.credit_used.units + bill.figures.credit_lapsed.units)
      + passbook_of(records.opening_credits, bills).balance()

  if bills.size > 0 { balances(records, bills[..bills.size - 1]) }
}

proof fn expiring_is_the_drop(credits: [Credit], day: Date) {
  spec n = time.epoch_day(day)
  claim cents_expiring(credits, day)
    == bank.cents_good_on(credits, n) - bank.cents_good_on(credits, n + 1)

  if credits.last() is some(last) { expiring_is_the_drop(credits[..credits.size - 1], day) }
}

proof fn drops_by_no_more(records: Records, bills: [Bill], day: Date) {
  spec book = passbook_of(records.opening_credits, bills)
  spec n = time.epoch_day(day)
  claim 0 <= book.good_on(n) - book.good_on(n + 1) <= banked_to_expire(records, bills, day)

  if bills.last() is some(last) {
    one_bill_earlier(records, bills)
    drops_by_no_more(records, bills[..bills.size - 1], day)
  }
}

proof fn in_the_same_proportion(
  exported: Int,
  shares: [Share],
  stakes: [ExactStake],
  other_shares: [Share],
  other_stakes: [ExactStake],
) {
  spec whole = exports.total_watt_days(stakes)
  spec part = exports.new_rate_watt_days(stakes)
  spec other_whole = exports.total_watt_days(other_stakes)
  spec other_part = exports.new_rate_watt_days(other_stakes)

  require exports.are_fair(shares, exported, stakes) and stakes.size > 0
  require exports.are_fair(other_shares, exported, other_stakes)
  require part * other_whole == other_part * whole

  claim new_rate_wh_in(shares) == new_rate_wh_in(other_shares)

  if other_stakes.size > 0 {
    spec wh = new_rate_wh_in(shares)
    spec other_wh = new_rate_wh_in(other_shares)
    rounds_no_higher(exported, wh, part, whole, other_wh, other_part, other_whole)
    rounds_no_higher(exported, other_wh, other_part, other_whole, wh, part, whole)
  }
}

proof fn rounds_no_higher(
  total: Int,
  rounded: Int,
  part: Int,
  whole: Int,
  other_rounded: Int,
  other_part: Int,
  other_whole: Int,
) {
  require whole > 0 and other_whole > 0 and part * other_whole == other_part * whole
  require 2 * (rounded * whole - total * part) < whole
  require -other_whole <= 2 * (other_rounded * other_whole - total * other_part)

  claim rounded <= other_rounded
}

proof fn only_those_made(start: State, changes: [Change], today: Date) {
  claim start.on(time.epoch_day(today), changes)
    == start.after_all(changes.filter(each => each.date <= today))

  if changes.size > 0 { only_those_made(start, changes[..changes.size - 1], today) }
}

proof fn fits_without_harm(state: State, plan: Change, fitted: Change) {
  require state.fits(plan, fitted)

  claim state.verdict_on(fitted.date, fitted.work) is :keeps | :already_ended
  claim fitted == plan
    or state.harms_with(fitted.date, fitted.work, rulebook.installed_by(fitted.work) + 1)

  spec watts = rulebook.installed_by(fitted.work)
  prove not state.harms_with(plan.date, plan.work, watts)
  prove fitted == plan or state.harms_with(plan.date, plan.work, watts + 1)
}

proof fn trimming_does_no_harm(today: State, plans: [Change], trimmed: [Change]) {
  require today.trims(plans, trimmed)
  decreases plans.size

  claim are_harmless(today, trimmed, plans) and today.after_all(trimmed).end == today.end

  if plans.last() is some(plan) {
    earlier = plans[..plans.size - 1]
    if today.trims(earlier, trimmed) {
      trimming_does_no_harm(today, earlier, trimmed)
    } else {
      before = trimmed[..trimmed.size - 1]
      trimming_does_no_harm(today, earlier, before)
      fits_without_harm(today.after_all(before), plan, trimmed[trimmed.size - 1])
    }
  }
}

proof fn charged_alike(story: Story, rules: Rules, bill: Bill, other: Bill) {
  require outlooks.is_by_the_rules(bill, story, rules)
  require outlooks.is_by_the_rules(other, story, rules) and bill.meter == other.meter

  claim bill.figures.charges == other.figures.charges

  spec stakes = story.stakes(bill.meter)
  if stakes.size > 0 {
    in_the_same_proportion(bill.meter.exported_wh, bill.shares, stakes, other.shares, stakes)
  }
}

proof fn billed_alike(story: Story, rules: Rules, banked: [Credit], bills: [Bill], others: [Bill]) {
  require bills.size == others.size
    and every i in 0..bills.size { bills[i].meter == others[i].meter }
  require bills.all(bill => outlooks.is_by_the_rules(bill, story, rules))
  require others.all(bill => outlooks.is_by_the_rules(bill, story, rules))
  require passbook_of(banked, bills).adds_up()
  require passbook_of(banked, others).adds_up()

  claim every i in 0..bills.size { bills[i].figures == others[i].figures }

  if bills.size > 0 {
    last = bills.size - 1
    prove passbook_of(banked, bills).earlier() == passbook_of(banked, bills[..last])
    prove passbook_of(banked, others).earlier() == passbook_of(banked, others[..last])
    billed_alike(story, rules, banked, bills[..last], others[..last])
    prove passbook_of(banked, bills[..last]) == passbook_of(banked, others[..last])
    charged_alike(story, rules, bills[last], others[last])
  }
}

proof fn months_are_in_order(forecast: Forecast, meters: [MeterTotal], today: Date, story: Story) {
  require forecast.estimates(meters, today, story)

  claim outlooks.begin_in_order(meters)
}

proof fn comes_true(
  records: Records,
  asked: Forecast,
  future: Future,
  real: Records,
  bills: [Bill],
) {
  spec meters = future.bills.map(bill => bill.meter)

  require outlooks.is_foreseen(future, asked, records, real.opening_credits)
  require real.rules == records.rules and real.system == records.system
  require real.changes == outlooks.made_in(records) + future.plans and real.statements.is_empty()
  require is_permutation(bills.map(bill => bill.meter), meters)
  require periods.are_consecutive(bills.map(bill => bill.meter))
  require bills.all(bill => accounts.is_apportioned(bill, real.story(none)))
  require bills.all(bill => accounts.is_charged(bill, real))
  require passbook_of(real.opening_credits, bills).adds_up()

  claim bills.size == future.bills.size and every i, bill in bills {
    bill.meter == future.bills[i].meter and bill.figures == future.bills[i].figures
  }

  spec story = outlooks.story_with(records, future.plans)
  story_is_by_date(real)
  outlooks.stay_in_order(real.changes)
  months_are_in_order(asked, meters, records.today, story)
  outlooks.lined_up_alike(bills.map(bill => bill.meter), meters)
  prove every bill in bills { outlooks.is_by_the_rules(bill, story, real.rules) } by {
    prove periods.statement_for(bill.meter, real.statements) is none
  }

  billed_alike(story, real.rules, real.opening_credits, bills, future.bills)
}
