// Why the bills follow from the history.

part of accounts

proof fn counts_the_story(past: History, story: Story, today: Date, meter: MeterTotal) {
  require past.follows(story, today)

  claim if meter.to <= today {
    exports.period_stakes(past.timelines, past.terms.end, meter) == story.stakes(meter)
  }

  if meter.to <= today {
    counts_the_oldest(past, story, today, meter, :counted, past.timelines.size)
    counts_the_oldest(past, story, today, meter, :batteries, past.timelines.size)
  }
}

pub proof fn counts_the_panels(past: History, story: Story, today: Date) {
  require past.follows(story, today)

  claim every meter: MeterTotal {
    if meter.to <= today { past.panel_watt_days(meter) == story.panel_watt_days(meter) }
  } by {
    counts_the_oldest(past, story, today, meter, :panels, past.timelines.size)
  }
}

proof fn counts_the_oldest(
  past: History,
  story: Story,
  today: Date,
  meter: MeterTotal,
  source: exports.Source,
  count: Int,
) {
  require past.follows(story, today) and meter.to <= today and 0 <= count <= past.timelines.size

  spec start = time.epoch_day(meter.from)
  spec stop = time.epoch_day(meter.to) + 1
  claim exports.daily_stakes(source, past.timelines[..count], past.terms.end, start, stop)
    == story.stakes_of(source, past.timelines.map(each => each.name)[..count], meter)

  if count > 0 {
    counts_the_oldest(past, story, today, meter, source, count - 1)

    // The newest of them adds a stake on each rate.
    counts_one(past, story, today, meter, source, count - 1, :old_rate)
    counts_one(past, story, today, meter, source, count - 1, :new_rate)
  }
}

proof fn counts_one(
  past: History,
  story: Story,
  today: Date,
  meter: MeterTotal,
  source: exports.Source,
  at: Int,
  rate: exports.Rate,
) {
  require past.follows(story, today) and meter.to <= today and 0 <= at < past.timelines.size

  spec start = time.epoch_day(meter.from)
  spec stop = time.epoch_day(meter.to) + 1
  spec capacities = past.timelines[at].capacities
  claim exports.watt_days_at(source, rate, capacities, past.terms.end, start, stop)
    == range_list(start, stop).sum(day => story.watts_at(source, rate, at, day))

  time.epoch_day_round_trip(meter.from)
}

// Whether a period and a history were worked out from these records.
spec fn is_ready(period: Period, past: History, records: Records) -> Bool {
  records.forecast is none
    and past.is_in_order()
    and past.follows(records.story(none), records.today)
    and records.story(none).is_decided_as(past.decisions)
    and period.is_from(records.rules.prices, records.statements, records.today)
}

proof fn enters_statement(
  opening: [Credit],
  bills: [Bill],
  bill: Bill,
  before: Ledger,
  after: Ledger,
) {
  spec date = bill.meter.to
  spec figures = bill.rebilling?.as_issued else bill.figures

  require passbook_of(opening, bills).leaves(before.revised.credits)
  require passbook_as_issued(opening, bills).leaves(before.as_issued.credits)
  require billing.is_settled(before.revised.credits, after.revised.credits, date, bill.figures)
  require billing.is_settled(before.as_issued.credits, after.as_issued.credits, date, figures)

  claim passbook_of(opening, bills + [bill]).leaves(after.revised.credits)
  claim passbook_as_issued(opening, bills + [bill]).leaves(after.as_issued.credits)

  passbook.enters(opening, bills, bill, before.revised.credits, after.revised.credits)
  entry = Entry { date, figures }
  passbook.enter(
    passbook_as_issued(opening, bills),
    entry,
    before.as_issued.credits,
    after.as_issued.credits,
  )
}

proof fn has_every_change(records: Records, past: History, statement: Statement) {
  require records.story(none).is_decided_as(past.decisions)

  claim past.decisions.any(each => statement.missed(each.change))
    == records.changes.any(each => statement.missed(each))

  by_date_loses_none(records.changes, statement)
  prove past.decisions.map(each => each.change) == rulebook.by_date(records.changes)
}

proof fn by_date_loses_none(changes: [Change], statement: Statement) {
  claim rulebook.by_date(changes).count(each => statement.missed(each))
    == changes.count(each => statement.missed(each))

  if changes.size > 0 { by_date_loses_none(changes[..changes.size - 1], statement) }
}
