// Why the bills follow from the history.

part of solar

spec fn stakes_in(past: History, meter: MeterTotal) -> [exports.ExactStake] {
  exports.counted_stakes(
    past.timelines,
    past.terms.end,
    time.epoch_day(meter.from),
    time.epoch_day(meter.to) + 1,
  )
}

proof fn counts_the_story(past: History, story: Story, today: Date, meter: MeterTotal) {
  require past.follows(story, today)

  claim if meter.to <= today { stakes_in(past, meter) == story.stakes(meter) }

  if meter.to <= today {
    counts_the_oldest(past, story, today, meter, past.timelines.size)
  }
}

proof fn counts_the_oldest(
  past: History,
  story: Story,
  today: Date,
  meter: MeterTotal,
  count: Int,
) {
  require past.follows(story, today) and meter.to <= today and 0 <= count <= past.timelines.size

  spec start = time.epoch_day(meter.from)
  spec stop = time.epoch_day(meter.to) + 1
  claim exports.counted_stakes(past.timelines[..count], past.terms.end, start, stop)
    == story.stakes_of(past.timelines.map(each => each.name)[..count], meter)

  if count > 0 {
    counts_the_oldest(past, story, today, meter, count - 1)
    counts_one(past, story, today, meter, count - 1, :old_rate)
    counts_one(past, story, today, meter, count - 1, :new_rate)
  }
}

proof fn counts_one(
  past: History,
  story: Story,
  today: Date,
  meter: MeterTotal,
  at: Int,
  rate: exports.Rate,
) {
  require past.follows(story, today) and meter.to <= today and 0 <= at < past.timelines.size

  spec start = time.epoch_day(meter.from)
  spec stop = time.epoch_day(meter.to) + 1
  spec capacities = past.timelines[at].capacities
  claim exports.watt_days_at(rate, capacities, past.terms.end, start, stop)
    == range_list(start, stop).sum(day => story.watts_at(rate, at, day))

  time.epoch_day_round_trip(meter.from)
  time.epoch_day_round_trip(today)
  prove every day in start..stop {
    exports.watts_at(rate, capacities, past.terms.end, day) == story.watts_at(rate, at, day)
  }

  sum_same(
    range_list(start, stop),
    day => exports.watts_at(rate, capacities, past.terms.end, day),
    day => story.watts_at(rate, at, day),
  )
}
