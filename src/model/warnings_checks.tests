// Checks the warnings on generated years.
import time { Date }
import ../history { Change }
import ../readings { summary_of }
import ../records { Records }
import ../report { Report }
import ../samples
import ../solar
import ../terms { Verdict }
import ./slow { later_unchecked_days, model_on, unchecked_days }
import ./utility { statements_of }
import ./world {
  Event, FewPeriods, Inquiry, PeriodCount, World, busier, date_of, days_after, records_asking,
  records_of,
}

fn warning_of(bills: Str, days: [Date]) -> Text? {
  "Warning: {bills} between {try days.first()} and {try days.last()} may be wrong"
}

test "there's a warning just when a day is unchecked, from the first such day to the last" (
  quiet: World,
  more_events: [Event; 3],
  left_out: PeriodCount,
  most_kept: FewPeriods?,
  settled: PeriodCount,
  is_reported_ahead: [Bool; 4],
) {
  world = World { ..quiet, events: quiet.events + more_events }
  var records = records_of(world)
  records.meter_totals.remove_range(0, left_out)
  records.meter_totals.truncate(most_kept else 8)
  for i, edit change in records.changes {
    if is_reported_ahead.get(i) == true { change.reported = days_after(change.date, -20) }
  }

  records.statements =
    statements_of(world, records, List.filled(min(settled, records.meter_totals.size), none))
  text = summary_of(records)
  expected = [
    warning_of("bills", unchecked_days(world, records)),
    warning_of("later bills", later_unchecked_days(world, records)),
  ]

  expect text.lines().filter(line => line.starts_with("Warning")).join("\n")
    == expected.filter_map(warning => warning).join("\n")
}

test "the credit comes with a warning just when over 31 days have gone unmetered" (
  world: World,
  kept: PeriodCount,
) {
  var records = records_of(world)
  records.meter_totals.truncate(kept)
  records.meter_totals.reverse()
  unmetered = date_of(0)
    .through(records.today)
    .filter(date => not records.meter_totals.any(meter => meter.from <= date <= meter.to))

  text = summary_of(records)
  if kept > 0 and unmetered.size > 31 {
    expect text.contains("Warning: there are no meter totals from {unmetered[0]} on.")
  } else {
    expect not text.contains("no meter totals")
  }
}

fn remark_on_plans(records: Records) -> Text? {
  text = summary_of(records)
  copy try text.lines().first_where(line => line.contains("no room"))
}

test "beside a quote for panels, the counted watts that the plans add match the model" (
  quiet: World,
  inquiry: Inquiry,
) {
  world = busier(quiet, inquiry)
  records = records_asking(world, inquiry)
  model = model_on(world, records.changes, date_of(300))
  var planned = 0
  for i, change in records.changes {
    if change.date > records.today and model.verdicts[i] != :already_ended {
      planned += model.added_watts[i]
    }
  }

  is_quoted = model_on(world, records.changes, records.today).verdict(world, :panels, 1) == :keeps
  remark = remark_on_plans(records)
  if is_quoted and planned > 0 {
    expect remark is some(line) and line.contains("The plans add {planned.with_commas()} W ")
  } else {
    expect remark is none
  }
}

fn verdicts_on_plans(report: Report) -> List<Verdict> {
  report.decisions.filter(each => each.change.date > report.today).map(each => each.verdict)
}

test "unless she's told that it leaves no room, taking up the quote for panels harms no plan" (
  quiet: World,
  inquiry: Inquiry,
) {
  var records = records_asking(busier(quiet, inquiry), inquiry)
  before = solar.assess(records)
  :up_to(watts) = before.largest_addition.panels else return
  is_told = remark_on_plans(records) is not none
  records.changes.push(Change { date: records.today, work: samples.add_panels("next", watts) })
  expect is_told or verdicts_on_plans(solar.assess(records)) == verdicts_on_plans(before)
}
