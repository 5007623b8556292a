// Checks the verdicts, the shares and the quotes on generated years.
import ../history { Change }
import ../readings { summary_of }
import ../records { Records }
import ../refusals { Problem }
import ../report { LargestAddition, Report }
import ../roof { Equipment }
import ../solar
import ../terms { Kind, Room }
import ./slow { Holding, model_on, stakes_in, takes_part }
import ./utility { Slip, statements_of }
import ./world { World, date_of, records_of }

fn quotes(report: Report) -> List<(Kind, Room)> {
  LargestAddition { panels, exporting_battery, backup_battery } = report.largest_addition
  [(:panels, panels), (:exporting_battery, exporting_battery), (:backup_battery, backup_battery)]
}

pub fn expect_verdicts_shares_and_quotes_to_match(world: World) {
  records = records_of(world)
  report = solar.assess(records)
  at_last = model_on(world, records.changes, date_of(300))
  expect report.decisions.map(each => each.verdict) == at_last.verdicts
  expect report.decisions.map(each => each.reason.explanation.contains("forgiven as a close match"))
    == at_last.forgiven
  expect report.decisions.map(each => each.down_watts) == at_last.down_watts

  for bill in report.bills {
    stakes = stakes_in(world, records.changes, bill.meter)
    whole = stakes.values().sum()
    expect bill.shares.size == stakes.size
    for share in bill.shares {
      holding = Holding { name: share.equipment, is_old: share.rate == :old_rate }
      slot_days = stakes.get(holding) else panic("no such stake")
      expect (share.watt_hours * whole - bill.meter.exported_wh * slot_days).abs() < whole
    }
  }

  model = model_on(world, records.changes, records.today)
  expect (report.old_terms.end <= records.today) == model.is_over
  for (kind, room) in quotes(report) {
    slots = List.filled_by(20, n => n + 1).count(n => model.verdict(world, kind, n) == :keeps)
    expect room == match slots {
      0 => Room.nothing
      20 => :any_size
      else => :up_to(200 * slots)
    }
  }
}

test "verdicts, shares and the largest addition match the model" (world: World) {
  expect_verdicts_shares_and_quotes_to_match(world)
}

test "the quoted addition keeps the old rate, and one more watt doesn't" (world: World) {
  records = records_of(world)
  for (kind, room) in quotes(solar.assess(records)) {
    trials: List<(Int, Bool)> = match room {
      :nothing => [(1, false)]
      :up_to(largest) => [(largest, true), (largest + 1, false)]
      :any_size => [(1_000_000_000, true)]
    }

    for (watts, keeps) in trials {
      addition = Change { date: records.today, work: :add(Equipment { name: "next", kind, watts }) }
      report = solar.assess(Records { ..records, changes: records.changes + [addition] })
      decision = report.decisions.first_where(each => each.change == addition)
      expect (decision?.verdict == :keeps) == keeps
    }
  }
}

test "a period's exports are refused just when no panels or exporting battery ran" (
  world: World,
  period: u8,
) {
  var records = records_of(world)
  which = Int(period) % 8
  records.meter_totals[which].exported_wh = 1
  meter = records.meter_totals[which]
  if stakes_in(world, records.changes, meter).is_empty() {
    expect solar.assess(records) fails Problem.exports_from_nothing(meter.to)
  } else {
    expect solar.assess(records).bills[which].shares.sum(share => share.watt_hours) == 1
  }
}

test "each change that's over the allowance or the limit is shown with any watts that were down" (
  world: World,
) {
  records = records_of(world)
  model = model_on(world, records.changes, date_of(300))
  var remarks = ""
  for i, change in records.changes {
    row = model.rows.first_where(each => each.name == change.work.name()) else panic("no such row")
    is_over = model.verdicts[i] is :splits | :ends and takes_part(world, row.kind)
    down = model.down_watts[i]
    if is_over and down > 0 {
      remarks.add("  {row.name} ({change.date}) was judged with {down.with_commas()} W down.\n")
    }
  }

  text = summary_of(records)
  expect text.contains(remarks) and text.count("was judged with") == remarks.lines().size
  expect text.contains("recorded as a repair") == not remarks.is_empty()
}

test "a plan is judged, and affects nothing else" (world: World, slips: [Slip?; 6]) {
  var records = records_of(world)
  records.statements = statements_of(world, records, slips)
  with_plans = solar.assess(records)

  records.changes.retain(change => change.date <= records.today)
  decisions = with_plans.decisions[..records.changes.size]
  expect solar.assess(records) == Report { ..with_plans, decisions }
}

test "the order of the records matters only within a day" (world: World, slips: [Slip?; 6]) {
  var records = records_of(world)
  records.statements = statements_of(world, records, slips)
  in_order = solar.assess(records)

  records.changes =
    records.changes.chunks_by(each => each.date).map(day => copy day).reversed().flatten()
  records.rules.prices.reverse()
  records.meter_totals.reverse()
  records.statements.reverse()
  expect solar.assess(records) == in_order
}
