// Checks the forecast on generated years.
import ../history { Change }
import ../outlooks { Outlook, Outlooks }
import ../readings { summary_of }
import ../records { Records }
import ../report { Bill, Report }
import ../solar
import ../terms { Verdict }
import ../units { Money }
import ./slow {
  already_made, cost_until, estimated_meters, installed_by, installing, trimmed_plans,
}
import ./world { Inquiry, World, busier, date_of, records_asking }

fn outlooks_in(report: Report) -> List<Outlook> {
  Outlooks { as_is, planned, trimmed } = report.forecast else panic("the records ask for one")
  [as_is, planned, trimmed]
}

fn total_due(bills: [Bill]) -> Money { bills.sum(bill => bill.figures.amount_due) }

test "a forecast's plans, meter totals and worth match the model" (quiet: World, inquiry: Inquiry) {
  world = busier(quiet, inquiry)
  records = records_asking(world, inquiry)
  outlooks = outlooks_in(solar.assess(records))
  made = already_made(records)
  expect outlooks.map(outlook => outlook.plans)
    == [[], copy records.changes[made.size..], trimmed_plans(world, records)]

  for outlook in outlooks {
    Outlook { plans, bills, .. } = outlook
    meters = estimated_meters(world, inquiry, records.today, made + plans)
    expect bills.map(bill => bill.meter) == meters

    savings = List.filled_by(bills.size, i => {
      total_due(outlooks[0].bills[..=i]) - total_due(bills[..=i]) - cost_until(meters[i].to, plans)
    })

    last = bills.size - 1
    expect outlook.billed == total_due(bills) and outlook.saving == savings[last]
    expect outlook.cost == cost_until(meters[last].to, plans)
    expect outlook.pays_back
      == List
        .filled_by(bills.size, i => i)
        .first_where(i => savings[i..].all(saving => saving > 0))
        .map(i => meters[i].to)
  }
}

test "a forecast's bills, credit and terms are what they'd be once the months were real" (
  quiet: World,
  inquiry: Inquiry,
) {
  records = records_asking(busier(quiet, inquiry), inquiry)
  report = solar.assess(records)
  for outlook in outlooks_in(report) {
    meter_totals = outlook.bills.map(bill => bill.meter)
    then = Records {
      today: meter_totals[inquiry.months - 1].to,
      rules: records.rules,
      system: records.system,
      changes: already_made(records) + outlook.plans,
      opening_credits: report.credits.today,
      meter_totals,
    }

    real = solar.assess(then)
    expect outlook.bills == real.bills
    expect outlook.credit_lapsed == real.bills.sum(bill => bill.figures.credit_lapsed)
    expect outlook.credit_left == real.credits.today.sum(credit => credit.amount)
    expect outlook.old_terms_end
      == solar.assess(Records { ..then, today: date_of(999) }).old_terms.end
  }
}

// The verdict that the last of these changes would really get.
fn last_verdict(records: Records, changes: List<Change>) -> Verdict {
  decisions = solar.assess(Records { ..records, changes, forecast: none }).decisions
  decisions[decisions.size - 1].verdict
}

test "no trimmed plan harms the old terms, and a cut one would with one more watt" (
  quiet: World,
  inquiry: Inquiry,
) {
  records = records_asking(busier(quiet, inquiry), inquiry)
  report = solar.assess(records)
  trimmed = outlooks_in(report)[2]
  expect trimmed.old_terms_end == report.old_terms.end

  var done = already_made(records)
  for plan in trimmed.plans {
    expect last_verdict(records, done + [plan]) is :keeps | :already_ended
    if not records.changes.has(plan) {
      larger = installing(installed_by(plan) + 1, plan)
      expect last_verdict(records, done + [larger]) is :splits | :ends
    }

    done.push(plan)
  }
}

test "asking for a forecast changes nothing else" (quiet: World, inquiry: Inquiry) {
  records = records_asking(busier(quiet, inquiry), inquiry)
  unasked = Records { ..records, forecast: none }
  expect solar.assess(unasked) == Report { ..solar.assess(records), forecast: none }
  expect summary_of(records).starts_with(summary_of(unasked))
}
