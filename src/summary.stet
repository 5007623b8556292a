// Words a report for the homeowner.
import printf
import unicode { Align }
import ./bank { Credit }
import ./history { Change, Decision }
import ./outlooks { Outlook, Outlooks }
import ./plans
import ./records { Records }
import ./report { Bill, Report }
import ./terms { Kind, Room, Verdict }
import ./units { Money }

type Rows = List<List<Text>>

// `report` is the one on these records.
pub fn summarize(records: Records, report: Report) -> Text {
  sections = [
    changes_section(report),
    terms_section(report, plans.watts_added(records, report.decisions)),
    exports_section(report.bills),
    rebilling_section(report),
    unchecked_section(report),
    later_unchecked_section(report),
    discrepancies_section(report.bills),
    open_bills_section(report.bills),
    credits_section(report),
    forecast_section(report),
  ]

  sections.filter(each => not each.is_empty()).join("\n")
}

// A titled table, or nothing if there are no rows. Its first `text_columns` columns are aligned
// left, and the rest hold numbers.
fn section(title: Str, heading: List<Text>, rows: Rows, text_columns: Size) -> Text {
  if rows.is_empty() { return "" }

  alignments =
    List.filled_by(heading.size, i => if i < text_columns { Align.left } else { Align.right })
  lines = unicode.format_table([heading] + rows, alignments).lines().map(line => "  {line}\n")
  "{title}\n{lines.join("")}"
}

fn watts(n: Int) -> Text { "{n.with_commas()} W" }

table kind_text(kind: Kind) -> Str {
  :panels            => "panels"
  :exporting_battery => "exporting battery"
  :backup_battery    => "backup battery"
}

table verdict_text(verdict: Verdict) -> Str {
  :keeps         => "keeps"
  :splits        => "splits"
  :ends          => "ends"
  :already_ended => "over"
}

fn work_text(decision: Decision) -> Text {
  added = watts(decision.added_watts)
  match decision.change.work {
    :add(equipment) => "add {equipment.name} ({kind_text(equipment.kind)}, {added})"
    :repair(repair) if decision.added_watts > 0 => "repair {repair.name} ({added} larger)"
    :repair(repair) => "repair {repair.name}"
  }
}

fn changes_section(report: Report) -> Text {
  rows: Rows = report.decisions.map(decision => [
    "{decision.change.date}" + if decision.change.date > report.today { " (plan)" } else { "" },
    work_text(decision),
    verdict_text(decision.verdict),
    decision.reason.explanation,
  ])

  section("Changes", ["Date", "Work", "Old terms", "Why"], rows, 4)
    + down_watts_remarks(report.decisions)
}

fn down_watts_remarks(decisions: [Decision]) -> Text {
  var remarks = ""
  for Decision { change, reason, down_watts, .. } in decisions {
    if down_watts > 0
        and reason is :split_off | :close_match_split | :over_allowance | :over_system_limit {
      name = printf.replace_control_chars(change.work.name())
      remarks.add("  {name} ({change.date}) was judged with {watts(down_watts)} down.\n")
    }
  }

  if remarks.is_empty() { return "" }
  remarks
    + "  Watts that are down still count toward the allowance and the limit. Equipment that replaces\n"
    + "  them should be recorded as a repair of what it replaces, wherever it's mounted.\n"
}

fn room_text(room: Room) -> Text {
  match room {
    :nothing => "none"
    :up_to(largest) => watts(largest)
    :any_size => "any size"
  }
}

fn terms_section(report: Report, planned_watts: Int) -> Text {
  standing = report.old_terms
  largest = report.largest_addition
  if standing.end <= report.today {
    return "Old terms on {report.today}\n  They ended on {standing.end}.\n"
  }

  original = watts(standing.original_watts)
  allowance = watts(standing.allowance_watts)
  quotes = """
    Old terms on {report.today}
      They end on {standing.end}.
      The original {original} may grow by {allowance}. Added so far: {watts(standing.added_watts)}.
      The largest addition that keeps the old rate:
        panels: {room_text(largest.panels)}
        exporting battery: {room_text(largest.exporting_battery)}
        backup battery: {room_text(largest.backup_battery)}

    """

  quotes + plans_remark(largest.panels, planned_watts)
}

fn plans_remark(quote_for_panels: Room, planned_watts: Int) -> Text {
  if planned_watts == 0 or quote_for_panels == :nothing { return "" }

  "  These quotes leave no room for the plans."
    + " The plans add {watts(planned_watts)} toward the allowance.\n"
}

fn exports_section(bills: [Bill]) -> Text {
  var rows = Rows()
  for bill in bills {
    for at, share in bill.shares {
      rows.push([
        if at == 0 { "{bill.meter.to}" } else { "" },
        share.equipment,
        if share.rate == :old_rate { "old" } else { "new" },
        share.watt_hours.with_commas(),
      ])
    }
  }

  section("Exports", ["Period to", "Equipment", "Rate", "Wh"], rows, 3)
}

fn rebilling_section(report: Report) -> Text {
  var rows = Rows(), causes = Set<Text>()
  for bill in report.bills {
    rebilling = bill.rebilling else continue
    if rebilling.status == :stands { continue }
    causes.extend(rebilling.late_changes.map(change => "{change.work.name()} ({change.date})"))
    was = rebilling.as_issued
    rows.push([
      "{bill.meter.to}",
      "{was.charges.credit_earned}",
      "{bill.figures.charges.credit_earned}",
      "{was.amount_due}",
      "{bill.figures.amount_due}",
      "{rebilling.owed}",
    ])
  }

  if rows.is_empty() {
    return if report.bills.any(bill => bill.rebilling is not none) {
      "No statement is rebilled.\n"
    } else {
      ""
    }
  }

  rows.push([if report.owed < 0 { "Refund" } else { "Total" }, "", "", "", "", "{report.owed}"])
  heading: List<Text> = ["Period to", "Credit was", "Credit now", "Bill was", "Bill now", "Owed"]
  section("Rebilled statements", heading, rows, 1)
    + "  Not reported in time: {printf.replace_control_chars(causes.keys().join(", "))}\n"
}

fn unchecked_section(report: Report) -> Text {
  days = report.unchecked_days else return ""
  """
    Warning: bills between {days.first} and {days.last} may be wrong
      The utility hadn't been told of a change that bears on their rates.
      What's owed and the balances leave those bills out.
      Add their meter totals and statements to the records.

    """
}

fn later_unchecked_section(report: Report) -> Text {
  days = report.later_unchecked_days else return ""
  """
    Warning: later bills between {days.first} and {days.last} may be wrong
      The utility hadn't been told of a change that bears on their rates.
      What's owed leaves out any bills that were issued for those days.
      Add any such statements to the records, with their meter totals.

    """
}

fn discrepancies_section(bills: [Bill]) -> Text {
  var rows = Rows()
  for bill in bills {
    if bill.rebilling is some(rebilling) and rebilling.unexplained_credit != 0 {
      stated = bill.figures.charges.credit_earned
      rows.push(["{bill.meter.to}", "{stated}", "{stated + rebilling.unexplained_credit}"])
    }
  }

  title = "Statements to query (no late change explains them, so they're left as issued)"
  section(title, ["Period to", "Credit given", "By the rules"], rows, 1)
}

fn open_bills_section(bills: [Bill]) -> Text {
  rows: Rows = bills.filter(bill => bill.rebilling is none).map(bill => [
    "{bill.meter.to}",
    "{bill.figures.charges.energy_charge + bill.figures.charges.fixed_charge}",
    "{bill.figures.charges.credit_earned}",
    "{bill.figures.credit_used}",
    "{bill.figures.amount_due}",
  ])

  section(
    "Not billed yet",
    ["Period to", "Charges", "Credit earned", "Credit used", "Bill"],
    rows,
    1,
  )
}

fn total(credits: [Credit]) -> Money { credits.sum(credit => credit.amount) }

fn credits_section(report: Report) -> Text {
  credits = report.credits
  title = "Banked credit on {report.today}: {total(credits.today)}"
  rows: Rows = credits.today.map(credit => [
    credit.earned.map(date => "{date}") else "earlier",
    "{credit.expires}",
    "{credit.amount}",
  ])

  var text = if rows.is_empty() {
    "{title}\n"
  } else {
    section(title, ["Earned", "Expires", "Amount"], rows, 2)
  }

  if report.unmetered_from is some(day) {
    text += "  Warning: there are no meter totals from {day} on. This credit, and any forecast,\n"
    text += "  leave out what was earned and spent from then until today.\n"
  }

  if credits.as_issued != credits.revised {
    text += "  Rebilling takes the last statement's balance from {total(credits.as_issued)}"
    text += " to {total(credits.revised)}.\n"
  }

  lapsed = report.bills.sum(bill => bill.figures.credit_lapsed) + credits.lapsed_since_last_period
  if lapsed > 0 { text += "  {lapsed} expired before it could be spent.\n" }
  text
}

fn forecast_section(report: Report) -> Text {
  Outlooks { as_is, planned, trimmed } = report.forecast else return ""
  var heading: List<Text> = ["", "As is"], shown: List<Outlook> = [as_is]
  if not planned.plans.is_empty() {
    heading += ["Planned", "Trimmed"]
    shown += [planned, trimmed]
  }

  rows: Rows = [
    row("Billed", shown, each => "{each.billed}"),
    row("Cost of plans", shown, each => "{each.cost}"),
    row("Saving", shown, each => "{each.saving}"),
    row("Credit lapsed", shown, each => "{each.credit_lapsed}"),
    row("Credit left", shown, each => "{each.credit_left}"),
    row("Old terms end", shown, each => "{each.old_terms_end}"),
    row("Pays back", shown, each => payback_text(each)),
  ]

  from = as_is.bills[0].meter.from
  to = as_is.bills[as_is.bills.size - 1].meter.to
  section("Forecast for {from} to {to} (these are estimates)", heading, rows, 1)
    + trimming_remarks(planned.plans, trimmed.plans)
}

fn row(label: Text, outlooks: [Outlook], cell: fn(Outlook) -> Text) -> List<Text> {
  [label] + outlooks.map(outlook => cell(outlook))
}

fn payback_text(outlook: Outlook) -> Text {
  if outlook.plans.is_empty() { return "-" }
  outlook.pays_back.map(date => "{date}") else "not by then"
}

// Names are enough to pair the plans up, since none follows a left-out one of the same equipment.
fn trimming_remarks(planned: [Change], trimmed: [Change]) -> Text {
  var remarks = "", paired = 0
  for plan in planned {
    name = printf.replace_control_chars(plan.work.name())
    what = (if plan.work is :repair(_) { "the repair of " } else { "" }) + "{name} ({plan.date})"
    if trimmed.get(paired) is some(kept) and kept.work.name() == plan.work.name() {
      paired += 1
      size = watts(kept.work.installed_watts())
      if kept != plan { remarks.add("  Trimming cuts {what} to {size} installed.\n") }
    } else {
      remarks.add("  Trimming leaves out {what}.\n")
    }
  }

  remarks
}
