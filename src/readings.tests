// Puts a report, or a part of one, into words, for several modules' tests to compare.
import ./records { Records }
import ./report { Bill, Report }
import ./solar { assess }
import ./summary
import ./unchecked { UncheckedDays }

pub fn summary_of(records: Records) -> Text { summary.summarize(records, assess(records)) }

// What became of each statement: its status, its credit, and the rules' credit if that's to query.
pub fn outcomes(report: Report) -> List<Text> {
  report.bills.filter_map(bill => {
    rebilling = try bill.rebilling
    credit = bill.figures.charges.credit_earned
    gap = rebilling.unexplained_credit
    "{rebilling.status.name} {credit}" + if gap == 0 { "" } else { ", query {credit + gap}" }
  })
}

pub fn late_work(bill: Bill) -> List<Text> {
  rebilling = bill.rebilling else return []
  rebilling.late_changes.map(change => "{change.work.name()} {change.date}")
}

fn dates_of(found: UncheckedDays?) -> Text {
  days = found else return "none"
  "{days.first} to {days.last}"
}

pub fn unchecked_in(records: Records) -> Text { dates_of(assess(records).unchecked_days) }

pub fn later_unchecked_in(records: Records) -> Text {
  dates_of(assess(records).later_unchecked_days)
}
