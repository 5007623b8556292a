// Why records are refused. Most faults are found by the module that reads that part of them. No
// module reads just the opening credits, so those are checked here.
import time { Date }
import ./estimate
import ./history
import ./ledger
import ./periods
import ./records { Records }

pub type Problem =
  | in_history(history.Problem)
  | in_periods(periods.Problem)
  | in_statement(ledger.Problem)
  | in_forecast(estimate.Problem)
  | not_connected_yet
  | not_an_opening_credit(Date)
  | earned_after_today(Date)
  | earned_after_expiry(earned: Date, expires: Date)
  | exports_from_nothing(Date)
  | past_the_calendar

pub Problem is Shown {
  fn text(self) -> Text {
    match self {
      :in_history(problem) => problem.text()
      :in_periods(problem) => problem.text()
      :in_statement(problem) => problem.text()
      :in_forecast(problem) => problem.text()
      :not_connected_yet => "the system was connected after today"
      :not_an_opening_credit(earned) =>
        "the opening credit of {earned} isn't from before the meter totals"
      :earned_after_today(earned) => "the opening credit of {earned} was earned after today"
      :earned_after_expiry(earned, expires) =>
        "the opening credit of {earned} was earned after it expires, on {expires}"
      :exports_from_nothing(to) =>
        "the period to {to} has exports, but no panels or exporting battery to credit them to"
      :past_the_calendar => "the old terms or a credit would last past the year 9999"
    }
  }
}

// `metered_from` is the first meter total's first day, if there is one.
pub fn check_opening_credits(records: Records, metered_from: Date?) {
  claim if succeeds {
    every credit in records.opening_credits {
      if credit.earned is some(earned) { earned <= records.today and earned <= credit.expires }
    }
  }

  for credit in records.opening_credits {
    earned = credit.earned else continue

    // A credit that one of the periods earned would be banked twice.
    if metered_from is some(first) and earned >= first {
      fail Problem.not_an_opening_credit(earned)
    }

    if earned > records.today { fail Problem.earned_after_today(earned) }
    if earned > credit.expires {
      fail Problem.earned_after_expiry(earned: earned, expires: credit.expires)
    }
  }
}
