// Shows what adding panels or a battery does to a homeowner's old export rate, banked credits and
// settled bills. This is all that a caller sees. Each type is described where it's declared.

pub module

import ./src/bank
import ./src/billing
import ./src/estimate
import ./src/exports
import ./src/history
import ./src/ledger
import ./src/outlooks
import ./src/periods
import ./src/records
import ./src/refusals
import ./src/report
import ./src/roof
import ./src/solar as assessment
import ./src/terms
import ./src/unchecked
import ./src/units

// Works out the whole report. It reads no clock and no files.
pub fn assess(records: Records) -> Report fails Problem { assessment.assess(records) }

// The records.
pub type Records = records.Records
pub type Rules = records.Rules
pub type Expansion = terms.Expansion
pub type Allowance = terms.Allowance
pub type Whichever = terms.Whichever
pub type OverAllowance = terms.OverAllowance
pub type BatteryRule = terms.BatteryRule
pub type Prices = billing.Prices
pub type System = history.System
pub type Original = history.Original
pub type Equipment = roof.Equipment
pub type Kind = terms.Kind
pub type Change = history.Change
pub type Work = roof.Work
pub type Repair = roof.Repair
pub type Credit = bank.Credit
pub type MeterTotal = billing.MeterTotal
pub type Statement = ledger.Statement
pub type Forecast = estimate.Forecast
pub type Months = estimate.Months
pub type TypicalYear = estimate.TypicalYear
pub type TypicalMonth = estimate.TypicalMonth

// The report.
pub type Report = report.Report
pub type Decision = history.Decision
pub type Verdict = terms.Verdict
pub type Reason = terms.Reason
pub type Standing = report.Standing
pub type LargestAddition = report.LargestAddition
pub type Room = terms.Room
pub type Bill = report.Bill
pub type Share = exports.Share
pub type Rate = exports.Rate
pub type Figures = billing.Figures
pub type Charges = billing.Charges
pub type ByRate = exports.ByRate
pub type Rebilling = ledger.Rebilling
pub type Status = ledger.Status
pub type UncheckedDays = unchecked.UncheckedDays
pub type Credits = report.Credits
pub type Outlooks = outlooks.Outlooks
pub type Outlook = outlooks.Outlook

// Why records are refused.
pub type Problem = refusals.Problem
pub type HistoryProblem = history.Problem
pub type RoofProblem = roof.Problem
pub type PeriodProblem = periods.Problem
pub type StatementProblem = ledger.Problem
pub type ForecastProblem = estimate.Problem

// Names and quantities.
pub type Name = roof.Name
pub type Rating = roof.Rating
pub type Watts = units.Watts
pub type WattHours = units.WattHours
pub type Tolerance = terms.Tolerance
pub type Percent = units.Percent
pub type Money = units.Money
pub type Amount = units.Amount
pub type Price = units.Price
