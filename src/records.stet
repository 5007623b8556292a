// What the homeowner supplies, and the history and the billing periods that it describes.

part records_claims

import json { Json }
import time { Date }
import ./accounts { exports_as_reported }
import ./bank { Credit }
import ./billing { Charges, MeterTotal, Prices }
import ./estimate { Forecast }
import ./exports { Share }
import ./history { Change, History, System }
import ./knowledge { Knowledge }
import ./ledger { Statement }
import ./periods { Period }
import ./refusals { Problem }
import ./report { Bill }
import ./rulebook { Story }
import ./terms { Expansion }
import ./unchecked { UncheckedDays }

pub data Rules {
  old_terms_years: Size,  // From the day that the original system was connected.
  credit_months: Size,    // How long a credit lasts after the end of the period that earned it.
  expansion: Expansion,
  prices: List<Prices>,
}

pub data Records {
  today: Date,  // Changes after this day are plans.
  rules: Rules,
  system: System,
  changes: List<Change> = [],
  opening_credits: List<Credit> = [],  // What was in the bank before the first meter total.
  meter_totals: List<MeterTotal> = [],
  statements: List<Statement> = [],
  forecast: Forecast? = none,
}

pub Records is Json

pub fn Records.without_forecast(self) -> Records { Records { ..self, forecast: none } }

// The whole history, or with `knowledge`, the history as the utility knew it.
internal fn history_of(records: Records, knowledge: Knowledge? = none) -> History {
  spec story = records.story(knowledge)
  claim if succeeds {
    result.is_in_order() and result.follows(story, records.today)
  }

  claim if succeeds and knowledge is none { story.is_decided_as(result.decisions) }
  claim if succeeds { records.system.connected <= records.today }

  connected = records.system.connected
  if connected > records.today { fail Problem.not_connected_yet }

  end = connected.plus_months(records.rules.old_terms_years * 12)
    else fail Problem.past_the_calendar
  history.replay(
    records.rules.expansion, records.system, end, records.changes, records.today, knowledge,
  ) catch e {
    fail Problem.in_history(e)
  }
}

// The billing periods in order, each with its prices and any statement.
internal fn periods_of(records: Records) -> List<Period> {
  claim if succeeds {
    is_permutation(result.map(period => period.meter), records.meter_totals)
      and periods.are_consecutive(result.map(period => period.meter))
  }

  claim if succeeds {
    every i, period in result {
      period.is_from(records.rules.prices, records.statements, records.today)
        and (period.statement is not none) == (i < records.statements.size)
    }
  }

  claim if succeeds {
    records.statements.all(statement => result.any(period => period.meter.to == statement.to))
  }

  claim if succeeds {
    records.meter_totals.all(meter => meter.to <= records.today)
      and records.statements.all(statement => statement.issued <= records.today)
  }

  periods.line_up(
    records.meter_totals, records.rules.prices, records.statements, records.today,
  ) catch e {
    fail Problem.in_periods(e)
  }
}
