// What `solar.assess` answers with.

part report_claims

import json { Json }
import time { Date }
import ./accounts
import ./bank { Credit }
import ./billing { Figures, MeterTotal }
import ./exports { Share }
import ./history { Decision }
import ./ledger { Rebilling }
import ./outlooks { Outlooks }
import ./records { Records }
import ./rulebook { State }
import ./terms { Kind, Room }
import ./unchecked { UncheckedDays }
import ./units { Money }

// The old terms as they stand today, without the changes that are only planned.
pub data Standing {
  end: Date,  // The first day without the old rate.
  original_watts: Int,
  allowance_watts: Int,
  added_watts: Int,
}

pub data LargestAddition { panels: Room, exporting_battery: Room, backup_battery: Room }

pub data Bill {
  meter: MeterTotal,
  shares: List<Share>,    // How the rules apportion the exports.
  figures: Figures,       // The bill, after any rebilling.
  rebilling: Rebilling?,  // This is none if the period has no statement yet.
}

pub data Credits {
  as_issued: List<Credit>,  // The bank after the last statement, as the statements have it.
  revised: List<Credit>,    // The bank at the same point, after rebilling.
  today: List<Credit>,      // The revised bank after the later periods too.
  lapsed_since_last_period: Money,
}

pub data Report {
  today: Date,
  decisions: List<Decision>,
  old_terms: Standing,
  largest_addition: LargestAddition,
  bills: List<Bill>,
  owed: Money,  // What rebilling adds to the settled bills, in all. A refund is negative.
  unchecked_days: UncheckedDays?,  // Their bills may be wrong, and no figure here covers them.
  later_unchecked_days: UncheckedDays?,  // After the last statement, so not in `owed`.
  credits: Credits,
  unmetered_from: Date?,  // The day after the meter totals, if they stopped over 31 days ago.
  forecast: Outlooks?,    // This is none unless the records ask for one.
}

pub Report is Json
