// What a report says, put plainly for claims to use. None of this is built.

part of report

pub spec fn LargestAddition.of_kind(self, kind: Kind) -> Room {
  match kind {
    :panels => @panels
    :exporting_battery => @exporting_battery
    :backup_battery => @backup_battery
  }
}

// Whether the report's terms and quotes are those of this state.
internal spec fn Report.shows(self, state: State, today: Date) -> Bool {
  Standing { end, original_watts, allowance_watts, added_watts } = @old_terms
  allowance = state.expansion.allowance
  @today == today
    and end == state.end
    and original_watts == state.original_watts
    and added_watts == state.added_watts
    and allowance.allows(original_watts, allowance_watts)
    and not allowance.allows(original_watts, allowance_watts + 1)
    and every kind: Kind {
      every watts: Int {
        if watts > 0 {
          @largest_addition.of_kind(kind).admits(watts)
            == (today < end
              and state.expansion.verdict_on(
                original_watts,
                added_watts,
                kind,
                watts,
                is_repair: false,
              ) == :keeps)
        }
      }
    }
}

pub spec fn Bill.is_repriced(self) -> Bool { @rebilling?.status == :repriced }

pub spec fn Bill.cents_owed(self) -> Int { @rebilling?.owed.units else 0 }

pub spec fn Report.settled_bills(self) -> [Bill] {
  @bills.filter(bill => bill.rebilling is not none)
}

pub spec fn Report.keeps_books(self, records: Records) -> Bool {
  accounts.are_left_by(@credits, @bills, @settled_bills(), records)
}
