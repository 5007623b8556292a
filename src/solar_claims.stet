// What the claims on `assess` mean. None of this is built.

part of solar

spec fn credits_each_export_once(bill: Bill) -> Bool {
  by_rate = bill.figures.charges.exports
  bill.shares.sum(share => share.watt_hours) == bill.meter.exported_wh
    and by_rate.old_rate_wh + by_rate.new_rate_wh == bill.meter.exported_wh
}

// The day that the old terms run out, if no change ends them sooner.
pub spec fn Records.full_term(self) -> Date {
  @system.connected.plus_months(@rules.old_terms_years * 12) else @system.connected
}

pub spec fn Records.story(self, reported_before: Date?) -> Story {
  rulebook.story_of(@rules.expansion, @system, @full_term(), @changes, reported_before)
}

pub spec fn LargestAddition.of_kind(self, kind: Kind) -> Room {
  match kind {
    :panels => @panels
    :exporting_battery => @exporting_battery
    :backup_battery => @backup_battery
  }
}

// Whether the report's terms and quotes are those of this state.
pub spec fn Report.shows(self, state: State, today: Date) -> Bool {
  Standing { end, original_watts, allowance_watts, added_watts } = @old_terms
  allowance = state.expansion.allowance
  end == state.end
    and original_watts == state.original_watts
    and added_watts == state.added_watts
    and allowance.allows(original_watts, allowance_watts)
    and not allowance.allows(original_watts, allowance_watts + 1)
    and every kind: Kind {
      every watts: Int {
        if watts > 0 {
          @largest_addition.of_kind(kind).admits(watts)
            == (today < end
              and state.expansion.verdict_on(original_watts, added_watts, kind, watts) == :keeps)
        }
      }
    }
}

pub spec fn is_apportioned(bill: Bill, story: Story) -> Bool {
  exports.are_fair(bill.shares, bill.meter.exported_wh, story.stakes(bill.meter))
    and credits_each_export_once(bill)
}

pub spec fn passbook_of(records: Records, bills: [Bill]) -> Passbook {
  entries = bills.map(bill => Entry { date: bill.meter.to, figures: bill.figures })
  Passbook { opening: records.opening_credits, entries }
}

pub spec fn passbook_as_issued(records: Records, bills: [Bill]) -> Passbook {
  entries = bills.map(bill => Entry {
    date: bill.meter.to,
    figures: bill.rebilling?.as_issued else bill.figures,
  })

  Passbook { opening: records.opening_credits, entries }
}

pub spec fn Report.settled_bills(self) -> [Bill] {
  @bills.filter(bill => bill.rebilling is not none)
}

pub spec fn Report.keeps_books(self, records: Records) -> Bool {
  book = passbook_of(records, @bills)
  today = time.epoch_day(records.today)
  passbook_as_issued(records, @settled_bills()).leaves(@credits.as_issued)
    and passbook_of(records, @settled_bills()).leaves(@credits.revised)
    and book.adds_up()
    and @credits.lapsed_since_last_period.units == book.balance() - book.good_on(today)
    and bank.cents_in(@credits.today) == book.good_on(today)
    and every day: Int {
      bank.cents_good_on(@credits.today, day) == book.good_on(max(day, today))
    }
}
