// Calls the library from Stet: how many more watts of panels fit after a 600 W addition?
import solar { Allowance, Change, Equipment, Expansion, Records, Rules, System }
import time { Date }

fn main() {
  expansion = Expansion {
    allowance: Allowance { watts: 1000, percent: 10, whichever: :greater },
    over_allowance: :split,
    batteries: :exempt,
  }

  system = System {
    connected: Date { year: 2018, month: 5, day: 1 },
    equipment: [Equipment { name: "south", watts: 5000 }],
  }

  porch = Change {
    date: Date { year: 2023, month: 4, day: 10 },
    work: :add(Equipment { name: "porch", watts: 600 }),
  }

  report = solar.assess(Records {
    today: Date { year: 2026, month: 1, day: 1 },
    rules: Rules { old_terms_years: 20, credit_months: 12, expansion, prices: [] },
    system,
    changes: [porch],
  })

  Console.print(match report.largest_addition.panels {
    :nothing => "No more panels keep the old rate."
    :up_to(watts) => "Up to {watts} W more keeps the old rate."
    :any_size => "Any addition keeps the old rate."
  })
}
