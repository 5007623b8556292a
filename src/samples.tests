// Values that several modules' tests start from.
import time { Date }
import ./terms { Allowance, Expansion }

pub fn day(text: Str) -> Date { Date.parse(text) else panic("a test has a bad date") }

// The greater of 1 kW and 10% keeps the old rate, and more is split off.
pub fn usual_expansion() -> Expansion {
  Expansion {
    allowance: Allowance { watts: 1000, percent: 10, whichever: :greater },
    over_allowance: :split,
    batteries: :exempt,
  }
}
