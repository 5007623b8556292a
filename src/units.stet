// The quantities that the library works in. All are exact. Their upper limits are far beyond any
// home, and keep a total over every day of the calendar within an Int.

pub type Watts = Int where 0 <= it <= 1_000_000_000
pub type Percent = Decimal(2) where 0 <= it <= 10_000
pub type WattHours = Int where 0 <= it <= 1_000_000_000

// Money is in any one currency that has two decimal places. An Amount is what one bill can hold.
pub type Money = Decimal(2)
pub type Amount = Money where 0 <= it <= 10_000_000_000

// The price of a kilowatt-hour.
pub type Price = Decimal(6) where 0 <= it <= 10_000
