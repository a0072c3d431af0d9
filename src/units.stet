// Weights and money are exact decimals. The ranges are for numbers that come from the order, and
// are only there to catch slips of the keyboard.

pub type Kg = Decimal(3)
pub type Money = Decimal(2)

pub const gram: Kg = 0.001
pub const max_kg = 10_000
pub const max_price = 10_000_000
pub const max_count = 1_000_000

pub type Weight = Kg where 0 <= it <= 10_000
pub type Price = Money where 0 <= it <= 10_000_000
pub type Count = Int where 0 <= it <= max_count

pub fn kg(weight: Kg) -> Text { weight.text().without_trailing_zeros() }
