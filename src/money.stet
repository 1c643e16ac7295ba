// Amounts are whole cents, and rates are basis points, which are hundredths of a percent.

pub const max_cents = 1_000_000_000_000  // ten billion dollars

pub type Cents = Int where 0 <= it <= max_cents
pub type Price = Int where 1 <= it <= max_cents

// Each side's agent can have up to half, so together they never take more than the price.
pub type Commission = Int where 0 <= it <= 5_000
