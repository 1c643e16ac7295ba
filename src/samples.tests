// Values that the tests of a sale's rules share.
import ./money { Price }
import ./terms { Terms }

pub fn day(number: Int) -> Moment { Moment.epoch() + 24h * number }

// An offer with no conditions, which has to be signed by day 10.
pub fn cash(price_cents: Price) -> Terms {
  Terms { price_cents, closing_days: 60, sign_by: day(10) }
}
