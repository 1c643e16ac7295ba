// Terms and sales that tests share. scene.tests has the helpers that need a server.
import ./money { Price }
import ./sale { Action, Sale, Standing }
import ./terms { Condition, Days, SellerCosts, Terms }

pub fn day(number: Int) -> Moment { Moment.epoch() + 24h * number }

// An offer with no conditions, which has to be signed within 10 days and can't be a backup.
pub fn cash(price_cents: Price, now: Moment = day(0)) -> Terms {
  Terms { price_cents, closing_days: 60, sign_by: now + 24h * 10 }
}

pub fn backup(price_cents: Price, until: Moment = day(100)) -> Terms {
  Terms { ..cash(price_cents), backup_until: until }
}

// Ann and Bo own the home.
pub fn new_sale() -> Sale { Sale(["ann", "bo"], SellerCosts {}) }

// In these tests, an offer's id is also its agent's.
pub fn submit(edit sale: Sale, agent: Str, terms: Terms, now: Moment = day(0)) {
  sale.change(now, agent, :submit(agent, "a buyer", terms))
}

pub fn act(edit sale: Sale, now: Moment, member: Str, id: Str, action: Action) {
  sale.change(now, member, :act(id, action))
}

pub fn accept(edit sale: Sale, agent: Str, terms: Terms, now: Moment = day(0)) {
  submit(edit sale, agent, terms, now)
  for owner in ["ann", "bo"] { act(edit sale, now, owner, agent, :sign(1)) }
}

pub fn standing(sale: Sale, id: Str) -> Standing {
  sale.find(id)?.standing else panic("no such offer")
}

pub fn inspected(terms: Terms, days: Days) -> Terms {
  Terms { ..terms, conditions: [Condition { kind: :inspection, days }] }
}
