// The words in which the claims about a sale are written. Nothing here is built into the server.
//
// These come from README.md and NOTES.md. They don't call the code that they judge, since a slip
// there would then change both.
import ./deal { Deal }
import ./offer { Offer }
import ./sale { Sale, Status }

// ## Deadlines

// Whether the buyer is still willing to wait as a backup.
pub spec fn is_in_force(backup: Offer, at: Moment) -> Bool {
  backup.terms.backup_until is some(until) and at < until
}

pub spec fn missed_condition(deal: Deal, now: Moment) -> Bool {
  any condition in deal.conditions { deal.since + 24h * condition.days <= now }
}

pub spec fn missed_notice(deal: Deal, now: Moment) -> Bool {
  deal.notice is some(notice) and notice.due <= now
}

pub spec fn has_failed(deal: Deal, now: Moment) -> Bool {
  missed_condition(deal, now) or missed_notice(deal, now)
}

// Whether every deadline that's left in the sale is still to come.
pub spec fn is_up_to_date(sale: Sale, now: Moment) -> Bool {
  (if sale.primary is some(deal) { not has_failed(deal, now) })
    and (every backup in sale.backups {
      if backup.terms.backup_until is some(until) { now < until }
    })
    and (every offer in sale.open { now < offer.terms.sign_by })
}

// Who has the home at `now`, if nobody acts. Whenever a deal fails, the first backup that's in
// force at that moment takes over, and its own days start to count.
pub spec fn holder_at(primary: Deal?, backups: [Offer], now: Moment) -> Deal? {
  decreases backups.size

  deal = try primary
  failure = deal.failure() else return deal
  if now < failure.at { return deal }
  waiting = backups.filter(backup => is_in_force(backup, failure.at))
  holder_at(Deal(try waiting.first(), failure.at), waiting[1..], now)
}

// What has really been agreed as of `now`, however long ago the sale was saved.
pub spec fn status_at(sale: Sale, now: Moment) -> Status {
  if sale.outcome == :sold { return :sold }
  if sale.outcome == :delisted { return :delisted }
  deal = holder_at(sale.primary, sale.backups, now) else return :active
  if deal.conditions.is_empty() { return :pending }
  clause = deal.offer.terms.kick_out else return :contingent
  if deal.conditions.any(it => it.kind == clause.condition) {
    :active_kick_out
  } else {
    :contingent
  }
}
