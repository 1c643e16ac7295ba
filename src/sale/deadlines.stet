// What happens to a sale as time passes, if nobody acts.
part of sale

// Applies every deadline up to and including `now`. Each takes effect at its own time, so who gets
// the home doesn't depend on how late this is called.
pub fn Sale.advance(edit self, now: Moment) {
  claim is_up_to_date(self, now)
  claim identical(line_of(self), line_at(line_of(old self), now))
  claim @open == (old @open).filter(offer => now < offer.terms.sign_by)
  claim @outcome == old @outcome
  claim adds_no_signature(old self, self)
  claim if old @primary is some(deal) {
    @primary?.offer == offer_at(deal.offer, now) or is_past(deal.offer, self)
  }

  claim terminates

  while @primary?.failure() is some(failure) and failure.at <= now {
    decreases @backups.size + (if @primary is none { 0 } else { 1 })
    invariant adds_no_signature(old self, self)
    invariant if old @primary is some(deal) {
      identical(@primary, old @primary) or is_past(deal.offer, self)
    }

    // Ending one deal at a time leads to the same line as applying every deadline at once.
    invariant identical(line_at(line_of(self), now), line_at(line_of(old self), now))

    @end_primary(failure.ending, failure.at)
  }

  expire(edit @backups, edit @past, :promotion, now)
  expire(edit @open, edit @past, :signatures, now)
  @expire_amendments(now)
}

fn Sale.expire_amendments(edit self, now: Moment) {
  claim identical(line_of(self), without_lapsed_amendments(line_of(old self), now))
  claim adds_no_signature(old self, self)

  if edit @primary is some(deal) { deal.expire_amendment(now) }
  for edit backup in @backups { backup.expire_amendment(now) }
}

// What an offer is waiting for, which settles when it expires.
type Wait = signatures | promotion

fn Wait.deadline(self, offer: Offer) -> Moment? {
  match self {
    :signatures => offer.terms.sign_by
    :promotion => offer.terms.backup_until
  }
}

fn Wait.goes_on(self, offer: Offer, now: Moment) -> Bool {
  @deadline(offer) is some(until) and now < until
}

// Moves each offer whose wait is over to `past`.
fn expire(edit offers: List<Offer>, edit past: List<PastOffer>, wait: Wait, now: Moment) {
  claim offers == match wait {
    :signatures => (old offers).filter(offer => now < offer.terms.sign_by)
    :promotion => (old offers).filter(offer => offer.can_be_backup(now))
  }

  claim (old past).is_prefix_of(past)
  claim every id: Text {
    copies_in(offers, past, id) == copies_in(old offers, old past, id)
  }

  for done, offer in offers {
    invariant every id: Text {
      copies_in(offers[..done].filter(it => wait.goes_on(it, now)), past, id)
        == copies_in(offers[..done], old past, id)
    }

    at = wait.deadline(offer) else panic("a backup's terms say how long it will wait")
    if at <= now { past.push(PastOffer(offer, :expired, at)) }
  }

  offers.retain(offer => wait.goes_on(offer, now))
}

// The first time at which `advance` has something to do.
pub fn Sale.next_deadline(self) -> Moment? {
  claim every now: Moment {
    is_up_to_date(self, now) != (result is some(first) and first <= now)
  }

  var deadlines = @open.map(offer => offer.terms.sign_by)
  deadlines.append(@backups.filter_map(offer => offer.terms.backup_until))
  deadlines.append(@backups.filter_map(offer => offer.amendment?.terms.sign_by))
  if @primary?.offer.amendment is some(pending) { deadlines.push(pending.terms.sign_by) }
  if @primary?.failure() is some(failure) { deadlines.push(failure.at) }
  deadlines.min()
}
