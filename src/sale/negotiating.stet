// Signing, countering and rejecting an open offer.
part of sale

fn Sale.open_position(self, id: Str) -> Size {
  @open.find_where(offer => offer.id == id) else fail Refusal.not_open
}

// The last signature accepts the offer.
fn Sale.sign(edit self, now: Moment, signer: Str, id: Str, revision: Int) {
  claim signs_only_for(signer, old self, self)
  claim moves_without_amending(line_of(old self), old @outcome, self, signer, now)

  // The latest terms can always be signed, unless that would make a backup of an unwilling buyer.
  claim if (old @open).first_where(offer => offer.id == id) is some(offer)
      and offer.revision == revision {
    is_last = every party in @owners + [offer.agent] { party == signer or offer.signers.has(party) }
    succeeds == (not is_last or old @primary is none or is_in_force(offer, now))
      and (@open.size < old @open.size) == (succeeds and is_last)
  }

  // An offer that's accepted leaves the negotiations, and goes behind every other accepted offer.
  claim if @open.size == old @open.size {
    identical(line_of(self), line_of(old self))
  } else if old @primary is none {
    @primary is some(deal) and deal.offer.id == id and deal.since == now and @backups.is_empty()
  } else {
    @backups.last() is some(last)
      and last.id == id
      and @backups == old @backups + [last]
      and identical(@primary, old @primary)
  }

  at = @open_position(id)
  var offer = copy @open[at]
  offer.sign(signer, revision)
  if not offer.is_fully_signed(@owners) {
    @open[at] = offer
    return
  }

  if @primary is none {
    @primary = Deal(offer, now)
  } else {
    if not offer.can_be_backup(now) { fail Refusal.no_backup_clause }
    @backups.push(offer)
  }

  _ = @open.remove(at)
}

fn Sale.counter(edit self, now: Moment, proposer: Str, id: Str, revision: Int, take terms: Terms) {
  claim signs_only_for(proposer, old self, self)
  claim succeeds
    == ((old @open).first_where(offer => offer.id == id)?.revision == revision
      and (old terms).flaw(now) is none)

  at = @open_position(id)
  if terms.flaw(now) is some(flaw) { fail flaw }
  @open[at].counter(proposer, revision, terms)
}

fn Sale.reject(edit self, now: Moment, id: Str, revision: Int) {
  at = @open_position(id)
  @open[at].check_revision(revision)
  @past.push(PastOffer(@open.remove(at), :rejected, now))
}
