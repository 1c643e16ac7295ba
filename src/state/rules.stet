// The rules that every change to the stored data has to follow.
part of state

pub State is saved_state.Stored {
  keeps_members = true

  fn rules(before: State, after: State, edit tx: Tx) {
    guard_listings(before, after, edit tx)
    guard_approvals(before, after, edit tx)
    guard_signed_terms(before, after, edit tx)
    guard_consents(before, after, edit tx)

    // These are proved for every route and job, and never run.
    if not tx.skips_proof {
      proved require after.keeps_lines(before, tx.user_id, tx.now)
      proved require after.keeps_signatures(before, tx.user_id)
      proved require after.adds_owners_alone(before, tx.now)
      proved require if before.lists_each_parcel_once() { after.lists_each_parcel_once() }
      proved require if before.files_under_each_owner() { after.files_under_each_owner() }
      proved require if before.files_each_offer() { after.files_each_offer() }
    }
  }
}

// ## Listings

fn guard_listings(before: State, after: State, edit tx: Tx) {
  State { listings, .. } = after

  listed_by_staff =
    listings.all_changes(before.listings, (_, was, _) => was is not none or tx.role >= staff_role)
  kept_listed_by_staff = tx.keeps_rule("only staff list a home", listed_by_staff)
  proved require kept_listed_by_staff

  delisted_by_staff = listings.all_changes(before.listings, (_, was, now) => {
    now?.sale.outcome != :delisted or was?.sale.outcome == :delisted or tx.role >= staff_role
  })

  kept_delisted_by_staff = tx.keeps_rule("only staff delist a home", delisted_by_staff)
  proved require kept_delisted_by_staff

  same_home = listings.all_changes(before.listings, (_, was, now) => {
    first = was else return true
    now is some(last) and last.home == first.home and extends(first.sale.owners, last.sale.owners)
  })

  kept_same_home = tx.keeps_rule("a listing keeps its home and its owners", same_home)
  proved require kept_same_home

  added_by_staff = listings.all_changes(before.listings, (_, was, now) => {
    was is none or now?.sale.owners == was?.sale.owners or tx.role >= staff_role
  })

  kept_added_by_staff = tx.keeps_rule("only staff add an owner", added_by_staff)
  proved require kept_added_by_staff
}

// Whether everyone in the first list is still in their place in the second.
fn extends(was: [Text], now: [Text]) -> Bool { now.first_items(was.size) == was }

// ## Approvals

fn guard_approvals(before: State, after: State, edit tx: Tx) {
  State { listings, offers, approved } = after

  same_agents = approved.all_changes(before.approved, (_, _, _) => false)
  approved_by_staff = same_agents or tx.role >= staff_role
  kept_approved_by_staff = tx.keeps_rule("only staff change who is approved", approved_by_staff)
  proved require kept_approved_by_staff

  offers_stand = same_agents
    or (listings.all_changes(before.listings, (_, _, _) => false)
      and offers.all_changes(before.offers, (_, _, _) => false))
  kept_offers_stand = tx.keeps_rule("approving or suspending changes no offer", offers_stand)
  proved require kept_offers_stand

  // Staff know the sellers' costs, so no approval makes an agent of them.
  may_bid = before.approved.has(tx.user_id) and tx.role < staff_role
  bidder_is_approved = offers.all_changes(before.offers, (_, was, now) => {
    was is not none or (may_bid and now?.agent == tx.user_id)
  })

  kept_bidder_is_approved = tx.keeps_rule("only an approved agent bids", bidder_is_approved)
  proved require kept_bidder_is_approved

  // This covers an offer that's put in a sale without being filed.
  if not tx.skips_proof {
    proved require may_bid or after.adds_no_offer(before)
  }
}

// ## Signed terms

fn guard_signed_terms(before: State, after: State, edit tx: Tx) {
  State { listings, offers, .. } = after

  primary_is_kept = listings.all_changes(before.listings, (_, was, now) => {
    sale = was?.sale else return true
    deal = sale.primary else return true
    (now?.sale.primary is some(next)
        and (has_same_signed_terms(deal.offer, next.offer)
          or is_amended(deal.offer, next.offer, sale.owners, tx.user_id, tx.now)))
      or (offers.get(deal.offer.id)?.past is some(past)
        and has_same_signed_terms(deal.offer, past.offer))
  })

  tx.guard_rule(
    "a primary offer stays as it was signed until it's amended or ends",
    primary_is_kept,
  )

  own_signatures = listings.all_changes(before.listings, (_, was, now) => {
    last = now else return true
    only_signs_for(tx.user_id, was?.sale.live() else [], last.sale.live())
  })

  tx.guard_rule("nobody's signature is put on terms by someone else", own_signatures)

  // Its row may only follow its listing's owners.
  past_is_fixed = offers.all_changes(before.offers, (_, was, now) => {
    filed = was else return true
    filed.past is none
      or (listings.get(filed.listing) is some(listing)
        and now == Filed { ..filed, owners: listing.sale.owners })
  })

  tx.guard_rule("an offer that has ended never changes", past_is_fixed)

  // These two are proved as well, for data that only this service has written.
  if not tx.skips_proof {
    proved require if before.files_each_offer() { primary_is_kept }
    proved require if before.files_each_offer() { past_is_fixed }
  }
}

// Whether it's the same offer on the same signed terms, whatever amendments have been proposed.
// `promises.is_as_agreed` says more, since it compares `original_terms` too.
fn has_same_signed_terms(was: Offer, now: Offer) -> Bool {
  now.id == was.id
    and now.agent == was.agent
    and now.buyer == was.buyer
    and now.revision == was.revision
    and now.terms == was.terms
    and now.signers == was.signers
}

// Whether the pending amendment has taken effect, in time, and with every other party's signature.
fn is_amended(was: Offer, now: Offer, owners: [Text], member: Str, at: Moment) -> Bool {
  pending = was.amendment else return false
  now.id == was.id
    and now.agent == was.agent
    and now.buyer == was.buyer
    and now.revision == pending.revision
    and now.terms == pending.terms
    and at < pending.terms.sign_by
    and (was.agent == member or pending.signers.has(was.agent))
    and owners.all(owner => owner == member or pending.signers.has(owner))
}

// Whether each signature in `after` is the member's own, or was already on the very same terms.
fn only_signs_for(member: Str, before: [Placed], after: [Placed]) -> Bool {
  var positions = Map<Str, Int>()
  for at, placed in before { positions[placed.offer.id] = at }

  after.all(placed => {
    offer = placed.offer
    at = positions.get(offer.id) else return offer.signers == [member] and offer.amendment is none
    was = before[at].offer
    if not others_had_signed(member, offer.signers, offer.revision, offer.terms, was) {
      return false
    }

    pending = offer.amendment else return true
    others_had_signed(member, pending.signers, pending.revision, pending.terms, was)
  })
}

// Whether each signer but the member had signed this very revision, as the offer's own or as its
// pending amendment.
fn others_had_signed(
  member: Str,
  signers: [Text],
  revision: Int,
  terms: Terms,
  was: Offer,
) -> Bool {
  if was.revision == revision and was.terms == terms {
    signers.all(signer => signer == member or was.signers.has(signer))
  } else if was.amendment is some(pending)
      and pending.revision == revision
      and pending.terms == terms {
    signers.all(signer => signer == member or pending.signers.has(signer))
  } else {
    signers == [member]
  }
}

// ## Consents

fn guard_consents(before: State, after: State, edit tx: Tx) {
  State { listings, offers, .. } = after

  notice_has_consent = listings.all_changes(before.listings, (_, was, now) => {
    sale = now?.sale else return true
    deal = sale.primary else return true
    notice = deal.notice else return true
    (was?.sale.primary is some(earlier)
        and has_same_signed_terms(earlier.offer, deal.offer)
        and earlier.notice == notice)
      or sale.owners.all(
        owner => consents(owner, :give_notice(notice.backup), deal.offer, was, tx.user_id)
      )
  })

  kept_notice_has_consent = tx.keeps_rule("a notice has every owner's consent", notice_has_consent)
  proved require kept_notice_has_consent

  ending_has_consent = offers.all_changes(before.offers, (_, earlier, now) => {
    filed = now else return true
    past = filed.past else return true
    if past.ending is not :canceled | :closed or earlier?.past == past { return true }

    was = before.listings.get(filed.listing)
    motion: Motion = if past.ending is :closed { :close } else { :cancel }
    filed.owners.all(owner => consents(owner, motion, past.offer, was, tx.user_id))
      and (motion is :cancel or consents(filed.agent, motion, past.offer, was, tx.user_id))
  })

  tx.guard_rule("a cancellation or a closing has everyone's consent", ending_has_consent)

  own_consents = listings.all_changes(before.listings, (_, was, now) => {
    deal = now?.sale.primary else return true
    deal.consents.all((party, motion) => consents(party, motion, deal.offer, was, tx.user_id))
  })

  kept_own_consents = tx.keeps_rule("nobody's consent is given by someone else", own_consents)
  proved require kept_own_consents

  requests_stand = listings.all_changes(before.listings, (_, was, now) => {
    deal = was?.sale.primary else return true
    next = now?.sale.primary else return true
    not has_same_signed_terms(deal.offer, next.offer)
      or deal.consents.all((party, _) => party == tx.user_id or next.consents.has(party))
  })

  tx.guard_rule("nobody's request is taken back by someone else", requests_stand)
}

// Whether the party is the member who makes this change, or had already asked for this motion on
// the very same agreement.
fn consents(party: Str, motion: Motion, offer: Offer, was: Listing?, member: Str) -> Bool {
  party == member
    or (was?.sale.primary is some(deal)
      and has_same_signed_terms(deal.offer, offer)
      and deal.consents.get(party) == motion)
}
