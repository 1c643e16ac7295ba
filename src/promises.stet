// The words in which the claims about a sale are written. Nothing here is built into the server.
//
// These come from README.md and NOTES.md. A slip in code that they called would change them too, so
// they call only `Deal.new`, `Deal.failure` and `Terms.net_cents`, whose own claims are exact.
import ./deal { Deal, Motion, Notice }
import ./offer { Offer }
import ./sale { Outcome, PastOffer, Sale, Status }
import ./terms { ConditionKind, SellerCosts, Terms }

// ## Deadlines

// Whether the buyer is still willing to wait as a backup.
pub spec fn is_in_force(backup: Offer, at: Moment) -> Bool {
  backup.terms.backup_until is some(until) and at < until
}

pub spec fn missed_condition(deal: Deal, now: Moment) -> Bool {
  any condition in deal.conditions { deal.since + 24h * condition.days <= now }
}

spec fn missed_notice(deal: Deal, now: Moment) -> Bool {
  deal.notice is some(notice) and notice.due <= now
}

pub spec fn has_failed(deal: Deal, now: Moment) -> Bool {
  missed_condition(deal, now) or missed_notice(deal, now)
}

spec fn amendment_has_lapsed(offer: Offer, now: Moment) -> Bool {
  offer.amendment is some(pending) and pending.terms.sign_by <= now
}

pub spec fn offer_at(offer: Offer, now: Moment) -> Offer {
  if amendment_has_lapsed(offer, now) { offer.without_amendment() } else { offer }
}

spec fn deal_at(deal: Deal, now: Moment) -> Deal {
  if amendment_has_lapsed(deal.offer, now) { deal.without_amendment() } else { deal }
}

// Whether every deadline that's left in the sale is still to come.
pub spec fn is_up_to_date(sale: Sale, now: Moment) -> Bool {
  (if sale.primary is some(deal) {
    not has_failed(deal, now) and not amendment_has_lapsed(deal.offer, now)
  })
    and (every backup in sale.backups { not amendment_has_lapsed(backup, now) })
    and (every backup in sale.backups {
      if backup.terms.backup_until is some(until) { now < until }
    })
    and (every offer in sale.open { now < offer.terms.sign_by })
}

// The accepted offers: the one that has the home, and those that wait for it, by rank.
pub spec data Line { primary: Deal?, backups: List<Offer> }

pub spec fn line_of(sale: Sale) -> Line { Line { primary: sale.primary, backups: sale.backups } }

pub spec fn in_force(backups: [Offer], at: Moment) -> [Offer] {
  backups.filter(backup => is_in_force(backup, at))
}

// The line once its deal has ended. The first backup that's in force at that moment takes over, its
// own days start to count, and the rest keep their order.
pub spec fn promoted(line: Line, at: Moment) -> Line {
  waiting = in_force(line.backups, at)
  next = waiting.first() else return Line { primary: none, backups: [] }
  Line { primary: Deal(next, at), backups: waiting[1..] }
}

pub spec fn without_lapsed_amendments(line: Line, now: Moment) -> Line {
  Line {
    primary: line.primary.map(deal => deal_at(deal, now)),
    backups: line.backups.map(backup => offer_at(backup, now)),
  }
}

// The line at `now`, if nobody acts.
pub spec fn line_at(line: Line, now: Moment) -> Line {
  decreases line.backups.size + (if line.primary is none { 0 } else { 1 })
  claim if result.primary is some(deal) {
    (line.primary is some(first) and identical(deal, deal_at(first, now)))
      or (deal.notice is none and deal.consents.is_empty())
  }

  if line.primary?.failure() is some(failure) and failure.at <= now {
    return line_at(promoted(line, failure.at), now)
  }

  without_lapsed_amendments(Line { ..line, backups: in_force(line.backups, now) }, now)
}

// However many deals fail, the backups that are still in force keep their order, and only leave
// from the front of the line.
pub proof fn deadlines_keep_the_order(line: Line, now: Moment) {
  decreases line.backups.size + (if line.primary is none { 0 } else { 1 })

  spec (waiting, left) = (in_force(line.backups, now), line_at(line, now).backups)
  claim left.size <= waiting.size
    and left == waiting[waiting.size - left.size..].map(backup => offer_at(backup, now))

  if line.primary?.failure() is some(failure) and failure.at <= now {
    deadlines_keep_the_order(promoted(line, failure.at), now)
    lapsed_backups_stay_lapsed(line.backups, failure.at, now)
  }
}

proof fn lapsed_backups_stay_lapsed(backups: [Offer], earlier: Moment, now: Moment) {
  require earlier <= now
  claim identical(in_force(in_force(backups, earlier), now), in_force(backups, now))
}

// The live offers are just as they'd be if nobody had acted, and so are the costs and the outcome.
pub spec fn only_time_passes(before: Sale, after: Sale, now: Moment) -> Bool {
  identical(line_of(after), line_at(line_of(before), now))
    and after.open == before.open.filter(offer => now < offer.terms.sign_by)
    and after.costs == before.costs
    and after.outcome == before.outcome
}

// What has really been agreed as of `now`, however long ago the sale was saved.
pub spec fn status_at(sale: Sale, now: Moment) -> Status {
  if sale.outcome == :sold { return :sold }
  if sale.outcome == :delisted { return :delisted }
  deal = line_at(line_of(sale), now).primary else return :active
  if deal.conditions.is_empty() { return :pending }
  if can_be_kicked_out(deal) { :active_kick_out } else { :contingent }
}

spec fn can_be_kicked_out(deal: Deal) -> Bool {
  deal.offer.terms.kick_out is some(clause)
    and deal.conditions.any(it => it.kind == clause.condition)
}

// ## What a member may do

pub spec fn is_party(member: Str, offer: Offer, sale: Sale) -> Bool {
  member == offer.agent or sale.owners.has(member)
}

pub spec fn can_be_owner(sale: Sale, member: Str, now: Moment) -> Bool {
  sale.outcome is none
    and (sale.owners.has(member)
      or (sale.owners.size < 20
        and line_at(line_of(sale), now).primary is none
        and every offer in sale.open { offer.agent != member or offer.terms.sign_by <= now }))
}

// A last signature can't make a backup of a buyer who isn't willing to be one.
pub spec fn can_sign(sale: Sale, offer: Offer, member: Str, now: Moment) -> Bool {
  sale.primary is none
    or is_in_force(offer, now)
    or any party in sale.owners + [offer.agent] { party != member and not offer.signers.has(party) }
}

// Whether each party has asked for this. The member who's acting is asking for it now.
pub spec fn all_agree(parties: [Text], motion: Motion, deal: Deal, member: Str) -> Bool {
  parties.has(member)
    and every party in parties { party == member or deal.consents.get(party) == motion }
}

pub spec fn may_cancel(deal: Deal, owners: [Text], member: Str, now: Moment) -> Bool {
  deal.since + 24h * deal.offer.terms.closing_days <= now
    and all_agree(owners, :cancel, deal, member)
}

pub spec fn may_close(deal: Deal, owners: [Text], member: Str) -> Bool {
  deal.conditions.is_empty() and all_agree(owners + [deal.offer.agent], :close, deal, member)
}

// Anyone else's request had already been made, and on these very terms.
pub spec fn asks_only_for(member: Str, before: Sale, after: Sale) -> Bool {
  deal = after.primary else return true
  every party, motion in deal.consents {
    party == member
      or (before.primary is some(earlier)
        and is_as_agreed(earlier.offer, deal.offer)
        and earlier.consents.get(party) == motion)
  }
}

// Each other owner had already asked for a new notice, and on this very deal.
pub spec fn notice_is_agreed(member: Str, before: Sale, after: Sale) -> Bool {
  deal = after.primary else return true
  notice = deal.notice else return true
  if before.primary is some(earlier) and is_as_agreed(earlier.offer, deal.offer) {
    earlier.notice == notice
      or all_agree(after.owners, :give_notice(notice.backup), earlier, member)
  } else {
    every owner in after.owners { owner == member }
  }
}

// The member is left with no request, and the rest of the sale is as it was.
pub spec fn takes_back(member: Str, before: Sale, after: Sale) -> Bool {
  deal = before.primary else return false
  next = after.primary else return false
  (every party: Text {
    next.consents.get(party) == if party == member { none } else { deal.consents.get(party) }
  })
    and (next.offer, next.since, next.conditions, next.notice)
      == (deal.offer, deal.since, deal.conditions, deal.notice)
    and (after.open, after.backups, after.past) == (before.open, before.backups, before.past)
}

pub spec fn is_stronger(backup: Offer, primary: Offer, costs: SellerCosts) -> Bool {
  backup.terms.net_cents(costs) > primary.terms.net_cents(costs)
}

// Whether this backup can force the buyer to choose. It has to outlast the notice, and whoever took
// over before then would have to leave the sellers more.
pub spec fn can_force_choice(sale: Sale, backup: Str, now: Moment) -> Bool {
  deal = sale.primary else return false
  clause = deal.offer.terms.kick_out else return false
  at = sale.backups.find_where(it => it.id == backup) else return false
  can_be_kicked_out(deal)
    and deal.notice is none
    and is_in_force(sale.backups[at], now + 1h * clause.hours)
    and every heir in sale.backups[..at + 1] { is_stronger(heir, deal.offer, sale.costs) }
}

// The deadlines are applied, and then the member makes at most one move.
pub spec fn keeps_line(before: Sale, after: Sale, member: Str, now: Moment) -> Bool {
  was = line_at(line_of(before), now)
  moves_without_amending(was, before.outcome, after, member, now)
    or amends_line(was, after, member, now)
}

// All that one member can do to the accepted offers, apart from amending. The deal goes on, or the
// next backup takes over from it, or the home is sold.
pub spec fn moves_without_amending(
  was: Line,
  outcome: Outcome?,
  after: Sale,
  member: Str,
  now: Moment,
) -> Bool {
  deal = was.primary else return starts_line(outcome, after, now)
  if after.outcome is not none {
    return after.outcome == :sold and may_close(deal, after.owners, member)
  }

  may_end = member == deal.offer.agent or may_cancel(deal, after.owners, member, now)
  (may_end and identical(line_of(after), promoted(was, now)))
    or (after.primary is some(next)
      and goes_on(deal, next, member)
      and keeps_notice(was, after, member, now)
      and keeps_ranks(was.backups, after.backups, member))
}

// With no deal, an offer may become primary, or the home may be delisted. It can't be sold.
spec fn starts_line(outcome: Outcome?, after: Sale, now: Moment) -> Bool {
  after.backups.is_empty()
    and (if after.primary is some(deal) { identical(deal, Deal(deal.offer, now)) })
    and (after.outcome == outcome or (outcome is none and after.outcome == :delisted))
}

// Nobody can move a deadline, only the buyer can drop a condition, and each party speaks only for
// themselves. A pending amendment lapses just when a notice is served.
spec fn goes_on(deal: Deal, next: Deal, member: Str) -> Bool {
  is_served = deal.notice is none and next.notice is not none
  next.offer == (if is_served { deal.offer.without_amendment() } else { deal.offer })
    and next.since == deal.since
    and (every condition in next.conditions { deal.conditions.has(condition) })
    and (next.conditions == deal.conditions or member == deal.offer.agent)
    and every party: Text {
      party == member or next.consents.get(party) == deal.consents.get(party)
    }
}

// A notice is served only by all the owners, and for all the agreed hours. It then stands as it is,
// until the buyer drops the condition or the backup withdraws.
spec fn keeps_notice(was: Line, after: Sale, member: Str, now: Moment) -> Bool {
  deal = was.primary else return true
  match (deal.notice, after.primary?.notice) {
    (none, none) => true
    (none, some(served)) => all_agree(after.owners, :give_notice(served.backup), deal, member)
      and deal.offer.terms.kick_out is some(clause)
      and served.due == now + 1h * clause.hours
    (some(running), some(notice)) => notice == running
    (some(running), none) => (after.primary is some(next) and not can_be_kicked_out(next))
      or any at, backup in was.backups {
        backup.id == running.backup and after.backups == was.backups.without(at)
      }
  }
}

// One backup may join at the end, or be withdrawn by its own agent. Nothing else moves.
spec fn keeps_ranks(was: [Offer], backups: [Offer], member: Str) -> Bool {
  backups == was
    or (backups.size == was.size + 1 and was.is_prefix_of(backups))
    or any at, backup in was { backup.agent == member and backups == was.without(at) }
}

// ## Amendments

spec fn is_same_offer(offer: Offer, next: Offer) -> Bool {
  next.id == offer.id and next.agent == offer.agent and next.buyer == offer.buyer
}

// Whether what was signed is unchanged, whatever has been proposed.
pub spec fn is_as_agreed(offer: Offer, next: Offer) -> Bool {
  is_same_offer(offer, next)
    and next.revision == offer.revision
    and next.terms == offer.terms
    and next.signers == offer.signers
    and next.original_terms == offer.original_terms
}

pub spec fn takes_effect(offer: Offer, next: Offer) -> Bool {
  pending = offer.amendment else return false
  is_same_offer(offer, next)
    and next.revision == pending.revision
    and next.terms == pending.terms
    and next.amendment is none
    and next.original_terms == (offer.original_terms else offer.terms)
}

// These terms are now pending, under a new number, and with only the member's signature.
pub spec fn is_proposed_by(member: Str, offer: Offer, next: Offer, terms: Terms) -> Bool {
  is_as_agreed(offer, next)
    and next.amendment is some(pending)
    and pending.revision > max(offer.revision, offer.last_amendment)
    and pending.terms == terms
    and pending.signers == [member]
}

// Whether every other party has signed the pending amendment.
pub spec fn is_last_to_sign(member: Str, offer: Offer, owners: [Text]) -> Bool {
  pending = offer.amendment else return false
  (offer.agent == member or pending.signers.has(offer.agent))
    and every owner in owners { owner == member or pending.signers.has(owner) }
}

// The member's signature is added to the pending amendment, which takes effect if it's the last.
pub spec fn is_signed_by(member: Str, offer: Offer, next: Offer, owners: [Text]) -> Bool {
  pending = offer.amendment else return false
  if is_last_to_sign(member, offer, owners) {
    return takes_effect(offer, next) and adds_signer(member, pending.signers, next.signers)
  }

  is_as_agreed(offer, next)
    and next.amendment is some(signed)
    and signed.revision == pending.revision
    and signed.terms == pending.terms
    and adds_signer(member, pending.signers, signed.signers)
}

spec fn adds_signer(member: Str, before: [Text], after: [Text]) -> Bool {
  every party: Text { after.has(party) == (party == member or before.has(party)) }
}

pub spec fn accepted_in(line: Line, id: Str) -> Offer? {
  if line.primary?.offer.id == id {
    line.primary?.offer
  } else {
    line.backups.first_where(backup => backup.id == id)
  }
}

// Whether this accepted offer would still be live, if it had these terms now.
pub spec fn would_go_on(line: Line, id: Str, terms: Terms, now: Moment) -> Bool {
  if line.primary is some(deal) and deal.offer.id == id {
    return every condition in terms.conditions {
      if is_left(deal, condition.kind) { now < deal.since + 24h * condition.days }
    }
  }

  terms.backup_until is some(until) and now < until
}

spec fn is_left(deal: Deal, kind: ConditionKind) -> Bool {
  deal.conditions.any(it => it.kind == kind)
}

pub spec fn can_propose(
  line: Line,
  offer: Offer,
  revision: Int,
  terms: Terms,
  now: Moment,
) -> Bool {
  revision == (offer.amendment?.revision else offer.revision)
    and (every condition in terms.conditions {
      offer.terms.conditions.any(it => it.kind == condition.kind)
    })
    and would_go_on(line, offer.id, terms, now)
}

pub spec fn can_sign_amendment(line: Line, offer: Offer, revision: Int, now: Moment) -> Bool {
  offer.amendment is some(pending)
    and pending.revision == revision
    and would_go_on(line, offer.id, pending.terms, now)
}

// A party acts on one offer's amendment. That offer stays in its place, and the others as they are.
pub spec fn amends_line(was: Line, after: Sale, member: Str, now: Moment) -> Bool {
  deal = was.primary else return false
  next = after.primary else return false
  if after.outcome is not none { return false }
  stands =
    deal.notice is some(notice) and notice_stands(notice, deal.offer, after.backups, after.costs)
  (after.backups == was.backups
      and may_amend(member, deal.offer, next.offer, after.owners)
      and follows_terms(deal, next, now))
    or (amends_backup(was.backups, after, member, now)
      and next.offer == deal.offer
      and keeps_progress(deal, next)
      and next.notice == if stands { deal.notice } else { none })
}

// Terms change only by the very amendment that every other party has signed.
pub spec fn may_amend(member: Str, offer: Offer, next: Offer, owners: [Text]) -> Bool {
  (member == offer.agent or owners.has(member))
    and (is_as_agreed(offer, next)
      or (is_last_to_sign(member, offer, owners) and takes_effect(offer, next)))
}

spec fn keeps_progress(deal: Deal, next: Deal) -> Bool {
  next.since == deal.since
    and next.conditions == deal.conditions
    and identical(next.consents, deal.consents)
}

// Until the terms change, nothing else does. New ones bring no condition back, leave none that's
// due, and clear the notice and the requests.
spec fn follows_terms(deal: Deal, next: Deal, now: Moment) -> Bool {
  if is_as_agreed(deal.offer, next.offer) {
    return keeps_progress(deal, next) and next.notice == deal.notice
  }

  next.since == deal.since
    and next.conditions == next.offer.terms.conditions.filter(it => is_left(deal, it.kind))
    and not missed_condition(next, now)
    and next.notice is none
    and next.consents.is_empty()
}

spec fn amends_backup(was: [Offer], after: Sale, member: Str, now: Moment) -> Bool {
  any at, backup in was {
    after.backups.get(at) is some(next)
      and after.backups == was.with_item_at(at, next)
      and may_amend(member, backup, next, after.owners)
      and (is_as_agreed(backup, next) or is_in_force(next, now))
  }
}

// Whether the backup that the notice names outlasts it, and is stronger, as is each one ahead of
// it.
pub spec fn notice_stands(
  notice: Notice,
  primary: Offer,
  backups: [Offer],
  costs: SellerCosts,
) -> Bool {
  at = backups.find_where(it => it.id == notice.backup) else return false
  is_in_force(backups[at], notice.due)
    and every heir in backups[..at + 1] { is_stronger(heir, primary, costs) }
}

// ## Signatures

spec data Signature { party: Text, offer: Text, revision: Int, terms: Terms }

spec fn bears(offer: Offer, signature: Signature) -> Bool {
  offer.id == signature.offer
    and (is_on(signature, offer.revision, offer.terms, offer.signers)
      or (offer.amendment is some(pending)
        and is_on(signature, pending.revision, pending.terms, pending.signers)))
}

spec fn is_on(signature: Signature, revision: Int, terms: Terms, signers: [Text]) -> Bool {
  revision == signature.revision and terms == signature.terms and signers.has(signature.party)
}

// Whether it's on an offer that's still live, or on its pending amendment.
spec fn has_signature(sale: Sale, signature: Signature) -> Bool {
  (sale.primary is some(deal) and bears(deal.offer, signature))
    or (any backup in sale.backups { bears(backup, signature) })
    or (any offer in sale.open { bears(offer, signature) })
}

pub spec fn adds_no_signature(before: Sale, after: Sale) -> Bool {
  every signature: Signature {
    if has_signature(after, signature) { has_signature(before, signature) }
  }
}

// Anyone else's signature was already on the very same revision and terms.
pub spec fn signs_only_for(member: Str, before: Sale, after: Sale) -> Bool {
  every signature: Signature {
    if has_signature(after, signature) {
      signature.party == member or has_signature(before, signature)
    }
  }
}

// ## Keeping track of offers

// In how many places the sale has an offer with this id.
pub spec fn copies(sale: Sale, id: Str) -> Int {
  (if sale.primary?.offer.id == id { 1 } else { 0 })
    + copies_in(sale.backups + sale.open, sale.past, id)
}

pub spec fn copies_in(live: [Offer], past: [PastOffer], id: Str) -> Int {
  live.count(offer => offer.id == id) + past.count(ended => ended.offer.id == id)
}

// Whether this offer, as it was signed, is the primary one or is among those that have ended.
pub spec fn is_primary_or_past(offer: Offer, sale: Sale) -> Bool {
  (sale.primary is some(deal) and is_as_agreed(offer, deal.offer)) or is_past(offer, sale)
}

pub spec fn is_past(offer: Offer, sale: Sale) -> Bool {
  sale.past.any(past => is_as_agreed(offer, past.offer))
}
