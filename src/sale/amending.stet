// Changing an accepted offer's terms.
part of sale

// Fails if the member can't amend this offer on any terms.
pub fn Sale.check_amendable(self, member: Str, id: Str) {
  _ = @live_offer(member, id)
  _ = @accepted(id)
}

fn Sale.amend(edit self, now: Moment, proposer: Str, id: Str, revision: Int, terms: Terms) {
  spec was = line_of(old self)
  claim succeeds
    == (accepted_in(was, id) is some(offer)
      and terms.flaw(now) is none
      and can_propose(was, offer, revision, terms, now))
  claim if fails { identical(self, old self) }
  claim signs_only_for(proposer, old self, self)
  claim if succeeds and accepted_in(was, id) is some(offer) and is_party(proposer, offer, self) {
    amends_line(was, self, proposer, now)
      and accepted_in(line_of(self), id) is some(next)
      and is_proposed_by(proposer, offer, next, terms)
  }

  var offer = @accepted(id)
  if terms.flaw(now) is some(flaw) { fail flaw }
  offer.amend(proposer, revision, terms)
  @check_deadlines(now, id, terms)
  @update_accepted(offer)
}

fn Sale.sign_amendment(edit self, now: Moment, signer: Str, id: Str, revision: Int) {
  spec was = line_of(old self)
  claim succeeds
    == (accepted_in(was, id) is some(offer) and can_sign_amendment(was, offer, revision, now))
  claim if fails { identical(self, old self) }
  claim signs_only_for(signer, old self, self)
  claim if succeeds and accepted_in(was, id) is some(offer) and is_party(signer, offer, self) {
    amends_line(was, self, signer, now)
      and accepted_in(line_of(self), id) is some(next)
      and is_signed_by(signer, offer, next, @owners)
  }

  var offer = @accepted(id)
  @check_deadlines(now, id, offer.pending(revision).terms)
  offer.sign_amendment(signer, revision, @owners)
  @update_accepted(offer)
}

fn Sale.decline_amendment(edit self, id: Str, revision: Int) {
  spec was = line_of(old self)
  claim succeeds == (accepted_in(was, id)?.amendment?.revision == revision)
  claim if fails { identical(self, old self) }
  claim adds_no_signature(old self, self)

  // `amends_line` needs a member and a time, and a decline depends on neither. So this is claimed
  // for all of them, which covers the ones that `apply` has.
  claim if succeeds and accepted_in(was, id) is some(offer) {
    accepted_in(line_of(self), id) == offer.without_amendment() and every party: Text {
      every now: Moment {
        if is_party(party, offer, self) { amends_line(was, self, party, now) }
      }
    }
  }

  var offer = @accepted(id)
  _ = offer.pending(revision)
  offer.discard_amendment()
  @update_accepted(offer)
}

fn Sale.accepted(self, id: Str) -> Offer {
  if @primary is some(deal) and deal.offer.id == id { return deal.offer }
  @backups.first_where(backup => backup.id == id) else fail Refusal.not_accepted
}

// Refuses terms that would end the offer as they took effect.
fn Sale.check_deadlines(self, now: Moment, id: Str, terms: Terms) {
  claim succeeds == would_go_on(line_of(self), id, terms, now)

  if @primary is some(deal) and deal.offer.id == id {
    if deal.conditions_under(terms).any(it => deal.due(it) <= now) { fail Refusal.already_due }
  } else if not terms.allows_backup(now) {
    fail Refusal.no_backup_clause
  }
}

// Puts the offer back in its own place in the line.
fn Sale.update_accepted(edit self, take offer: Offer) {
  proved require offer.is_fully_signed(@owners)
  proved require accepted_in(line_of(self), offer.id) is some(was)
    and (is_as_agreed(was, offer) or takes_effect(was, offer))
  claim accepted_in(line_of(self), (old offer).id) == old offer

  // Only the caller knows who is acting and when, and it checks both. So this is claimed for any
  // member and time that pass those checks.
  claim if accepted_in(line_of(old self), (old offer).id) is some(was) {
    every party: Text {
      every now: Moment {
        if may_amend(party, was, old offer, @owners)
            and (is_as_agreed(was, old offer)
              or would_go_on(line_of(old self), was.id, (old offer).terms, now)) {
          amends_line(line_of(old self), self, party, now)
        }
      }
    }
  }

  edit deal = @primary else panic("an accepted offer is primary, or is behind one")
  if deal.offer.id == offer.id { return deal.update(offer) }

  at = @backups.find_where(backup => backup.id == offer.id) else panic("it has been accepted")
  @backups[at] = offer
  if deal.notice is some(notice)
      and flaw_in_notice(notice, deal.offer, @backups, @costs) is not none {
    deal.lift_notice_from(notice.backup)
  }
}
