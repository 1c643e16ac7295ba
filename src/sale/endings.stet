// How an offer is withdrawn, how a deal ends, and how the whole sale does.
part of sale

// ## When a deal fails

fn Sale.withdraw(edit self, now: Moment, id: Str) {
  spec was = line_of(old self)
  claim @outcome == old @outcome
  claim if (old self).find(id) is some(placed) {
    moves_without_amending(was, old @outcome, self, placed.offer.agent, now)
  }

  claim if was.primary?.offer.id == id {
    succeeds and identical(line_of(self), promoted(was, now))
  } else if was.backups.find_where(backup => backup.id == id) is some(at) {
    @backups == was.backups.without(at)
  } else {
    @backups == was.backups
  }

  if @primary is some(deal) and deal.offer.id == id {
    return @end_primary(if deal.conditions.is_empty() { :defaulted } else { :withdrawn }, now)
  }

  offer = if @backups.find_where(backup => backup.id == id) is some(at) {
    @backups.remove(at)
  } else {
    @open.remove(@open_position(id))
  }

  if edit @primary is some(deal) { deal.lift_notice_from(id) }
  @past.push(PastOffer(offer, :withdrawn, now))
}

// A late closing doesn't end the deal by itself, since it may only not have been recorded yet.
fn Sale.cancel(edit self, now: Moment, owner: Str, id: Str) {
  claim if @owners.has(owner) {
    moves_without_amending(line_of(old self), old @outcome, self, owner, now)
  }

  if now < @primary_deal(id).closing_due() { fail Refusal.not_overdue }
  if @agree(owner, :cancel, needed: @owners) { @end_primary(:canceled, now) }
}

fn Sale.end_primary(edit self, ending: Ending, at: Moment) {
  claim @primary?.offer
    == (old @backups).first_where(backup => backup.can_be_backup(at))?.without_amendment()
  claim identical(line_of(self), promoted(line_of(old self), at))
  claim adds_no_signature(old self, self)
  claim @past.size > old @past.size
  claim if old @primary is some(deal) { @past.has(PastOffer(deal.offer, ending, at)) }

  expire(edit @backups, edit @past, :promotion, at)
  deal = @primary else panic("there's a primary offer to end")
  @past.push(PastOffer(deal.offer, ending, at))
  @primary = if @backups.is_empty() { none } else { Deal(@backups.remove(0), at) }
}

// ## When the sale is over

// The home is sold once the agent and every owner have confirmed the closing.
fn Sale.close(edit self, now: Moment, party: Str, id: Str) {
  claim if (old @primary)?.offer.agent == party or @owners.has(party) {
    moves_without_amending(line_of(old self), old @outcome, self, party, now)
  }

  claim if old @primary is some(deal)
      and deal.offer.id == id
      and (party == deal.offer.agent or @owners.has(party)) {
    (@outcome is not none) == may_close(deal, @owners, party)
  }

  deal = @primary_deal(id)
  if not deal.conditions.is_empty() { fail Refusal.conditions_left }
  if @agree(party, :close, needed: @owners + [deal.offer.agent]) {
    @finish(:sold, others: :sold_to_another, at: now)
  }
}

fn Sale.delist(edit self, now: Moment) {
  if @outcome is not none { fail Refusal.not_for_sale }
  if @primary is not none { fail Refusal.under_contract }
  @finish(:delisted, others: :delisted, at: now)
}

// Closes the deal, if there is one, and ends every other offer.
fn Sale.finish(edit self, outcome: Outcome, others: Ending, at: Moment) {
  claim @outcome == outcome
  claim if old @primary is some(deal) { @past.has(PastOffer(deal.offer, :closed, at)) }

  if @primary is some(deal) { @past.push(PastOffer(deal.offer, :closed, at)) }

  @past.append((@backups + @open).map(offer => PastOffer(offer, others, at)))
  @open = []
  @backups = []
  @primary = none
  @outcome = outcome
}
