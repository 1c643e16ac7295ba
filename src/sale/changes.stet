// The one way in which a member changes a sale.
part of sale

// All that a member can do to a sale. A new offer's `id` has to be unused.
pub type Change =
  | submit(id: Text, buyer: Text, terms: Terms)
  | act(id: Text, action: Action)
  | add_owner(owner: Text)
  | delist

// Applies the deadlines that have passed, and then makes the member's change.
pub fn Sale.change(edit self, now: Moment, member: Str, change: Change) {
  claim keeps_line(old self, self, member, now)
  claim signs_only_for(member, old self, self)
  claim asks_only_for(member, old self, self)
  claim if succeeds { notice_is_agreed(member, old self, self) }
  claim if change is not :act(_, _) { identical(line_of(self), line_at(line_of(old self), now)) }
  claim if change is not :delist { @outcome == old @outcome or @outcome == :sold }
  claim @owners
    == if succeeds and change is :add_owner(owner) and not (old @owners).has(owner) {
      old @owners + [owner]
    } else {
      old @owners
    }

  claim every id: Text {
    is_new = succeeds and change is :submit(new_id, _, _) and new_id == id
    copies(self, id) == copies(old self, id) + (if is_new { 1 } else { 0 })
  }

  // A deal's terms change only by an amendment that hasn't lapsed, and that all the others signed.
  claim if old @primary is some(deal) and not is_primary_or_past(deal.offer, self) {
    @primary is some(next)
      and takes_effect(deal.offer, next.offer)
      and is_last_to_sign(member, offer_at(deal.offer, now), @owners)
  }

  // Sound terms are taken, whatever the other offers' terms and the sellers' costs are.
  claim if change is :submit(_, _, terms)
      and old @outcome is none
      and not @owners.has(member)
      and terms.flaw(now) is none {
    succeeds or @open.size + @backups.size >= max_offers_besides_primary
  }

  // Nobody leaves a deal by withdrawing what they took for a backup or an open offer.
  claim if change is :act(_, :withdraw(some(:open | :backup))) {
    @primary?.offer == line_at(line_of(old self), now).primary?.offer
  }

  claim if change is :add_owner(owner) {
    succeeds == can_be_owner(old self, owner, now)
      and only_time_passes(old self, self, now)
      and adds_no_signature(old self, self)
  }

  @advance(now)
  @make(now, member, change)
}

// The refusal that `change` would give if it applied no deadline.
pub fn Sale.refusal_as_saved(take self, now: Moment, member: Str, change: Change) -> Refusal? {
  @make(now, member, change) catch refusal { return refusal }
  none
}

fn Sale.make(edit self, now: Moment, member: Str, change: Change) {
  claim asks_only_for(member, old self, self)
  claim if succeeds { notice_is_agreed(member, old self, self) }
  claim if change is :act(_, :withdraw(some(:open | :backup))) {
    @primary?.offer == (old @primary)?.offer
  }

  match change {
    :submit(id, buyer, terms) => @submit(now, id, member, buyer, terms)
    :act(id, action) => @apply(now, member, id, action)
    :add_owner(owner) => @add_owner(owner)
    :delist => @delist(now)
  }
}

fn Sale.submit(edit self, now: Moment, id: Str, agent: Str, buyer: Str, terms: Terms) {
  if @outcome is not none { fail Refusal.not_for_sale }
  if @owners.has(agent) { fail Refusal.own_home }
  if @open.size + @backups.size >= max_offers_besides_primary { fail Refusal.too_many_offers }
  if terms.flaw(now) is some(flaw) { fail flaw }
  @open.push(Offer(id, agent, buyer, terms))
}

// An open offer keeps its signatures, and now needs this member's too.
fn Sale.add_owner(edit self, member: Str) {
  if @outcome is not none { fail Refusal.not_for_sale }
  if @owners.has(member) { return }
  if @owners.size >= max_owners { fail Refusal.too_many_owners }

  // An accepted offer would lack their signature, and a bidder would see the other buyers' terms.
  if @primary is not none { fail Refusal.under_contract }
  if @open.any(offer => offer.agent == member) { fail Refusal.has_live_offer }
  @owners.push(member)
}
