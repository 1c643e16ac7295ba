// Every change that a route or a job makes to the stored data.
part of state

// Returns the new listing's id.
pub fn State.list_home(
  edit self,
  edit tx: Tx,
  take home: Home,
  take owners: List<Text>,
  costs: SellerCosts,
) -> Text {
  if @listings.find(it => it.parcel, parcel_key(home.parcel).utf8_lossy()) is not none {
    fail refused(:already_listed)
  }

  id = tx.new_id()
  @listings.insert(id, Listing { home, sale: Sale(owners, costs) })
  id
}

pub fn State.delist(edit self, tx: Tx, listing_id: Str) { @change_sale(tx, listing_id, :delist) }

pub fn State.add_owner(edit self, tx: Tx, listing_id: Str, member_id: Str) {
  // The member becomes an owner of this listing alone, and only if the sale allows it.
  claim @listings.differs_only_at(old @listings, listing_id)
  claim if succeeds {
    (old @listings).row(listing_id) is some(was)
      and can_be_owner(was.sale, member_id, tx.now)
      and @listings.row(listing_id) is some(now)
      and every member: Text {
        now.sale.owners.has(member) == (member == member_id or was.sale.owners.has(member))
      }
  }

  earlier = error.found(@listings.get(listing_id)).sale

  // The sale would refuse this too, but it has to come ahead of `unknown_owner`.
  if earlier.outcome is not none { fail refused(:not_for_sale) }
  check_owner_is_member(tx, member_id)

  // The sale would ignore a repeat, but every offer would then be filed under this owner twice.
  if earlier.owners.has(member_id) { return }

  @change_sale(tx, listing_id, :add_owner(member_id))
  @file_under(earlier.owners + [Text(member_id)], listing_id)
}

// Gives each of the listing's offers these owners.
fn State.file_under(edit self, owners: List<Text>, listing_id: Str) {
  claim identical(@listings, old @listings) and identical(@approved, old @approved)
  claim every id: Text {
    if (old @offers).row(id) is some(filed) and filed.listing == listing_id {
      identical(@offers.row(id), some(Filed { ..filed, owners }))
    } else {
      identical(@offers.row(id), (old @offers).row(id))
    }
  }

  ids = @offers.all_with_key(it => it.listing, listing_id).keys()
  for done, id in ids {
    invariant every other: Text {
      if (old @offers).row(other) is some(filed) and ids[..done].has(other) {
        identical(@offers.row(other), some(Filed { ..filed, owners }))
      } else {
        identical(@offers.row(other), (old @offers).row(other))
      }
    }

    _ = @offers.update(id, filed => { filed.owners = owners })
  }
}

pub fn check_owner_is_member(tx: Tx, member_id: Str) {
  if tx.members.get(member_id) is none { fail refused(:unknown_owner) }
}

pub fn State.approve(edit self, tx: Tx, member_id: Str) {
  claim @approved.differs_only_at(old @approved, member_id)
  claim if succeeds { @approved.row(member_id) is not none }

  if error.found(tx.members.get(member_id)).role >= staff_role { fail refused(:staff_cannot_bid) }

  @approved.put(member_id, Approval {})
}

pub fn State.suspend(edit self, tx: Tx, member_id: Str) {
  claim @approved.differs_only_at(old @approved, member_id)
  claim if succeeds { @approved.row(member_id) is none }

  if tx.members.get(member_id) is none { fail error.not_found() }
  @approved.remove(member_id)
}

// Returns the new offer's id.
pub fn State.submit(edit self, edit tx: Tx, listing_id: Str, buyer: Str, terms: Terms) -> Text {
  // Staff, and whoever isn't approved, get the same refusal whatever the listing and the terms.
  spec may_bid = (old @approved).row((old tx).user_id) is not none and (old tx).role < staff_role
  claim if not may_bid { fails refusal and identical(refusal, refused(:not_approved)) }

  if tx.role >= staff_role or not @approved.has(tx.user_id) { fail refused(:not_approved) }
  if @offers.count_by(it => it.listing_and_agent, (listing_id, tx.user_id))
      >= max_offers_per_agent {
    fail refused(:offer_quota)
  }

  id = tx.new_id()
  owners = error.found(@listings.get(listing_id)).sale.owners
  @offers.insert(id, Filed { listing: listing_id, agent: tx.user_id, owners })
  @change_sale(tx, listing_id, :submit(id, buyer, terms))
  id
}

pub fn State.act(edit self, tx: Tx, id: Str, action: Action) {
  // Nobody is told that an offer has ended while the store still has it as live.
  claim if refused(:ended) called {
    (old @offers).row(id) is some(filed)
      and (filed.past is not none
        or (old @listings).row(filed.listing)?.sale.find(id)?.standing is some(:past(_, _)))
  }

  filed = @live_row(tx.user_id, id) catch refusal { fail refused(refusal) }
  @change_sale(tx, filed.listing, :act(id, action))
}

// Saves what each deadline does as it passes, so that it stands even if the clock is set back.
pub fn keep_deadlines() {
  jobs.when_due(database, state => state.listings.times(it => it.deadline), pass_deadline)
}

fn pass_deadline(edit state: State, edit tx: Tx, listing_id: Str) {
  tx.allow_when_full()  // Reads wait for this change.
  var listing = error.found(state.listings.get(listing_id))
  listing.sale.advance(tx.now)
  state.save(listing_id, listing)
}

pub fn State.has_unsaved_deadline(self, now: Moment) -> Bool {
  @listings.all_by(it => it.deadline.index).through(now).limit(1).count() > 0
}

// A refusal saves nothing, not even the deadlines that were applied. So one that the saved sale
// doesn't give too could be taken back, and is withheld.
fn State.change_sale(edit self, tx: Tx, listing_id: Str, change: Change) {
  var listing = error.found(@listings.get(listing_id))
  listing.sale.change(tx.now, tx.user_id, change) catch refusal {
    saved = error.found(@listings.get(listing_id))
    is_final = saved.sale.refusal_as_saved(tx.now, tx.user_id, change) == refusal
    fail if is_final { refused(refusal) } else { withheld_refusal() }
  }

  @save(listing_id, listing)
}

// What a change fails with in place of a refusal that rests on an unsaved deadline.
pub fn withheld_refusal() -> error.Error {
  error.new(
    503,
    "A deadline has passed, and its effect hasn't been saved.",
    code: "unsaved_deadline",
  )
}

fn State.save(edit self, listing_id: Str, take listing: Listing) {
  @file_ended_offers(edit listing.sale)
  @listings.put(listing_id, listing)
}

fn State.file_ended_offers(edit self, edit sale: Sale) {
  claim identical(@listings, old @listings)
  claim @has_filed((old sale).past, old self)
  claim every id: Text { (@offers.row(id) is none) == ((old @offers).row(id) is none) }
  claim every id: Text {
    @offers.row(id)?.listing == (old @offers).row(id)?.listing
      and @offers.row(id)?.owners == (old @offers).row(id)?.owners
  }

  claim identical(line_of(sale), line_of(old sale)) and sale.outcome == old sale.outcome
  claim every id: Text {
    copies(sale, id) == copies(old sale, id) - (old sale).past.count(past => past.offer.id == id)
  }

  claim every offer: Offer {
    if is_primary_or_past(offer, old sale) and copies(old sale, offer.id) <= 1 {
      (sale.primary is some(deal) and has_same_signed_terms(offer, deal.offer))
        or (@offers.row(offer.id)?.past is some(past) and has_same_signed_terms(offer, past.offer))
    }
  }

  ended = sale.take_past()
  for past in ended {
    is_filed = @offers.update(past.offer.id, filed => { filed.past = past })
    if not is_filed { panic("every offer is filed when it's submitted") }
  }
}
