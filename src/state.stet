// The stored data, and the rules that every change to it has to follow.
part access, invariants

import error
import server/http { SignedIn }
import server/jobs
import server/saved_state { Tx }
import server/store
import ./deal { Motion }
import ./money { Price }
import ./offer { Offer }
import ./paging { PageSize }
import ./promises {
  can_be_owner, copies, is_primary_or_past, keeps_line, line_of, only_time_passes, signs_only_for,
  status_at,
}
import ./refusal { Refusal }
import ./sale { Action, Change, PastOffer, Placed, Sale }
import ./terms { SellerCosts, Terms }
import ./view { Comparison, ListingView, OfferView }

pub const staff_role = 1

// How many offers one agent may ever make on one listing.
const max_offers_per_agent = 20

pub type Parcel = Text
  where it.size <= 64 and not parcel_key(it).is_empty() and it.is_ascii(),
    "must be up to 64 ASCII characters, with a letter or a digit"

pub type Address = Text where not it.is_blank() and it.char_count() <= 200

// A parcel number is written in many ways, so "12-345 a" and "12345A" are the same home.
fn parcel_key(parcel: Str) -> List<u8> {
  parcel.bytes.filter(byte => byte.is_letter() or byte.is_digit()).lower_ascii()
}

pub data Home { parcel: Parcel, address: Address, asking_cents: Price }

data Listing { home: Home, sale: Sale }
data ListingIndexes { parcel: store.Index<Text>, deadline: store.Due }

ListingIndexes is store.Indexes<Text, Listing> {
  fn add_keys(edit self, _id: Text, listing: Listing) {
    // With two listings, one home could have two primary offers.
    if listing.sale.outcome is none {
      @parcel.add_unique(parcel_key(listing.home.parcel).utf8_lossy())
    }

    @deadline.add(listing.sale.next_deadline())
  }
}

// Every offer has one of these. While it's live, the offer itself is in its listing's Sale, so that
// one row settles which is primary. It moves to `past` when it ends. `owners` are the listing's
// present ones, even after that.
data Filed { listing: Text, agent: Text, owners: List<Text>, past: PastOffer? = none }

data FiledIndexes {
  party: store.Index<Text>,
  listing: store.Index<Text>,
  listing_and_agent: store.Index<(Text, Text)>,
}

FiledIndexes is store.Indexes<Text, Filed> {
  fn add_keys(edit self, _id: Text, filed: Filed) {
    claim every key: Text {
      @listing.has(key) == ((old @listing).has(key) or key == filed.listing)
    }

    @listing.add(filed.listing)
    @listing_and_agent.add((filed.listing, filed.agent))
    @party.add(filed.agent)
    for owner in filed.owners { @party.add(owner) }
  }
}

// A member has one of these, under their id, from when staff approve them until they're suspended.
data Approval {}

pub type State {
  listings: store.Table<Text, Listing, store.InMemory, ListingIndexes> = store.Table(),
  offers: store.Table<Text, Filed, store.InMemory, FiledIndexes> = store.Table(),
  approved: store.Table<Text, Approval> = store.Table(),
}

pub State is store.Tables

pub const database = saved_state.Database<State>.new()

pub State is saved_state.Stored {
  keeps_members = true

  fn rules(before: State, after: State, edit tx: Tx) {
    State { listings, offers, approved } = after

    listed_by_staff =
      listings.all_changes(before.listings, (_, was, _) => was is not none or tx.role >= staff_role)
    kept_listed_by_staff = tx.keeps_rule("only staff list a home", listed_by_staff)
    proved require kept_listed_by_staff

    delisted_by_staff = listings.all_changes(before.listings, (_, was, now) => {
      now?.sale.outcome != :delisted or was?.sale.outcome == :delisted or tx.role >= staff_role
    })

    kept_delisted_by_staff = tx.keeps_rule("only staff delist a home", delisted_by_staff)
    proved require kept_delisted_by_staff

    same_agents = approved.all_changes(before.approved, (_, _, _) => false)
    approved_by_staff = same_agents or tx.role >= staff_role
    kept_approved_by_staff = tx.keeps_rule("only staff change who is approved", approved_by_staff)
    proved require kept_approved_by_staff

    offers_stand = same_agents
      or (listings.all_changes(before.listings, (_, _, _) => false)
        and offers.all_changes(before.offers, (_, _, _) => false))
    kept_offers_stand = tx.keeps_rule("approving or suspending changes no offer", offers_stand)
    proved require kept_offers_stand

    // Staff know the sellers' costs, so no approval makes an agent of them.
    may_bid = before.approved.has(tx.user_id) and tx.role < staff_role
    bidder_is_approved = offers.all_changes(before.offers, (_, was, now) => {
      was is not none or (may_bid and now?.agent == tx.user_id)
    })

    kept_bidder_is_approved = tx.keeps_rule("only an approved agent bids", bidder_is_approved)
    proved require kept_bidder_is_approved

    same_home = listings.all_changes(before.listings, (_, was, now) => {
      first = was else return true
      now is some(last) and last.home == first.home and extends(first.sale.owners, last.sale.owners)
    })

    kept_same_home = tx.keeps_rule("a listing keeps its home and its owners", same_home)
    proved require kept_same_home

    added_by_staff = listings.all_changes(before.listings, (_, was, now) => {
      was is none or now?.sale.owners == was?.sale.owners or tx.role >= staff_role
    })

    kept_added_by_staff = tx.keeps_rule("only staff add an owner", added_by_staff)
    proved require kept_added_by_staff

    primary_is_kept = listings.all_changes(before.listings, (_, was, now) => {
      sale = was?.sale else return true
      deal = sale.primary else return true
      (now?.sale.primary is some(next)
          and (has_same_signed_terms(deal.offer, next.offer)
            or is_amended(deal.offer, next.offer, sale.owners, tx.user_id, tx.now)))
        or (offers.get(deal.offer.id)?.past is some(past)
          and has_same_signed_terms(deal.offer, past.offer))
    })

    tx.guard_rule(
      "a primary offer stays as it was signed until it's amended or ends",
      primary_is_kept,
    )

    own_signatures = listings.all_changes(before.listings, (_, was, now) => {
      last = now else return true
      only_signs_for(tx.user_id, was?.sale.live() else [], last.sale.live())
    })

    tx.guard_rule("nobody's signature is put on terms by someone else", own_signatures)

    notice_is_agreed = listings.all_changes(before.listings, (_, was, now) => {
      sale = now?.sale else return true
      deal = sale.primary else return true
      notice = deal.notice else return true
      (was?.sale.primary is some(earlier)
          and has_same_signed_terms(earlier.offer, deal.offer)
          and earlier.notice == notice)
        or sale.owners.all(
          owner => consents(owner, :give_notice(notice.backup), deal.offer, was, tx.user_id)
        )
    })

    kept_notice_is_agreed = tx.keeps_rule("a notice has every owner's consent", notice_is_agreed)
    proved require kept_notice_is_agreed

    ending_is_agreed = offers.all_changes(before.offers, (_, earlier, now) => {
      filed = now else return true
      past = filed.past else return true
      if past.ending is not :canceled | :closed or earlier?.past == past { return true }

      was = before.listings.get(filed.listing)
      motion: Motion = if past.ending is :closed { :close } else { :cancel }
      filed.owners.all(owner => consents(owner, motion, past.offer, was, tx.user_id))
        and (motion is :cancel or consents(filed.agent, motion, past.offer, was, tx.user_id))
    })

    tx.guard_rule("a cancellation or a closing has everyone's consent", ending_is_agreed)

    own_consents = listings.all_changes(before.listings, (_, was, now) => {
      deal = now?.sale.primary else return true
      deal.consents.all((party, motion) => consents(party, motion, deal.offer, was, tx.user_id))
    })

    kept_own_consents = tx.keeps_rule("nobody's consent is given by someone else", own_consents)
    proved require kept_own_consents

    requests_stand = listings.all_changes(before.listings, (_, was, now) => {
      deal = was?.sale.primary else return true
      next = now?.sale.primary else return true
      not has_same_signed_terms(deal.offer, next.offer)
        or deal.consents.all((party, _) => party == tx.user_id or next.consents.has(party))
    })

    tx.guard_rule("nobody's request is taken back by someone else", requests_stand)

    // Its row may only follow its listing's owners.
    past_is_fixed = offers.all_changes(before.offers, (_, was, now) => {
      filed = was else return true
      filed.past is none
        or (listings.get(filed.listing) is some(listing)
          and now == Filed { ..filed, owners: listing.sale.owners })
    })

    tx.guard_rule("an offer that has ended never changes", past_is_fixed)

    // These are proved for every route and job, and never run. The last two prove rules from above.
    if not tx.skips_proof {
      proved require after.keeps_lines(before, tx.user_id, tx.now)
      proved require after.keeps_signatures(before, tx.user_id)
      proved require after.adds_owners_alone(before, tx.now)
      proved require may_bid or after.adds_no_offer(before)
      proved require if before.lists_each_parcel_once() { after.lists_each_parcel_once() }
      proved require if before.files_under_each_owner() { after.files_under_each_owner() }
      proved require if before.files_each_offer() { after.files_each_offer() }
      proved require if before.files_each_offer() { primary_is_kept }
      proved require if before.files_each_offer() { past_is_fixed }
    }
  }
}

// Whether everyone in the first list is still in their place in the second.
fn extends(was: [Text], now: [Text]) -> Bool { now.first_items(was.size) == was }

// Whether it's the same offer on the same signed terms, whatever amendments have been proposed.
// `promises.is_as_agreed` says more, since it compares `original_terms` too.
fn has_same_signed_terms(was: Offer, now: Offer) -> Bool {
  now.id == was.id
    and now.agent == was.agent
    and now.buyer == was.buyer
    and now.revision == was.revision
    and now.terms == was.terms
    and now.signers == was.signers
}

// Whether the pending amendment has taken effect, in time, and with every other party's signature.
fn is_amended(was: Offer, now: Offer, owners: [Text], member: Str, at: Moment) -> Bool {
  pending = was.amendment else return false
  now.id == was.id
    and now.agent == was.agent
    and now.buyer == was.buyer
    and now.revision == pending.revision
    and now.terms == pending.terms
    and at < pending.terms.sign_by
    and (was.agent == member or pending.signers.has(was.agent))
    and owners.all(owner => owner == member or pending.signers.has(owner))
}

// Whether each signature in `after` is the member's own, or was already on the very same terms.
fn only_signs_for(member: Str, before: [Placed], after: [Placed]) -> Bool {
  var positions = Map<Str, Int>()
  for at, placed in before { positions[placed.offer.id] = at }

  after.all(placed => {
    offer = placed.offer
    at = positions.get(offer.id) else return offer.signers == [member] and offer.amendment is none
    was = before[at].offer
    if not others_had_signed(member, offer.signers, offer.revision, offer.terms, was) {
      return false
    }

    pending = offer.amendment else return true
    others_had_signed(member, pending.signers, pending.revision, pending.terms, was)
  })
}

// Whether each signer but the member had signed this very revision, as the offer's own or as its
// pending amendment.
fn others_had_signed(
  member: Str,
  signers: [Text],
  revision: Int,
  terms: Terms,
  was: Offer,
) -> Bool {
  if was.revision == revision and was.terms == terms {
    signers.all(signer => signer == member or was.signers.has(signer))
  } else if was.amendment is some(pending)
      and pending.revision == revision
      and pending.terms == terms {
    signers.all(signer => signer == member or pending.signers.has(signer))
  } else {
    signers == [member]
  }
}

// Whether the party is the member who makes this change, or had already asked for this motion on
// the very same agreement.
fn consents(party: Str, motion: Motion, offer: Offer, was: Listing?, member: Str) -> Bool {
  party == member
    or (was?.sale.primary is some(deal)
      and has_same_signed_terms(deal.offer, offer)
      and deal.consents.get(party) == motion)
}

// Returns the new listing's id.
pub fn State.list_home(
  edit self,
  edit tx: Tx,
  take home: Home,
  take owners: List<Text>,
  costs: SellerCosts,
) -> Text {
  if @listings.find(it => it.parcel, parcel_key(home.parcel).utf8_lossy()) is not none {
    fail refused(:already_listed)
  }

  id = tx.new_id()
  @listings.insert(id, Listing { home, sale: Sale(owners, costs) })
  id
}

pub fn State.delist(edit self, tx: Tx, listing_id: Str) { @change_sale(tx, listing_id, :delist) }

pub fn State.add_owner(edit self, tx: Tx, listing_id: Str, member_id: Str) {
  // The member becomes an owner of this listing alone, and only if the sale allows it.
  claim @listings.differs_only_at(old @listings, listing_id)
  claim if succeeds {
    (old @listings).row(listing_id) is some(was)
      and can_be_owner(was.sale, member_id, tx.now)
      and @listings.row(listing_id) is some(now)
      and every member: Text {
        now.sale.owners.has(member) == (member == member_id or was.sale.owners.has(member))
      }
  }

  earlier = error.found(@listings.get(listing_id)).sale

  // The sale would refuse this too, but it has to come ahead of `unknown_owner`.
  if earlier.outcome is not none { fail refused(:not_for_sale) }
  check_owner_is_member(tx, member_id)

  // The sale would ignore a repeat, but every offer would then be filed under this owner twice.
  if earlier.owners.has(member_id) { return }

  @change_sale(tx, listing_id, :add_owner(member_id))
  @file_under(earlier.owners + [Text(member_id)], listing_id)
}

// Gives each of the listing's offers these owners.
fn State.file_under(edit self, owners: List<Text>, listing_id: Str) {
  claim identical(@listings, old @listings) and identical(@approved, old @approved)
  claim every id: Text {
    if (old @offers).row(id) is some(filed) and filed.listing == listing_id {
      identical(@offers.row(id), some(Filed { ..filed, owners }))
    } else {
      identical(@offers.row(id), (old @offers).row(id))
    }
  }

  ids = @offers.all_with_key(it => it.listing, listing_id).keys()
  for done, id in ids {
    invariant every other: Text {
      if (old @offers).row(other) is some(filed) and ids[..done].has(other) {
        identical(@offers.row(other), some(Filed { ..filed, owners }))
      } else {
        identical(@offers.row(other), (old @offers).row(other))
      }
    }

    _ = @offers.update(id, filed => { filed.owners = owners })
  }
}

pub fn check_owner_is_member(tx: Tx, member_id: Str) {
  if tx.members.get(member_id) is none { fail refused(:unknown_owner) }
}

pub fn State.approve(edit self, tx: Tx, member_id: Str) {
  claim @approved.differs_only_at(old @approved, member_id)
  claim if succeeds { @approved.row(member_id) is not none }

  if error.found(tx.members.get(member_id)).role >= staff_role { fail refused(:staff_cannot_bid) }

  @approved.put(member_id, Approval {})
}

pub fn State.suspend(edit self, tx: Tx, member_id: Str) {
  claim @approved.differs_only_at(old @approved, member_id)
  claim if succeeds { @approved.row(member_id) is none }

  if tx.members.get(member_id) is none { fail error.not_found() }
  @approved.remove(member_id)
}

// Returns the new offer's id.
pub fn State.submit(edit self, edit tx: Tx, listing_id: Str, buyer: Str, terms: Terms) -> Text {
  // Staff, and whoever isn't approved, get the same refusal whatever the listing and the terms.
  spec may_bid = (old @approved).row((old tx).user_id) is not none and (old tx).role < staff_role
  claim if not may_bid { fails refusal and identical(refusal, refused(:not_approved)) }

  if tx.role >= staff_role or not @approved.has(tx.user_id) { fail refused(:not_approved) }
  if @offers.count_by(it => it.listing_and_agent, (listing_id, tx.user_id))
      >= max_offers_per_agent {
    fail refused(:offer_quota)
  }

  id = tx.new_id()
  owners = error.found(@listings.get(listing_id)).sale.owners
  @offers.insert(id, Filed { listing: listing_id, agent: tx.user_id, owners })
  @change_sale(tx, listing_id, :submit(id, buyer, terms))
  id
}

pub fn State.act(edit self, tx: Tx, id: Str, action: Action) {
  // Nobody is told that an offer has ended while the store still has it as live.
  claim if refused(:ended) called {
    (old @offers).row(id) is some(filed)
      and (filed.past is not none
        or (old @listings).row(filed.listing)?.sale.find(id)?.standing is some(:past(_, _)))
  }

  filed = @live_row(tx.user_id, id) catch refusal { fail refused(refusal) }
  @change_sale(tx, filed.listing, :act(id, action))
}

// Saves what each deadline does as it passes, so that it stands even if the clock is set back.
pub fn keep_deadlines() {
  jobs.when_due(database, state => state.listings.times(it => it.deadline), pass_deadline)
}

fn pass_deadline(edit state: State, edit tx: Tx, listing_id: Str) {
  tx.allow_when_full()  // Reads wait for this change.
  var listing = error.found(state.listings.get(listing_id))
  listing.sale.advance(tx.now)
  state.save(listing_id, listing)
}

pub fn State.has_unsaved_deadline(self, now: Moment) -> Bool {
  @listings.all_by(it => it.deadline.index).through(now).limit(1).count() > 0
}

// A refusal saves nothing, not even the deadlines that were applied. So one that the saved sale
// doesn't give too could be taken back, and is withheld.
fn State.change_sale(edit self, tx: Tx, listing_id: Str, change: Change) {
  var listing = error.found(@listings.get(listing_id))
  listing.sale.change(tx.now, tx.user_id, change) catch refusal {
    saved = error.found(@listings.get(listing_id))
    is_final = saved.sale.refusal_as_saved(tx.now, tx.user_id, change) == refusal
    fail if is_final { refused(refusal) } else { withheld_refusal() }
  }

  @save(listing_id, listing)
}

fn State.save(edit self, listing_id: Str, take listing: Listing) {
  @file_ended_offers(edit listing.sale)
  @listings.put(listing_id, listing)
}

fn State.file_ended_offers(edit self, edit sale: Sale) {
  claim identical(@listings, old @listings)
  claim @has_filed((old sale).past, old self)
  claim every id: Text { (@offers.row(id) is none) == ((old @offers).row(id) is none) }
  claim every id: Text {
    @offers.row(id)?.listing == (old @offers).row(id)?.listing
      and @offers.row(id)?.owners == (old @offers).row(id)?.owners
  }

  claim identical(line_of(sale), line_of(old sale)) and sale.outcome == old sale.outcome
  claim every id: Text {
    copies(sale, id) == copies(old sale, id) - (old sale).past.count(past => past.offer.id == id)
  }

  claim every offer: Offer {
    if is_primary_or_past(offer, old sale) and copies(old sale, offer.id) <= 1 {
      (sale.primary is some(deal) and has_same_signed_terms(offer, deal.offer))
        or (@offers.row(offer.id)?.past is some(past) and has_same_signed_terms(offer, past.offer))
    }
  }

  ended = sale.take_past()
  for past in ended {
    is_filed = @offers.update(past.offer.id, filed => { filed.past = past })
    if not is_filed { panic("every offer is filed when it's submitted") }
  }
}

// An offer that has ended is no longer in its sale, so this refuses it on the sale's behalf.
fn State.live_row(self, member: Str, id: Str) -> Filed {
  filed = @offers.get(id) else fail Refusal.no_such_offer
  if filed.past is none { return filed }
  is_party = filed.agent == member or filed.owners.has(member)
  fail if is_party { Refusal.ended } else { Refusal.no_such_offer }
}

fn State.listing_of(self, filed: Filed) -> Listing {
  @listings.get(filed.listing) else panic("a listing is never removed")
}

pub fn refused(refusal: Refusal) -> error.Error {
  error.new(refusal.status, refusal.message, code: "{refusal}")
}

// What a change fails with in place of a refusal that rests on an unsaved deadline.
pub fn withheld_refusal() -> error.Error {
  error.new(
    503,
    "A deadline has passed, and its effect hasn't been saved.",
    code: "unsaved_deadline",
  )
}
