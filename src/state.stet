// The stored tables. The parts in state/ have their rules, their changes, and who may read them.
part state/rules, state/invariants, state/changes, state/access

import error
import server/http { SignedIn }
import server/jobs
import server/saved_state { Tx }
import server/store
import ./deal { Motion }
import ./money { Price }
import ./offer { Offer }
import ./paging { PageSize }
import ./promises {
  can_be_owner, copies, is_primary_or_past, keeps_line, line_of, only_time_passes, signs_only_for,
  status_at,
}
import ./refusal { Refusal }
import ./sale { Action, Change, PastOffer, Placed, Sale }
import ./terms { SellerCosts, Terms }
import ./view { Comparison, ListingView, OfferView }

pub const staff_role = 1

// How many offers one agent may ever make on one listing.
const max_offers_per_agent = 20

pub type Parcel = Text
  where it.size <= 64 and not parcel_key(it).is_empty() and it.is_ascii(),
    "must be up to 64 ASCII characters, with a letter or a digit"

pub type Address = Text where not it.is_blank() and it.char_count() <= 200

// A parcel number is written in many ways, so "12-345 a" and "12345A" are the same home.
fn parcel_key(parcel: Str) -> List<u8> {
  parcel.bytes.filter(byte => byte.is_letter() or byte.is_digit()).lower_ascii()
}

pub data Home { parcel: Parcel, address: Address, asking_cents: Price }

data Listing { home: Home, sale: Sale }
data ListingIndexes { parcel: store.Index<Text>, deadline: store.Due }

ListingIndexes is store.Indexes<Text, Listing> {
  fn add_keys(edit self, _id: Text, listing: Listing) {
    // With two listings, one home could have two primary offers.
    if listing.sale.outcome is none {
      @parcel.add_unique(parcel_key(listing.home.parcel).utf8_lossy())
    }

    @deadline.add(listing.sale.next_deadline())
  }
}

// Every offer has one of these. While it's live, the offer itself is in its listing's Sale, so that
// one row settles which is primary. It moves to `past` when it ends. `owners` are the listing's
// present ones, even after that.
data Filed { listing: Text, agent: Text, owners: List<Text>, past: PastOffer? = none }

data FiledIndexes {
  party: store.Index<Text>,
  listing: store.Index<Text>,
  listing_and_agent: store.Index<(Text, Text)>,
}

FiledIndexes is store.Indexes<Text, Filed> {
  fn add_keys(edit self, _id: Text, filed: Filed) {
    claim every key: Text {
      @listing.has(key) == ((old @listing).has(key) or key == filed.listing)
    }

    @listing.add(filed.listing)
    @listing_and_agent.add((filed.listing, filed.agent))
    @party.add(filed.agent)
    for owner in filed.owners { @party.add(owner) }
  }
}

// A member has one of these, under their id, from when staff approve them until they're suspended.
data Approval {}

pub type State {
  listings: store.Table<Text, Listing, store.InMemory, ListingIndexes> = store.Table(),
  offers: store.Table<Text, Filed, store.InMemory, FiledIndexes> = store.Table(),
  approved: store.Table<Text, Approval> = store.Table(),
}

pub State is store.Tables

pub const database = saved_state.Database<State>.new()

// An offer that has ended is no longer in its sale, so this refuses it on the sale's behalf.
fn State.live_row(self, member: Str, id: Str) -> Filed {
  filed = @offers.get(id) else fail Refusal.no_such_offer
  if filed.past is none { return filed }
  is_party = filed.agent == member or filed.owners.has(member)
  fail if is_party { Refusal.ended } else { Refusal.no_such_offer }
}

fn State.listing_of(self, filed: Filed) -> Listing {
  @listings.get(filed.listing) else panic("a listing is never removed")
}

pub fn refused(refusal: Refusal) -> error.Error {
  error.new(refusal.status, refusal.message, code: "{refusal}")
}
