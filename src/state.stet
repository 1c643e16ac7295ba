// The stored data, and the rules that every change to it has to follow.
import error
import server/saved_state { Tx }
import server/store
import ./money { Price }

pub const staff_role = 1

pub type Parcel = Text
  where it.size <= 64 and not parcel_key(it).is_empty() and it.is_ascii(),
    "must be up to 64 ASCII characters, with a letter or a digit"

pub type Address = Text where not it.is_blank() and it.char_count() <= 200

// A parcel number is written in many ways, so "12-345 a" and "12345A" are the same home.
fn parcel_key(parcel: Str) -> List<u8> {
  parcel.bytes.filter(byte => byte.is_letter() or byte.is_digit()).lower_ascii()
}

pub data Home { parcel: Parcel, address: Address, asking_cents: Price }

data Listing { home: Home, owners: List<Text> }
data ListingIndexes { parcel: store.Index<Text> }

ListingIndexes is store.Indexes<Text, Listing> {
  fn add_keys(edit self, _id: Text, listing: Listing) {
    // With two listings, one home could have two primary offers.
    @parcel.add_unique(parcel_key(listing.home.parcel).utf8_lossy())
  }
}

pub type State {
  listings: store.Table<Text, Listing, store.InMemory, ListingIndexes> = store.Table(),
}

pub State is store.Tables

pub const database = saved_state.Database<State>.new()

pub State is saved_state.Stored {
  keeps_members = true

  fn rules(before: State, after: State, edit tx: Tx) {
    State { listings } = after

    listed_by_staff =
      listings.all_changes(before.listings, (_, was, _) => was is not none or tx.role >= staff_role)
    tx.guard_rule("only staff list a home", listed_by_staff)
  }
}

// Returns the new listing's id.
pub fn State.list_home(edit self, edit tx: Tx, take home: Home, take owners: List<Text>) -> Text {
  id = tx.new_id()
  listing = Listing { home, owners }
  if @listings.has_conflict(id, listing) {
    fail error.conflict("That parcel is already listed.", code: "already_listed")
  }

  @listings.insert(id, listing)
  id
}
