// What `State.rules` proves of every change, without testing it as the server runs.
part of state

pub proof fn a_new_server_is_sound() {
  claim State {}.lists_each_parcel_once() and State {}.files_each_offer()
  claim State {}.files_under_each_owner()
}

// A new listing has no deal. After that, a change does only what its member may do to the line.
spec fn State.keeps_lines(self, before: State, member: Str, now: Moment) -> Bool {
  every id: Text {
    match (before.listings.row(id)?.sale, @listings.row(id)?.sale) {
      (none, none) => true
      (none, some(sale)) => sale.primary is none and sale.outcome is none
      (some(was), some(sale)) => identical(was, sale) or keeps_line(was, sale, member, now)
      (some(_), none) => false
    }
  }
}

spec fn State.keeps_signatures(self, before: State, member: Str) -> Bool {
  every id: Text {
    match (before.listings.row(id)?.sale, @listings.row(id)?.sale) {
      (none, some(sale)) => sale.primary is none and sale.open.is_empty()
      (some(was), some(sale)) => signs_only_for(member, was, sale)
      (_, none) => true
    }
  }
}

// A change that adds an owner does nothing else to that sale, so it signs nothing and ends nothing.
spec fn State.adds_owners_alone(self, before: State, now: Moment) -> Bool {
  every id: Text {
    if before.listings.row(id)?.sale is some(was) and @listings.row(id)?.sale is some(sale) {
      sale.owners == was.owners or only_time_passes(was, sale, now)
    }
  }
}

// No sale has gained an offer, filed or not, so none of a home's places has been taken.
spec fn State.adds_no_offer(self, before: State) -> Bool {
  every listing_id: Text {
    every id: Text {
      match (before.listings.row(listing_id)?.sale, @listings.row(listing_id)?.sale) {
        (none, some(sale)) => copies(sale, id) == 0
        (some(was), some(sale)) => copies(sale, id) <= copies(was, id)
        (_, none) => true
      }
    }
  }
}

// The parcel that this listing offers, for as long as it's on the market.
spec fn State.parcel_for_sale(self, id: Str) -> [u8]? {
  listing = try @listings.row(id)
  if listing.sale.outcome is none { parcel_key(listing.home.parcel) } else { none }
}

spec fn State.lists_each_parcel_once(self) -> Bool {
  every id: Text {
    every other: Text {
      id == other or @parcel_for_sale(id) is none or @parcel_for_sale(id) != @parcel_for_sale(other)
    }
  }
}

// Each offer in a sale is there once, and is filed under that listing as one that hasn't ended.
spec fn State.files_each_offer(self) -> Bool {
  every listing_id: Text {
    if @listings.row(listing_id) is some(listing) {
      every id: Text {
        copies(listing.sale, id) == 0
          or (copies(listing.sale, id) == 1
            and @offers.row(id) is some(filed)
            and filed.listing == listing_id
            and filed.past is none)
      }
    }
  }
}

// Each offer, even one that has ended, is filed under just the owners that its listing has now.
spec fn State.files_under_each_owner(self) -> Bool {
  every id: Text {
    if @offers.row(id) is some(filed) {
      @listings.row(filed.listing) is some(listing) and filed.owners == listing.sale.owners
    }
  }
}

// Whether these offers' rows now say how they ended, and no other row has changed.
spec fn State.has_filed(self, ended: [PastOffer], before: State) -> Bool {
  (every id: Text {
    if ended.count(past => past.offer.id == id) == 0 {
      identical(@offers.row(id), before.offers.row(id))
    }
  })
    and every past in ended {
      if ended.count(other => other.offer.id == past.offer.id) == 1 {
        @offers.row(past.offer.id)?.past == past
      }
    }
}
