// Who may see what. State's tables are private, so routes can only read them through this file.
part of state

// ## What anyone may see

spec fn State.is_true_at(self, shown: ListingView, now: Moment) -> Bool {
  @listings.row(shown.id) is some(listing) and shown.status == status_at(listing.sale, now)
}

pub fn State.listing(self, id: Str, now: Moment) -> ListingView {
  claim succeeds == (@listings.row(id) is not none)
  claim if succeeds { result.id == id and @is_true_at(result, now) }

  error.found(@listings.get(id)).public_view(id, now)
}

// Newest first.
pub fn State.listing_page(
  self,
  from: Str,
  limit: PageSize,
  now: Moment,
) -> store.Page<ListingView> {
  claim if succeeds {
    every shown in result.items { @is_true_at(shown, now) }
  }

  ids = @listings.all().reversed().page<Text>(from, limit, (id, _) => id)
  store.Page { items: ids.items.map(id => @listing(id, now)), next: ids.next }
}

fn Listing.public_view(self, id: Str, now: Moment) -> ListingView {
  claim result.id == id and result.status == status_at(@sale, now)

  Home { parcel, address, asking_cents } = @home
  ListingView { id, parcel, address, asking_cents, status: @sale_at(now).status() }
}

// ## What only the parties may see

spec fn State.is_owner(self, member: Str, listing_id: Str) -> Bool {
  @listings.row(listing_id) is some(listing) and listing.sale.owners.has(member)
}

spec fn State.may_see(self, member: Str, shown: OfferView) -> Bool {
  @is_owner(member, shown.listing)
    or (shown.agent == member
      and shown.net_cents is none
      and shown.amendment?.net_cents is none
      and shown.notice_requests is none
      and shown.cancel_requests is none)
}

// A listing's live offers, with the highest net proceeds first.
pub fn State.comparison(self, caller: SignedIn<Text>, id: Str, now: Moment) -> Comparison {
  claim succeeds == @is_owner(caller.id, id)
  claim if fails refusal {
    identical(
      refusal,
      if @listings.row(id) is none { error.not_found() } else { refused(:owners_only) },
    )
  }

  // Each figure is that offer's own, after this listing's costs, and none beats the one before it.
  claim if succeeds and @listings.row(id) is some(listing) {
    every at, shown in result.offers {
      shown.net_cents == shown.terms.net_cents(listing.sale.costs)
        and (at == 0
          or result.offers[at - 1].terms.net_cents(listing.sale.costs)
            >= shown.terms.net_cents(listing.sale.costs))
    }
  }

  sale = error.found(@listings.get(id)).sale_at(now)
  if not sale.owners.has(caller.id) { fail refused(:owners_only) }
  best_first = sale.live().sorted_by(placed => -placed.offer.terms.net_cents(sale.costs))
  Comparison {
    costs: sale.costs,
    offers: best_first.map(placed => view.for_owner(id, placed, sale.costs)),
  }
}

// The offers that the caller has made or received, newest first.
pub fn State.offer_page(
  self,
  caller: SignedIn<Text>,
  from: Str,
  limit: PageSize,
  now: Moment,
) -> store.Page<OfferView> {
  // Each item is just what the caller would get by asking for that offer.
  claim if succeeds {
    every shown in result.items {
      @may_see(caller.id, shown) and any id: Text {
        @offer(caller, id, now) returns one and identical(one, shown)
      }
    }
  }

  own = @offers.all_with_key(it => it.party, caller.id)
  ids = own.reversed().page<Text>(from, limit, (id, _) => id)
  store.Page { items: ids.items.map(id => @offer(caller, id, now)), next: ids.next }
}

// Someone else's offer gets 404, as if it didn't exist.
pub fn State.offer(self, caller: SignedIn<Text>, id: Str, now: Moment) -> OfferView {
  claim if succeeds { @may_see(caller.id, result) }

  // Every refusal is the same.
  claim if fails refusal { identical(refusal, refused(:no_such_offer)) }

  // Anyone but an owner gets an offer just when they're its agent. The reply is then made from that
  // offer and its standing alone, so it has nothing of other offers' terms or the sellers' costs.
  claim if @offers.row(id) is some(filed)
      and @listings.row(filed.listing) is some(listing)
      and not listing.sale.owners.has(caller.id) {
    if (filed.past.map(past => past.placed()) else listing.sale_at(now).find(id)) is some(own)
        and own.offer.agent == caller.id {
      succeeds and identical(result, view.for_agent(filed.listing, own))
    } else {
      fails
    }
  }

  filed = @offers.get(id) else fail refused(:no_such_offer)
  sale = @listing_of(filed).sale_at(now)
  placed = filed.past.map(past => past.placed())
    else sale.find(id)
    else panic("a live offer is in its sale")
  view_for(caller.id, filed.listing, sale, placed) else fail refused(:no_such_offer)
}

// The refusal that the caller would get for amending this offer on any terms.
pub fn State.bar_to_amending(self, caller: SignedIn<Text>, id: Str, now: Moment) -> Refusal? {
  {
    filed = @live_row(caller.id, id)
    @listing_of(filed).sale_at(now).check_amendable(caller.id, id)
  } catch refusal {
    return refusal
  }

  none
}

fn view_for(member: Str, listing: Str, sale: Sale, placed: Placed) -> OfferView? {
  if sale.owners.has(member) { return view.for_owner(listing, placed, sale.costs) }
  if placed.offer.agent == member { view.for_agent(listing, placed) } else { none }
}

// Applies every deadline up to `now`, saved or not. If an unsaved one changes a reply,
// `reads.settled` holds that reply until the deadline job has saved it.
fn Listing.sale_at(self, now: Moment) -> Sale {
  var sale = @sale
  sale.advance(now)
  sale
}
