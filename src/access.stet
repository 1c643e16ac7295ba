// Who may see what. State's tables are private, so routes can only read them through this file.
part of state

// ## What anyone may see

spec fn State.is_true_at(self, shown: ListingView, now: Moment) -> Bool {
  @listings.row(shown.id) is some(listing) and shown.status == status_at(listing.sale, now)
}

pub fn State.listing(self, id: Str, now: Moment) -> ListingView {
  claim succeeds == (@listings.row(id) is not none)
  claim if succeeds { result.id == id and @is_true_at(result, now) }

  error.found(@listings.get(id)).public_view(id, now)
}

// Newest first.
pub fn State.listing_page(
  self,
  from: Str,
  limit: PageSize,
  now: Moment,
) -> store.Page<ListingView> {
  claim if succeeds {
    every shown in result.items { @is_true_at(shown, now) }
  }

  ids = @listings.all().reversed().page<Text>(from, limit, (id, _) => id)
  store.Page { items: ids.items.map(id => @listing(id, now)), next: ids.next }
}

fn Listing.public_view(self, id: Str, now: Moment) -> ListingView {
  claim result.id == id and result.status == status_at(@sale, now)

  Home { parcel, address, asking_cents } = @home
  ListingView { id, parcel, address, asking_cents, status: @sale_at(now).status() }
}

// ## What only the parties may see

spec fn State.is_owner(self, member: Str, listing_id: Str) -> Bool {
  @listings.row(listing_id) is some(listing) and listing.sale.owners.has(member)
}

// A listing's live offers, with the highest net proceeds first.
pub fn State.comparison(self, caller: SignedIn<Text>, id: Str, now: Moment) -> Comparison {
  claim if succeeds { @is_owner(caller.id, id) }

  sale = error.found(@listings.get(id)).sale_at(now)
  if not sale.owners.has(caller.id) { fail refused(:owners_only) }
  best_first = sale.live().sorted_by(placed => -placed.offer.terms.net_cents(sale.costs))
  Comparison {
    costs: sale.costs,
    offers: best_first.map(placed => view.for_owner(id, placed, sale.costs)),
  }
}

// The offers that the caller has made or received, newest first.
pub fn State.offer_page(
  self,
  caller: SignedIn<Text>,
  from: Str,
  limit: PageSize,
  now: Moment,
) -> store.Page<OfferView> {
  own = @offers.all_with_key(it => it.party, caller.id)
  own.reversed().page(from, limit, (id, _) => @offer(caller, id, now))
}

// Someone else's offer gets 404, as if it didn't exist.
pub fn State.offer(self, caller: SignedIn<Text>, id: Str, now: Moment) -> OfferView {
  claim if succeeds and not @is_owner(caller.id, result.listing) {
    result.agent == caller.id
      and result.net_cents is none
      and result.notice_requests is none
      and result.cancel_requests is none
  }

  filed = @offers.get(id) else fail refused(:no_such_offer)
  sale = @listing_of(filed).sale_at(now)
  placed = filed.past.map(past => past.placed())
    else sale.find(id)
    else panic("a live offer is in its sale")
  view_for(caller.id, filed.listing, sale, placed) else fail refused(:no_such_offer)
}

fn view_for(member: Str, listing: Str, sale: Sale, placed: Placed) -> OfferView? {
  if sale.owners.has(member) { return view.for_owner(listing, placed, sale.costs) }
  if placed.offer.agent == member { view.for_agent(listing, placed) } else { none }
}

// The job that saves a deadline's effects can run late, so a read doesn't rely on it.
fn Listing.sale_at(self, now: Moment) -> Sale {
  var sale = @sale
  sale.advance(now)
  sale
}
