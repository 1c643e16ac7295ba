// Who may see what. State's tables are private, so routes can only read them through this file.
part of state

// Someone else's offer gets 404, as if it didn't exist.
pub fn State.offer(self, caller: SignedIn<Text>, id: Str, now: Moment) -> OfferView {
  filed = @offers.get(id) else fail refused(:no_such_offer)
  sale = @listing_of(filed).sale_at(now)
  placed = filed.past.map(past => past.placed())
    else sale.find(id)
    else panic("a live offer is in its sale")
  view_for(caller.id, filed.listing, sale, placed) else fail refused(:no_such_offer)
}

fn view_for(member: Str, listing: Str, sale: Sale, placed: Placed) -> OfferView? {
  if sale.owners.has(member) { return view.for_owner(listing, placed, sale.costs) }
  if placed.offer.agent == member { view.for_agent(listing, placed) } else { none }
}

// The job that saves a deadline's effects can run late, so a read doesn't rely on it.
fn Listing.sale_at(self, now: Moment) -> Sale {
  var sale = @sale
  sale.advance(now)
  sale
}
