// The routes for listings.
import json { Json }
import server/http { Anyone, Created, Reply, Request, Response, Staff }
import server/verbs { Verbs }
import ./money { Price }
import ./paging { Page, Wanted }
import ./reads
import ./sale { max_owners }
import ./state { Address, Home, Parcel, State, check_owner_is_member, database }
import ./terms { SellerCosts }
import ./view { ListingView }
import ./writes

pub fn add_routes(edit router: http.Router<Text>) {
  router.write("POST /listings", create)
  router.write("POST /listings/:id/delist", delist)
  router.write("POST /listings/:id/owners", add_owner)
  router.read("GET /listings", list)
  router.read("GET /listings/:id", show)
}

type OwnerIds = List<Text>
  where 1 <= it.size <= max_owners and Set.of(it).size == it.size,
    "must be 1 to 20 different members' ids"

data NewListing is Json {
  parcel: Parcel,
  address: Address,
  asking_cents: Price,
  owners: OwnerIds,
  costs: SellerCosts = SellerCosts {},
}

data Listed is Json { id: Text }

fn create(caller: Staff<Text>, request: Request, new: NewListing) -> Response {
  database.write(request, caller, (state, tx) => {
    for owner in new.owners { check_owner_is_member(tx, owner) }
    home = Home { parcel: new.parcel, address: new.address, asking_cents: new.asking_cents }
    Created(Listed { id: state.list_home(edit tx, home, new.owners, new.costs) }).respond()
  })
}

fn delist(caller: Staff<Text>, request: Request, id: Str) -> Response {
  writes.settled(request, caller, (state, tx) => {
    state.delist(tx, id)
    http.empty(204)
  })
}

data NewOwner is Json { owner: Text }

fn add_owner(caller: Staff<Text>, request: Request, id: Str, new: NewOwner) -> Response {
  writes.settled(request, caller, (state, tx) => {
    state.add_owner(tx, id, new.owner)
    http.empty(204)
  })
}

fn list(_: Anyone, request: Request, wanted: Wanted) -> Page<ListingView> {
  claim if succeeds {
    last Clock.now returned read and State.listing_page(now: read) called
  }

  paging.reply(
    reads.settled(request, (state, now) => state.listing_page(wanted.from, wanted.limit, now))
  )
}

fn show(_: Anyone, request: Request, id: Str) -> ListingView {
  claim if succeeds {
    last Clock.now returned read and State.listing(now: read) called
  }

  reads.settled(request, (state, now) => state.listing(id, now))
}
