import server/scenarios { anonymous, kill, start }
import ./scene { is_refused, listing_body, new_market, plain, sign_up, staff, with_server }

with scenarios

test "only staff list a home" {
  with_server(() => {
    ann = sign_up("ann")
    body = listing_body("12-345", [ann.id])
    expect anonymous().post("/listings", body).status() == 401
    expect ann.client.post("/listings", body).status() == 403
    expect staff().post("/listings", body).status() == 201
  })
}

test "a listing's owners are different members" {
  with_server(() => {
    (site, ann) = (staff(), sign_up("ann"))
    expect is_refused(site.post("/listings", listing_body("1", ["nobody"])), 400, "unknown_owner")
    expect site.post("/listings", listing_body("1", [])).status() == 400
    expect site.post("/listings", listing_body("1", [ann.id, ann.id])).status() == 400
  })
}

test "a parcel is listed once, however it's written, and even after a crash" {
  with_server(() => {
    (site, ann) = (staff(), sign_up("ann"))
    expect site.post("/listings", listing_body("12-345 a", [ann.id])).status() == 201
    kill()
    start([])
    again = site.post("/listings", listing_body("12345A", [ann.id]))
    expect is_refused(again, 409, "already_listed")
    expect site.post("/listings", listing_body("--", [ann.id])).status() == 400
  })
}

test "a home can be delisted unless it's under contract, and can then be listed again" {
  with_server(() => {
    market = new_market()
    (site, path) = (staff(), "/listings/{market.listing}/delist")
    accepted = market.accept(market.cy, plain(500_000_00))
    open = market.di.submit(market.listing, plain(490_000_00)).text_at("id")
    expect is_refused(site.post(path, ""), 409, "under_contract")

    expect market.cy.post(accepted, "withdraw").status() == 200
    expect market.ann.client.post(path, "").status() == 403
    expect site.post(path, "").status() == 204
    expect market.di.read(open).text_at("ending") == "delisted"
    expect is_refused(market.di.submit(market.listing, plain(100)), 409, "not_for_sale")
    expect site.post("/listings", listing_body("12-345", [market.ann.id])).status() == 201
  })
}
