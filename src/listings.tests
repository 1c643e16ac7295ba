import server/scenarios { anonymous, kill, move_clock, start }
import ./samples { inspected }
import ./scene {
  Market, is_refused, listing_body, new_market, plain, ready_for_notice, sign_up, staff,
  with_kick_out, with_server,
}

with scenarios

test "only staff list a home" {
  with_server(() => {
    ann = sign_up("ann")
    body = listing_body("12-345", [ann.id])
    expect anonymous().post("/listings", body).status() == 401
    expect ann.client.post("/listings", body).status() == 403
    expect staff().post("/listings", body).status() == 201
  })
}

test "a listing's owners are different members" {
  with_server(() => {
    (site, ann) = (staff(), sign_up("ann"))
    expect is_refused(site.post("/listings", listing_body("1", ["nobody"])), 400, "unknown_owner")
    expect site.post("/listings", listing_body("1", [])).status() == 400
    expect site.post("/listings", listing_body("1", [ann.id, ann.id])).status() == 400
  })
}

test "a parcel is listed once, however it's written, and even after a crash" {
  with_server(() => {
    ann = sign_up("ann")
    expect staff().post("/listings", listing_body("12-345 a", [ann.id])).status() == 201
    kill()
    start([])
    again = staff().post("/listings", listing_body("12345A", [ann.id]))
    expect is_refused(again, 409, "already_listed")
    expect staff().post("/listings", listing_body("--", [ann.id])).status() == 400
  })
}

test "a home can be delisted unless it's under contract, and can then be listed again" {
  with_server(() => {
    market = new_market()
    (site, path) = (staff(), "/listings/{market.listing}/delist")
    accepted = market.accept(market.cy, plain(500_000_00))
    open = market.di.submit(market.listing, plain(490_000_00)).text_at("id")
    expect is_refused(site.post(path, ""), 409, "under_contract")

    expect market.cy.post(accepted, "withdraw").status() == 200
    expect market.ann.client.post(path, "").status() == 403
    expect site.post(path, "").status() == 204 and market.status() == "delisted"
    expect market.di.read(open).text_at("ending") == "delisted"
    expect is_refused(market.di.submit(market.listing, plain(100)), 409, "not_for_sale")
    expect site.post("/listings", listing_body("12-345", [market.ann.id])).status() == 201
  })
}

test "the public status follows what has been agreed" {
  with_server(() => {
    market = new_market()
    first = market.cy.submit(market.listing, with_kick_out(plain(500_000_00))).text_at("id")
    expect market.ann.sign(first).status() == 200 and market.status() == "active"
    expect market.bo.sign(first).status() == 200 and market.status() == "active_kick_out"

    second = market.accept(market.di, inspected(plain(510_000_00), 7))
    for owner in [market.ann, market.bo] { expect owner.give_notice(first, second).status() == 200 }
    expect market.status() == "active_kick_out"
    move_clock(72h)
    expect market.status() == "contingent"
    expect market.di.drop(second, "inspection").status() == 200 and market.status() == "pending"
    expect market.di.post(second, "withdraw").status() == 200 and market.status() == "active"

    third = market.accept(market.cy, plain(480_000_00))
    for party in [market.ann, market.bo, market.cy] {
      expect party.post(third, "close").status() == 200
    }

    expect market.status() == "sold"
  })
}

test "listings come in pages, newest first, without their owners or costs" {
  with_server(() => {
    (site, ann) = (staff(), sign_up("ann"))
    for parcel in ["1", "2", "3"] {
      expect site.post("/listings", listing_body(parcel, [ann.id])).status() == 201
    }

    first = anonymous().get("/listings?limit=2")
    expect first.int_at("items.size") == 2 and first.text_at("items.0.parcel") == "3"
    expect not first.contains(ann.id) and not first.contains("costs")

    last = anonymous().get("/listings?limit=2&from={first.text_at("next")}")
    expect last.text_at("items.0.parcel") == "1" and not last.contains("next")
    expect anonymous().get("/listings/nothing").status() == 404
  })
}

test "a home that has sold can be listed again, and the two listings stay apart" {
  with_server(() => {
    (market, id, _) = ready_for_notice()
    Market { ann, bo, cy, .. } = market
    expect cy.drop(id, "home_sale").status() == 200
    for party in [cy, ann, bo] { expect party.post(id, "close").status() == 200 }

    listed = staff().post("/listings", listing_body("12-345", [ann.id]))
    expect listed.status() == 201
    again = Market { ..market, listing: listed.text_at("id") }
    expect again.status() == "active" and market.status() == "sold"
    expect ann.compare(again.listing).int_at("offers.size") == 0
    expect is_refused(bo.compare(again.listing), 403, "owners_only")
    expect bo.read(id).text_at("ending") == "closed"
  })
}
