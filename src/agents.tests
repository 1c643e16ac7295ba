import tasks
import server/scenarios { anonymous, kill, move_clock, power_loss, start }
import ./scene {
  Market, is_refused, log_in, new_market, plain, ready_for_notice, sign_up, staff, under_contract,
  with_kick_out, with_server,
}
import ./terms { Terms }

with scenarios

test "only staff approve or suspend, and they have to name a member" {
  verb = each("approve", "suspend")
  with_server(() => {
    (site, ann, cy) = (staff(), sign_up("ann"), sign_up("cy"))
    path = "/agents/{cy.id}/{verb}"
    expect anonymous().post(path, "").status() == 401
    for member in [ann, cy] {
      expect member.client.post(path, "").status() == 403
      expect member.client.post("/agents/nobody/{verb}", "").status() == 403
    }

    for _ in 0..2 { expect site.post(path, "").status() == 204 }
    for id in ["nobody", "cy", "m".repeat(4_000)] {
      expect site.post("/agents/{id}/{verb}", "").status() == 404
    }
  })
}

test "a new member can bid once staff approve them, and the latest word outlasts a restart" {
  with_server(() => {
    (market, ed) = (new_market(), sign_up("ed"))
    Market { listing, ann, .. } = market
    expect is_refused(ed.submit(listing, plain(100)), 403, "not_approved")
    expect ann.compare(listing).int_at("offers.size") == 0

    for _ in 0..2 { expect scene.approve(ed).status() == 204 }
    kill()
    start([])
    expect ed.submit(listing, plain(100)).status() == 201

    expect scene.suspend(ed).status() == 204
    power_loss()
    start([])
    expect is_refused(ed.submit(listing, plain(100)), 403, "not_approved")
    expect market.cy.submit(listing, plain(100)).status() == 201
    expect scene.approve(ed).status() == 204 and ed.submit(listing, plain(100)).status() == 201
  })
}

test "not_approved comes before any refusal for the listing or the terms" {
  with_server(() => {
    Market { listing, ann, cy, .. } = new_market()
    for _ in 0..20 { expect cy.submit(listing, plain(100)).status() == 201 }
    expect scene.suspend(cy).status() == 204
    if each(false, true) {
      expect staff().post("/listings/{listing}/delist", "").status() == 204
    }

    late = Terms { ..plain(100), sign_by: Moment.epoch() }
    for member in [sign_up("ed"), ann, cy] {
      expect is_refused(member.submit(listing, plain(100)), 403, "not_approved")
      expect is_refused(member.submit(listing, late), 403, "not_approved")
      expect is_refused(member.submit("nothing", plain(100)), 403, "not_approved")
    }
  })
}

test "a suspended agent's backup keeps its place, is promoted, and closes" {
  with_server(() => {
    (market, first, second) = under_contract(plain(500_000_00), plain(490_000_00))
    Market { listing, ann, bo, cy, di } = market
    earlier = di.read(second)
    expect scene.suspend(di).status() == 204
    expect di.read(second).body == earlier.body and earlier.int_at("backup_rank") == 1
    expect is_refused(di.submit(listing, plain(100)), 403, "not_approved")

    expect cy.post(first, "withdraw").status() == 200
    expect di.read(second).text_at("stage") == "primary"
    for party in [di, ann, bo] { expect party.post(second, "close").status() == 200 }
    expect market.status() == "sold"
  })
}

test "a suspended agent still counters, signs, drops a condition and withdraws" {
  with_server(() => {
    Market { listing, ann, bo, cy, .. } = new_market()
    id = cy.submit(listing, plain(100)).text_at("id")
    expect scene.suspend(cy).status() == 204
    expect cy.client.get("/offers").text_at("items.0.id") == id
    expect cy.counter(id, 1, plain(110)).status() == 200
    expect ann.counter(id, 2, with_kick_out(plain(120))).status() == 200
    expect bo.sign(id, 3).status() == 200 and cy.sign(id, 3).text_at("stage") == "primary"
    expect cy.drop(id, "home_sale").status() == 200 and cy.post(id, "withdraw").status() == 200
  })
}

test "an offer that races its agent's suspension is either made or refused outright" {
  with_server(() => {
    Market { listing, ann, cy, .. } = new_market()
    site = staff()
    (offered, suspended) = simulate(only: [], () => {
      tasks.all(
        () => cy.submit(listing, plain(100)),
        () => site.post("/agents/{cy.id}/suspend", ""),
      )
    })

    expect suspended.status() == 204
    made = ann.client.get("/offers").int_at("items.size")
    expect if made == 0 {
      is_refused(offered, 403, "not_approved")
    } else {
      offered.status() == 201
    }

    expect is_refused(cy.submit(listing, plain(100)), 403, "not_approved")
  })
}

test "staff can't bid, even by approving themselves" {
  with_server(() => {
    (market, site) = (new_market(), log_in("site"))
    expect is_refused(site.submit(market.listing, plain(100)), 403, "not_approved")
    approval = scene.approve(site)
    expect is_refused(site.submit(market.listing, plain(100)), 403, "not_approved")
    expect is_refused(approval, 409, "staff_cannot_bid")
    expect scene.suspend(site).status() == 204
  })
}

test "a suspended agent's retry gets the first reply for a day, and adds no offer" {
  with_server(() => {
    (Market { listing, cy, .. }, _, _) = ready_for_notice()
    (retrying, terms) = (cy.with_key("second"), plain(510_000_00))
    first = retrying.submit(listing, terms)
    expect first.status() == 201 and scene.suspend(cy).status() == 204

    move_clock(23h)
    retried = retrying.submit(listing, terms)
    expect retried.status() == 201 and retried.body == first.body

    move_clock(2h)
    expect is_refused(retrying.submit(listing, terms), 403, "not_approved")
    expect cy.client.get("/offers").int_at("items.size") == 2
  })
}
