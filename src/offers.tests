import server/scenarios { day, kill, move_clock, start, wait }
import ./samples { inspected }
import ./scene {
  Market, approve, is_refused, new_agent, new_market, plain, ready_for_notice, sign_up, staff,
  under_contract, with_kick_out, with_server,
}

with scenarios

test "an offer is countered, signed by everyone, and kept through a crash" {
  with_server(() => {
    Market { listing, ann, bo, cy, .. } = new_market()
    id = cy.submit(listing, plain(480_000_00)).text_at("id")
    expect ann.sign(id).int_at("signed_by.size") == 2

    countered = bo.counter(id, 1, plain(500_000_00))
    expect countered.int_at("revision") == 2 and countered.int_at("net_cents") == 285_000_00
    expect countered.json_at("signed_by") == json.encode([bo.id])
    expect is_refused(cy.sign(id, 1), 409, "stale_revision")
    expect cy.sign(id, 2).text_at("stage") == "open"
    expect ann.sign(id, 2).text_at("stage") == "primary"

    kill()
    start([])
    kept = cy.read(id)
    expect kept.text_at("stage") == "primary" and kept.int_at("terms.price_cents") == 500_000_00
    expect not kept.contains("net_cents")
  })
}

test "a backup is promoted when the first buyer withdraws" {
  with_server(() => {
    (market, first, second) = under_contract(plain(500_000_00), plain(490_000_00))
    expect market.di.read(second).int_at("backup_rank") == 1
    expect market.cy.post(first, "withdraw").text_at("ending") == "defaulted"
    expect market.di.read(second).text_at("stage") == "primary"
    expect is_refused(market.ann.sign(first), 409, "ended")
  })
}

test "to anyone but its parties, an offer is like one that doesn't exist, even once it has ended" {
  with_server(() => {
    Market { listing, ann, cy, di, .. } = new_market()
    id = cy.submit(listing, plain(500_000_00)).text_at("id")
    if each(false, true) { expect ann.reject(id, 1).text_at("ending") == "rejected" }

    missing = di.read("nothing")
    for reply in [di.read(id), di.sign(id), di.post(id, "withdraw"), staff().get("/offers/{id}")] {
      expect reply.status() == 404 and reply.body == missing.body
    }
  })
}

test "an offer needs a listing and sound terms, and an agent has a quota" {
  with_server(() => {
    Market { listing, cy, di, .. } = new_market()
    expect cy.submit("nothing", plain(100)).status() == 404
    late = Terms { ..plain(100), sign_by: Moment.epoch() }
    expect is_refused(cy.submit(listing, late), 400, "deadline_passed")

    for _ in 0..20 { expect cy.submit(listing, plain(100)).status() == 201 }
    expect is_refused(cy.submit(listing, plain(100)), 409, "offer_quota")
    expect di.submit(listing, plain(100)).status() == 201
  })
}

test "a missed condition promotes the backup, and setting the clock back doesn't undo that" {
  with_server(() => {
    (market, first, second) =
      under_contract(inspected(plain(500_000_00), 1), inspected(plain(490_000_00), 1))
    move_clock(day)
    expect market.cy.read(first).text_at("ending") == "condition_not_met"

    wait(5s)
    move_clock(-12h)
    expect market.di.read(second).text_at("deal.open_conditions.0.kind") == "inspection"
    dropped = market.di.drop(second, "inspection")
    expect dropped.int_at("deal.open_conditions.size") == 0
  })
}

test "a buyer on notice is told only when it runs out, and is then replaced" {
  with_server(() => {
    (market, first, second) = under_contract(with_kick_out(plain(500_000_00)), plain(512_345_67))
    expect market.ann.give_notice(first, second).text_at("notice_requests.0.backup") == second
    expect not market.cy.read(first).contains("notice")

    due = market.bo.give_notice(first, second).text_at("deal.notice_due")
    told = market.cy.read(first)
    expect told.text_at("deal.notice_due") == due
    expect not told.contains(second) and not told.contains("51234567")

    move_clock(72h)
    expect market.cy.read(first).text_at("ending") == "kicked_out"
    expect market.di.read(second).text_at("deal.since") == due
  })
}

test "a late deal is canceled, and its backup closes" {
  with_server(() => {
    (market, first, second) =
      under_contract(Terms { ..plain(500_000_00), closing_days: 1 }, plain(490_000_00))
    move_clock(day)
    expect market.ann.post(first, "cancel").text_at("cancel_requests.0") == market.ann.id
    expect market.bo.post(first, "cancel").text_at("ending") == "canceled"

    for owner in [market.ann, market.bo] { expect owner.post(second, "close").status() == 200 }
    expect market.di.read(second).int_at("deal.closing_confirmed_by.size") == 2
    expect market.di.post(second, "close").text_at("ending") == "closed"
  })
}

test "owners compare the live offers by net proceeds, and an agent lists only their own" {
  with_server(() => {
    market = new_market()
    Market { listing, ann, cy, di, .. } = market
    ended = cy.submit(listing, plain(900_000_00)).text_at("id")
    expect cy.post(ended, "withdraw").status() == 200
    higher = market.accept(cy, Terms { ..plain(510_000_00), buyer_agent_bps: 300 })
    better = di.submit(listing, plain(500_000_00)).text_at("id")

    compared = ann.compare(listing)
    expect compared.int_at("offers.size") == 2
    expect compared.text_at("offers.0.id") == better and compared.text_at("offers.1.id") == higher
    expect compared.int_at("offers.1.net_cents") == 279_400_00
    expect is_refused(cy.compare(listing), 403, "owners_only")

    expect ann.client.get("/offers").int_at("items.size") == 3
    own = cy.client.get("/offers")
    expect own.int_at("items.size") == 2 and own.text_at("items.1.id") == ended
  })
}

test "one member can't keep the store busy, and holds up nobody else by trying" {
  with_server(() => {
    Market { listing, ann, cy, .. } = new_market()
    id = cy.submit(listing, plain(100)).text_at("id")

    // That's twice what an owner needs to answer every offer on the largest listing.
    for _ in 1..1_000 { expect cy.sign(id).status() == 200 }

    // A little of the allowance has come back meanwhile.
    for _ in 0..5 { _ = cy.sign(id) }
    expect cy.sign(id).status() == 429 and cy.counter(id, 1, plain(1)).status() == 429
    expect cy.submit(listing, plain(100)).status() == 429
    expect cy.post(id, "take-back").status() == 429
    expect cy.read(id).status() == 200 and ann.sign(id).status() == 200

    wait(4s)
    expect cy.post(id, "withdraw").status() == 200
  })
}

test "strangers can't take a home's places from a real buyer" {
  with_server(() => {
    Market { listing, ann, cy, .. } = new_market()
    strangers = List.filled_by(25, number => sign_up("stranger{number}"))
    for stranger in strangers {
      for _ in 0..20 {
        expect is_refused(stranger.submit(listing, plain(1)), 403, "not_approved")
      }
    }

    real = cy.submit(listing, plain(500_000_00))
    expect real.status() == 201
    compared = ann.compare(listing)
    expect compared.int_at("offers.size") == 1
    expect compared.text_at("offers.0.id") == real.text_at("id")

    // The refused offers took none of this one's 20.
    expect approve(strangers[0]).status() == 204
    expect strangers[0].submit(listing, plain(1)).status() == 201
  })
}

test "a home takes 500 live offers besides the primary one" {
  set_time_limit(5m)
  with_server(() => {
    (Market { listing, ann, .. }, _, _) = ready_for_notice()
    agents = List.filled_by(25, number => new_agent("agent{number}"))
    for number in 0..499 {
      expect agents[number / 20].submit(listing, plain(100)).status() == 201
    }

    expect is_refused(agents[24].submit(listing, plain(100)), 409, "too_many_offers")
    expect ann.compare(listing).int_at("offers.size") == 501
  })
}
