import json
import tasks
import server/scenarios { Reply, anonymous, day, kill, move_clock, start }
import ./scene {
  Market, Person, guest, is_refused, listing_body, log_in, new_agent, new_market, plain, sign_up,
  staff, with_server,
}
import ./terms { Terms }

with scenarios

fn add(listing: Str, member: Person) -> Reply { log_in("site").add_owner(listing, member.id) }

test "an added owner reads an open offer, which now needs their signature too" {
  with_server(() => {
    (market, col) = (new_market(), sign_up("col"))
    Market { listing, ann, bo, cy, .. } = market
    id = cy.submit(listing, plain(500_000_00)).text_at("id")
    expect ann.sign(id).status() == 200
    expect is_refused(col.read(id), 404, "no_such_offer")
    expect is_refused(col.compare(listing), 403, "owners_only")
    (earlier, public) = (cy.read(id).body, anonymous().get("/listings/{listing}").body)

    expect add(listing, col).status() == 204
    expect col.read(id).int_at("net_cents") == 285_000_00
    expect col.compare(listing).json_at("offers.0") == col.read(id).body
    expect col.client.get("/offers").json_at("items.0") == col.read(id).body
    expect cy.read(id).body == earlier and anonymous().get("/listings/{listing}").body == public

    expect bo.sign(id).text_at("stage") == "open" and market.status() == "active"
    expect col.sign(id).text_at("stage") == "primary" and market.status() == "pending"
  })
}

test "an added owner counters and rejects" {
  with_server(() => {
    Market { listing, ann, cy, di, .. } = new_market()
    ids = [cy, di].map(agent => agent.submit(listing, plain(500_000_00)).text_at("id"))
    for id in ids { expect ann.sign(id).status() == 200 }
    col = sign_up("col")
    expect add(listing, col).status() == 204

    countered = col.counter(ids[0], 1, plain(510_000_00))
    expect countered.int_at("revision") == 2 and countered.int_at("net_cents") == 294_700_00
    expect countered.json_at("signed_by") == json.encode([col.id])
    expect col.reject(ids[1], 1).text_at("ending") == "rejected"
  })
}

test "an added owner reads the offers that had ended" {
  with_server(() => {
    Market { listing, ann, cy, di, .. } = new_market()
    rejected = di.submit(listing, plain(490_000_00)).text_at("id")
    expect ann.reject(rejected, 1).status() == 200
    open = cy.submit(listing, plain(500_000_00)).text_at("id")
    col = sign_up("col")
    expect add(listing, col).status() == 204

    page = col.client.get("/offers")
    expect page.text_at("items.0.id") == open and page.text_at("items.1.id") == rejected
    expect page.body == ann.client.get("/offers").body
    expect col.read(rejected).text_at("ending") == "rejected"
    expect is_refused(col.sign(rejected), 409, "ended")
    expect is_refused(cy.read(rejected), 404, "no_such_offer")
    expect is_refused(cy.sign(rejected), 404, "no_such_offer")
  })
}

test "a closing needs the added owner, and none is added once the home is sold or delisted" {
  with_server(() => {
    (market, col, ed) = (new_market(), sign_up("col"), sign_up("ed"))
    Market { listing, ann, bo, cy, .. } = market
    expect add(listing, col).status() == 204
    id = market.accept(cy, plain(500_000_00))
    expect col.sign(id).text_at("stage") == "primary"
    for party in [cy, ann, bo] { expect party.post(id, "close").status() == 200 }
    expect market.status() == "pending"
    expect col.post(id, "close").status() == 200 and market.status() == "sold"

    delisted = staff().post("/listings", listing_body("2", [ann.id])).text_at("id")
    expect staff().post("/listings/{delisted}/delist", "").status() == 204
    for home in [listing, delisted] {
      for owner in [ed.id, ann.id, "nobody"] {
        expect is_refused(log_in("site").add_owner(home, owner), 409, "not_for_sale")
      }
    }
  })
}

test "only staff add an owner, and neither a refusal nor a repeat changes anything" {
  with_server(() => {
    (market, site, col) = (new_market(), log_in("site"), sign_up("col"))
    Market { listing, ann, cy, .. } = market
    for (caller, status) in [(ann, 403), (col, 403), (cy, 403), (guest(), 401)] {
      for home in [listing, "nothing"] { expect caller.add_owner(home, col.id).status() == status }
    }

    expect is_refused(site.add_owner("nothing", col.id), 404, "not_found")
    for owner in ["nobody", "col", "", "m".repeat(60_000)] {
      expect is_refused(site.add_owner("nothing", owner), 404, "not_found")
      expect is_refused(site.add_owner(listing, owner), 400, "unknown_owner")
    }

    expect site.client.post("/listings/nothing/owners", `{}`).status() == 400
    expect is_refused(col.compare(listing), 403, "owners_only")
    expect add(listing, market.bo).status() == 204
    expect cy.read(market.accept(cy, plain(500_000_00))).text_at("stage") == "primary"
  })
}

test "a listing takes a 20th owner, and no more" {
  with_server(() => {
    members = List.filled_by(21, number => sign_up("owner{number}"))
    (site, body) = (log_in("site"), listing_body("1", members[..19].map(it => it.id)))
    listing = site.client.post("/listings", body).text_at("id")
    expect add(listing, members[19]).status() == 204
    expect members[19].compare(listing).status() == 200

    expect is_refused(site.add_owner(listing, "nobody"), 400, "unknown_owner")
    expect is_refused(add(listing, members[20]), 409, "too_many_owners")
    expect is_refused(members[20].compare(listing), 403, "owners_only")
    expect add(listing, members[19]).status() == 204
  })
}

test "an added owner outlasts a restart, and owns no other listing" {
  with_server(() => {
    Market { listing, ann, cy, .. } = new_market()
    second = staff().post("/listings", listing_body("2", [ann.id])).text_at("id")
    ids = [listing, second].map(home => cy.submit(home, plain(500_000_00)).text_at("id"))
    col = sign_up("col")
    expect add(listing, col).status() == 204
    kill()
    start([])

    page = col.client.get("/offers")
    expect page.int_at("items.size") == 1 and page.text_at("items.0.id") == ids[0]
    expect col.sign(ids[0]).status() == 200
    expect is_refused(col.compare(second), 403, "owners_only")
  })
}

test "no owner is added to a home under contract, but one is once the deal has been canceled" {
  with_server(() => {
    (market, col) = (new_market(), sign_up("col"))
    Market { listing, ann, bo, cy, .. } = market
    id = market.accept(cy, Terms { ..plain(500_000_00), closing_days: 1 })
    agreed = ann.read(id).body
    expect is_refused(add(listing, col), 409, "under_contract")
    expect is_refused(log_in("site").add_owner(listing, "nobody"), 400, "unknown_owner")
    expect add(listing, bo).status() == 204
    expect ann.read(id).body == agreed and is_refused(col.read(id), 404, "no_such_offer")

    move_clock(day)
    for owner in [ann, bo] { expect owner.post(id, "cancel").status() == 200 }
    canceled = ann.read(id).body
    expect add(listing, col).status() == 204 and col.read(id).body == canceled
  })
}

test "an agent can't be a home's owner and bid on it" {
  with_server(() => {
    Market { listing, ann, cy, di, .. } = new_market()
    ids = [cy, di].map(agent => agent.submit(listing, plain(500_000_00)).text_at("id"))
    expect is_refused(add(listing, cy), 409, "has_live_offer")
    expect is_refused(cy.read(ids[1]), 404, "no_such_offer")
    expect is_refused(cy.compare(listing), 403, "owners_only")

    expect cy.post(ids[0], "withdraw").status() == 200 and add(listing, cy).status() == 204
    expect cy.client.get("/offers").body == ann.client.get("/offers").body
    expect is_refused(cy.submit(listing, plain(510_000_00)), 403, "own_home")
  })
}

test "when adding an owner races the last signature, the offer isn't accepted without them" {
  with_server(() => {
    (market, site, col) = (new_market(), log_in("site"), sign_up("col"))
    Market { listing, ann, bo, cy, .. } = market
    id = cy.submit(listing, plain(500_000_00)).text_at("id")
    expect ann.sign(id).status() == 200

    (added, signed) = simulate(only: [], () => {
      tasks.all(() => site.add_owner(listing, col.id), () => bo.sign(id))
    })

    if added.status() == 204 {
      expect signed.text_at("stage") == "open" and market.status() == "active"
    } else {
      expect is_refused(added, 409, "under_contract") and signed.text_at("stage") == "primary"
    }
  })
}

test "when adding an owner races two offers, they get the other agent's and never make their own" {
  with_server(() => {
    (Market { listing, cy, .. }, site, col) = (new_market(), log_in("site"), new_agent("col"))
    (added, own, other) = simulate(only: [], () => {
      tasks.all(
        () => site.add_owner(listing, col.id),
        () => col.submit(listing, plain(100)),
        () => cy.submit(listing, plain(200)),
      )
    })

    page = col.client.get("/offers")
    expect page.int_at("items.size") == 1
    if added.status() == 204 {
      expect is_refused(own, 403, "own_home") and page.text_at("items.0.id") == other.text_at("id")
    } else {
      expect is_refused(added, 409, "has_live_offer")
      expect page.text_at("items.0.id") == own.text_at("id")
    }
  })
}

test "whatever fails, an owner is added to the listing and its offers together" {
  with_server(() => {
    (Market { listing, ann, cy, .. }, site, col) = (new_market(), log_in("site"), sign_up("col"))
    ids = List.filled_by(2, _ => cy.submit(listing, plain(100)).text_at("id"))
    expect ann.reject(ids[0], 1).status() == 200

    reply = simulate(() => site.add_owner(listing, col.id))
    is_owner = col.compare(listing).status() == 200
    expect is_owner or reply.end is not :status(204)
    expect col.client.get("/offers").int_at("items.size") == if is_owner { 2 } else { 0 }

    expect add(listing, col).status() == 204
    expect col.client.get("/offers").body == ann.client.get("/offers").body
  })
}
