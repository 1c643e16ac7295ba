// Tests of the whole server: callers who act at once, crashes, and who may call each route.
import json
import tasks
import server/access_test { Customer }
import server/request_search
import server/scenarios { move_clock, wait }
import ./scene {
  Market, elaborate, listing_body, log_in, new_agent, new_market, plain, sign_up, staff,
  under_contract, with_kick_out, with_server,
}
import ./terms { Terms }

with scenarios

test "when two offers get their last signatures at once, one is primary and one is its backup" {
  with_server(() => {
    Market { listing, ann, bo, cy, di } = new_market()
    ids = [cy, di].map(agent => agent.submit(listing, plain(500_000_00)).text_at("id"))
    expect ann.sign(ids[0]).status() == 200 and bo.sign(ids[1]).status() == 200

    last_signers = [bo, ann]
    replies = simulate(only: [], () => tasks.map_index(2, i => last_signers[i].sign(ids[i])))
    expect replies.map(reply => reply.text_at("stage")).sorted() == ["backup", "primary"]
  })
}

test "when the last signature races a counteroffer, only one of them counts" {
  with_server(() => {
    Market { listing, ann, bo, cy, .. } = new_market()
    id = cy.submit(listing, plain(500_000_00)).text_at("id")
    expect ann.sign(id).status() == 200

    (signed, countered) = simulate(only: [], () => {
      tasks.all(() => bo.sign(id), () => cy.counter(id, 1, plain(1)))
    })

    offer = ann.read(id)
    if signed.status() == 200 {
      expect countered.status() == 409
      expect offer.text_at("stage") == "primary" and offer.int_at("terms.price_cents") == 500_000_00
    } else {
      expect signed.status() == 409 and countered.status() == 200
      expect offer.text_at("stage") == "open" and offer.int_at("signed_by.size") == 1
    }
  })
}

test "a backup isn't told that it's primary while the first buyer's answer is being saved" {
  with_server(() => {
    (market, first, second) = under_contract(with_kick_out(plain(500_000_00)), plain(510_000_00))
    expect market.ann.give_notice(first, second).status() == 200
    due = json.decode<Moment>(market.bo.give_notice(first, second).json_at("deal.notice_due"))

    move_clock(due - Clock.now() - 1ms)
    _ = tasks.sleep(due - Clock.now() - 1ms)  // The clock is only moved by whole milliseconds.
    (dropped, told) = simulate(only: [], () => {
      tasks.all(
        () => market.cy.drop(first, "home_sale"),
        () => {
          _ = tasks.sleep(1ms)
          expect Clock.now() >= due
          market.di.read(second)
        },
      )
    })

    expect told.text_at("stage") == if dropped.status() == 200 { "backup" } else { "primary" }
  })
}

test "whatever fails, a withdrawal and its promotion are saved together, and once" {
  with_server(() => {
    (market, first, second) = under_contract(plain(500_000_00), plain(490_000_00))
    cy = market.cy.with_key("leave")

    reply = simulate(() => cy.post(first, "withdraw"))
    stages = [first, second].map(id => market.ann.read(id).text_at("stage"))
    if reply.end is :status(200) or stages != ["primary", "backup"] {
      expect stages == ["ended", "primary"]
    }

    expect cy.post(first, "withdraw").status() == 200
    expect market.di.read(second).text_at("stage") == "primary"
  })
}

test "whatever fails as a notice runs out, the backup is promoted as of that moment" {
  with_server(() => {
    (market, first, second) = under_contract(with_kick_out(plain(500_000_00)), plain(510_000_00))
    expect market.ann.give_notice(first, second).status() == 200
    due = market.bo.give_notice(first, second).text_at("deal.notice_due")

    move_clock(72h - 3s)
    simulate(() => wait(6s))
    expect market.cy.read(first).text_at("ended_at") == due
    expect market.di.read(second).text_at("deal.since") == due
  })
}

// A customer is one home's owner, and an agent who makes offers on it. The two tests below find
// each route by themselves, and copy these requests where they can't make one up.
fn set_up_customer(name: Str) -> Customer {
  (owner, agent, site) = (sign_up(name), new_agent("{name}-agent"), staff())
  listing = site.post("/listings", listing_body(name, [owner.id])).text_at("id")
  terms = [
    Terms { ..plain(90), closing_days: 1 },
    with_kick_out(plain(100)),
    elaborate(200),
    plain(300),
    plain(400),
  ]
  [late, first, stronger, countered, rejected] =
    terms.map(it => agent.submit(listing, it).text_at("id")) else panic("there are five")
  for id in [late, first, stronger] { expect owner.sign(id).status() == 200 }
  expect owner.counter(countered, 1, elaborate(350)).status() == 200
  expect owner.reject(rejected, 1).status() == 200

  expect agent.amend(stronger, 1, elaborate(210)).status() == 200
  expect owner.decline(stronger, 2).status() == 200
  expect owner.amend(first, 1, with_kick_out(plain(110))).status() == 200
  expect agent.sign_amendment(first, 2).status() == 200

  withdrawn = agent.submit(listing, plain(500)).text_at("id")
  expect agent.withdraw(withdrawn, "open").status() == 200

  // These deals are left ready for a cancellation, a notice or a dropped condition.
  other = site.post("/listings", listing_body("{name} 2", [owner.id])).text_at("id")
  third = site.post("/listings", listing_body("{name} 3", [owner.id])).text_at("id")
  for (home, at) in [(other, 0), (third, 1), (third, 2)] {
    expect owner.sign(agent.submit(home, terms[at]).text_at("id")).status() == 200
  }

  // This home gains an owner while it has an open offer and an ended one.
  inherited = site.post("/listings", listing_body("{name} 4", [owner.id])).text_at("id")
  ids = terms[3..].map(it => agent.submit(inherited, it).text_at("id"))
  expect owner.reject(ids[0], 1).status() == 200
  heir = json.object().put("owner", sign_up("{name}-heir").id).finish()
  expect site.post("/listings/{inherited}/owners", heir).status() == 204

  move_clock(24h)
  for action in ["close", "take-back"] { expect owner.post(late, action).status() == 200 }
  expect owner.post(late, "cancel").status() == 200
  expect owner.give_notice(first, stronger).status() == 200
  expect agent.drop(first, "home_sale").status() == 200

  spare = log_in(name).client
  Customer {
    people: [owner.client, agent.client],
    staff: [site],
    staff_only: [
      "POST /listings",
      "POST /listings/:id/delist",
      "POST /listings/:id/owners",
      "POST /agents/*",
    ],
    leavers: [(spare, spare.new_request("POST", "/logout", ""))],
  }
}

test "each route keeps one home's parties apart from another's" {
  set_time_limit(5m)
  access_test.run(with_server, set_up_customer, [
    // Listings are public, and any approved agent may make an offer on one.
    :shared("GET /listings"),
    :shared("GET /listings/:id"),
    :shared_input("POST /listings/:id/offers", "id"),
  ])
}

test "no sequence of requests breaks a rule" (seed: request_search.Seed) {
  set_time_limit(5m)
  request_search.run(with_server, seed, set_up_customer)
}
