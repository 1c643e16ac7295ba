// Each of these runs the server in two worlds that differ only in one secret. It fails if an
// outsider is sent anything different, in the scene or on any route after it.
//
// Where two sets of terms may become primary, both have a kick-out clause, since the public status
// says whether there's one.
import server/scenarios { Reply, anonymous, day, move_clock }
import server/two_worlds
import ./scene {
  Market, Person, elaborate, guest, listing_body, log_in, new_agent, new_market, plain, sign_up,
  staff, under_contract, with_kick_out, with_server,
}
import ./terms { SellerCosts, Terms }

with scenarios

// Has a rival, the staff and a guest try the writes that two_worlds can't make up by itself.
fn pry(rival: Person, id: Str) {
  for (outsider, status) in [(rival, 404), (log_in("site"), 404), (guest(), 401)] {
    for revision in [1, 2] {
      expect outsider.sign(id, revision).status() == status
      expect outsider.counter(id, revision, plain(600_000_00)).status() == status
      expect outsider.reject(id, revision).status() == status
      expect outsider.amend(id, revision, plain(600_000_00)).status() == status
      expect outsider.sign_amendment(id, revision).status() == status
      expect outsider.decline(id, revision).status() == status
    }

    expect outsider.give_notice(id, id).status() == status
    for kind in ["home_sale", "financing"] { expect outsider.drop(id, kind).status() == status }
    for stage in ["open", "backup", "primary"] {
      expect outsider.withdraw(id, stage).status() == status
    }

    for action in ["cancel", "close", "take-back"] {
      expect outsider.post(id, action).status() == status
    }
  }
}

// Bids below, between and above the secret prices, and has the last bid accepted. Returns its id.
fn bid(market: Market, agent: Person) -> Text {
  id = agent.submit(market.listing, plain(1_000_00)).text_at("id")
  expect agent.counter(id, 1, plain(900_000_00)).status() == 200
  expect agent.counter(id, 2, with_kick_out(plain(600_000_00))).status() == 200
  for owner in [market.ann, market.bo] { expect owner.sign(id, 3).status() == 200 }
  id
}

test "nobody but its parties can tell what a backup offers" {
  set_time_limit(480s)
  two_worlds.run(with_server, worlds => {
    market = new_market()
    first = market.accept(market.cy, with_kick_out(plain(500_000_00)))
    made = worlds.secretly_either(
      owner: market.di.client,
      outsiders: [market.cy.client, staff(), anonymous()],
      () => market.di.submit(market.listing, with_kick_out(plain(510_000_00))),
      () => market.di.submit(market.listing, elaborate(700_000_00)),
    )

    second = made.text_at("id")
    pry(market.cy, second)
    for owner in [market.ann, market.bo] { expect owner.sign(second).status() == 200 }
    for owner in [market.ann, market.bo] { expect owner.give_notice(first, second).status() == 200 }
  })
}

// Accepts Cy's offer ahead of `backup`, and has the owners try to give notice. The backup is the
// stronger offer in only one world, so only there do they succeed. A write that's saved takes
// longer than one that's refused, and two_worlds only evens that out within the secret's own step.
fn accept_ahead_of(backup: Str, market: Market, terms: Terms, notice_status: Int) -> Reply {
  first = market.accept(market.cy, terms)
  for owner in [market.ann, market.bo] { expect owner.sign(backup).status() == 200 }
  for owner in [market.ann, market.bo] {
    expect owner.give_notice(first, backup).status() == notice_status
  }

  market.cy.read(first)
}

test "a backup's agent can't tell what the primary offer is, even once it has ended" {
  set_time_limit(480s)
  has_ended = each(false, true)
  two_worlds.run(with_server, worlds => {
    market = new_market()
    second = market.di.submit(market.listing, with_kick_out(plain(600_000_00))).text_at("id")
    made = worlds.secretly_either(
      owner: market.cy.client,
      outsiders: [market.di.client, staff(), anonymous()],
      () => accept_ahead_of(second, market, with_kick_out(plain(500_000_00)), notice_status: 200),
      () => accept_ahead_of(second, market, elaborate(700_000_00), notice_status: 409),
    )

    first = made.text_at("id")
    expect market.di.read(bid(market, market.di)).int_at("backup_rank") == 2
    if has_ended { expect market.cy.post(first, "withdraw").status() == 200 }
    pry(market.di, first)
  })
}

test "nobody but its parties can tell what an open offer is, or whether it has been countered" {
  set_time_limit(480s)
  two_worlds.run(with_server, worlds => {
    (market, ed) = (new_market(), new_agent("ed"))
    made = worlds.secretly_either(
      owner: ed.client,
      outsiders: [market.cy.client, market.di.client, staff(), anonymous()],
      () => {
        reply = ed.submit(market.listing, elaborate(700_000_00))
        expect market.ann.counter(reply.text_at("id"), 1, elaborate(800_000_00)).status() == 200
        reply
      },
      () => ed.submit(market.listing, plain(500_000_00)),
    )

    // Cy's offer becomes primary, and Di's stays open.
    _ = bid(market, market.cy)
    expect market.di.submit(market.listing, plain(550_000_00)).status() == 201
    for rival in [market.cy, market.di] { pry(rival, made.text_at("id")) }
  })
}

test "nobody but its parties can tell whether an offer has been amended, or has an amendment pending" {
  set_time_limit(480s)
  is_primary = each(true, false)
  two_worlds.run(with_server, worlds => {
    terms = with_kick_out(plain(500_000_00))
    (market, first, second) = under_contract(terms, terms)
    Market { ann, bo, cy, di, .. } = market
    (agent, id, rival, own) = if is_primary {
      (cy, first, di, second)
    } else {
      (di, second, cy, first)
    }

    _ = worlds.secretly(
      owner: agent.client,
      outsiders: [rival.client, staff(), anonymous()],
      () => {
        expect agent.amend(id, 1, with_kick_out(plain(700_000_00))).status() == 200
        for owner in [ann, bo] { expect owner.sign_amendment(id, 2).status() == 200 }
        agent.amend(id, 2, plain(800_000_00))
      },
    )

    pry(rival, id)
    expect rival.amend(own, 1, with_kick_out(plain(600_000_00))).status() == 200
    for owner in [ann, bo] { expect owner.sign_amendment(own, 2).status() == 200 }
  })
}

// In one world every offer here would leave the sellers short.
test "no buyer can tell what the sellers' costs are" {
  set_time_limit(480s)
  two_worlds.run(with_server, worlds => {
    (site, ann, bo, cy, di) =
      (staff(), sign_up("ann"), sign_up("bo"), new_agent("cy"), new_agent("di"))
    heavy = SellerCosts { commission_bps: 700, fixed_cents: 950_000_00 }
    made = worlds.secretly_either(
      owner: ann.client,
      outsiders: [cy.client, di.client, anonymous()],
      () => site.post("/listings", listing_body("1", [ann.id, bo.id], SellerCosts {})),
      () => site.post("/listings", listing_body("1", [ann.id, bo.id], heavy)),
    )

    market = Market { listing: made.text_at("id"), ann, bo, cy, di }
    first = market.accept(cy, with_kick_out(plain(500_000_00)))
    second = bid(market, di)
    for (agent, id, revision) in [(cy, first, 1), (di, second, 3)] {
      price_cents = if id == first { 490_000_00 } else { 590_000_00 }
      expect ann.amend(id, revision, with_kick_out(plain(price_cents))).status() == 200
      for party in [agent, bo] {
        expect party.sign_amendment(id, revision + 1).status() == 200
      }

      expect agent.amend(id, revision + 1, plain(price_cents)).status() == 200
    }

    for owner in [ann, bo] { expect owner.give_notice(first, second).status() == 200 }
    expect cy.drop(first, "home_sale").status() == 200 and cy.post(first, "close").status() == 200
    pry(cy, second)
    pry(di, first)
  })
}

test "a buyer can't tell that one owner had asked for a notice" {
  set_time_limit(480s)
  two_worlds.run(with_server, worlds => {
    market = new_market()
    first = market.accept(market.cy, with_kick_out(plain(500_000_00)))
    second = bid(market, market.di)
    _ = worlds.secretly(
      owner: market.ann.client,
      outsiders: [market.cy.client, market.di.client, anonymous()],
      () => market.bo.give_notice(first, second),
    )

    expect market.ann.read(first).status() == 200
    expect market.cy.drop(first, "home_sale").status() == 200
    for party in [market.cy, market.bo] { expect party.post(first, "close").status() == 200 }
    pry(market.cy, second)
    pry(market.di, first)
  })
}

test "a buyer can't tell whether an owner's request for a notice or to cancel was taken back" {
  set_time_limit(480s)
  is_notice = each(false, true)
  two_worlds.run(with_server, worlds => {
    market = new_market()
    Market { ann, bo, cy, di, .. } = market
    terms = if is_notice {
      with_kick_out(plain(100))
    } else {
      Terms { ..plain(100), closing_days: 1 }
    }

    (first, second) = (market.accept(cy, terms), bid(market, di))
    move_clock(day)
    asked = if is_notice { bo.give_notice(first, second) } else { bo.post(first, "cancel") }
    expect asked.status() == 200
    _ = worlds.secretly(
      owner: ann.client,
      outsiders: [cy.client, di.client, anonymous()],
      () => bo.post(first, "take-back"),
    )

    expect ann.read(first).status() == 200
    for action in ["take-back", "close", "take-back"] { _ = cy.post(first, action) }
    pry(cy, second)
    pry(di, first)
  })
}
