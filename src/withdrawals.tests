import tasks
import server/scenarios
import ./scene {
  Market, is_refused, new_market, plain, ready_for_notice, under_contract, with_kick_out,
  with_server,
}

with scenarios

test "a backup's agent who hasn't heard of its promotion doesn't default" {
  with_server(() => {
    (market, first, id) = ready_for_notice()
    Market { cy, di, .. } = market

    expect cy.post(first, "withdraw").status() == 200
    expect is_refused(di.withdraw(id, "backup"), 409, "stage_changed")
    expect di.read(id).text_at("stage") == "primary" and market.status() == "pending"
    expect di.withdraw(id, "ended").status() == 400
    expect di.withdraw(id, "primary").text_at("ending") == "defaulted"
    expect is_refused(di.withdraw(id, "backup"), 409, "ended")
  })
}

test "a withdrawal that names a stage ends the offer at that one alone" {
  (stage, named) = (each("open", "backup", "primary"), each("open", "backup", "primary"))
  with_server(() => {
    market = new_market()
    Market { listing, ann, bo, cy, di } = market
    if stage == "backup" { _ = market.accept(cy, plain(100)) }
    id = di.submit(listing, plain(200)).text_at("id")
    if stage != "open" {
      for owner in [ann, bo] { expect owner.sign(id).status() == 200 }
    }

    earlier = ann.client.get("/offers").body
    expect is_refused(cy.withdraw(id, named), 404, "no_such_offer")
    expect is_refused(ann.withdraw(id, named), 403, "agent_only")
    reply = di.withdraw(id, named)
    if named == stage {
      expect reply.text_at("ending") == if stage == "primary" { "defaulted" } else { "withdrawn" }
    } else {
      expect is_refused(reply, 409, "stage_changed") and ann.client.get("/offers").body == earlier
    }
  })
}

test "a withdrawal's body may have no stage, and gets 400 first for anything but a live one" {
  with_server(() => {
    market = new_market()
    id = market.accept(market.cy, plain(100))
    for body in [
      `{"stage":"ended"}`,
      `{"stage":null}`,
      `{"stage":1}`,
      `{"stag":"open"}`,
      `{`,
      "null",
    ] {
      for caller in [market.cy, market.ann, market.di] {
        for offer in [id, "nothing"] { expect caller.post(offer, "withdraw", body).status() == 400 }
      }
    }

    expect market.cy.post(id, "withdraw", each("", `{}`)).text_at("ending") == "defaulted"
  })
}

test "when a backup's withdrawal races its promotion, it never defaults" {
  with_server(() => {
    (market, first, id) = under_contract(plain(100), plain(200))
    Market { cy, di, .. } = market
    (_, reply) = simulate(only: [], () => {
      tasks.all(() => cy.withdraw(first, "primary"), () => di.withdraw(id, "backup"))
    })

    if reply.status() == 200 {
      expect reply.text_at("ending") == "withdrawn" and market.status() == "active"
    } else {
      expect is_refused(reply, 409, "stage_changed") and di.read(id).text_at("stage") == "primary"
    }
  })
}

test "a drop counts though its notice has been lifted, so a buyer who then withdraws defaults" {
  with_server(() => {
    (market, id, backup) = ready_for_notice()
    Market { ann, bo, cy, di, .. } = market
    for owner in [ann, bo] { expect owner.give_notice(id, backup).status() == 200 }
    expect di.post(backup, "withdraw").status() == 200
    expect cy.drop(id, "home_sale").status() == 200 and market.status() == "pending"

    ended = cy.post(id, "withdraw")
    expect ended.text_at("ending") == "defaulted" and market.status() == "active"
    expect ended.text_at("terms.conditions.0.kind") == "home_sale" and not ended.contains("deal")
  })
}
