import json
import tasks
import server/scenarios { Call, anonymous, move_clock, power_loss, set_disk_fault, start, wait }
import ./scene {
  Deadline, Market, is_refused, new_market, offer_with, plain, ready_for_notice, staff, with_server,
}

with scenarios

test "a buyer who is refused because their deal has ended doesn't get it back" {
  with_server(() => {
    market = new_market()
    Market { cy, di, .. } = market
    (id, backup) = (offer_with(market, :condition), market.accept(di, plain(560_000_00)))

    move_clock(72h)
    expect is_refused(cy.drop(id, "title"), 409, "ended")
    move_clock(-1h)
    wait(2m)
    expect cy.read(id).text_at("ending") == "condition_not_met"
    expect di.read(backup).text_at("stage") == "primary"
    expect is_refused(cy.drop(id, "title"), 409, "ended")
  })
}

test "while the disk takes no writes, no buyer is told of an ending or a promotion" {
  with_server(() => {
    market = new_market()
    Market { cy, di, .. } = market
    (id, backup) = (offer_with(market, :condition), market.accept(di, plain(560_000_00)))

    set_disk_fault(:full)
    move_clock(72h)
    wait(3s)
    expect cy.drop(id, "title").status() == 503 and di.withdraw(backup, "backup").status() == 503
    (pried, missing) = (di.drop(id, "title"), di.drop("nothing", "title"))
    expect pried.status() == 404 and pried.body == missing.body

    set_disk_fault(:ok)
    wait(1m)
    expect is_refused(cy.drop(id, "title"), 409, "ended")
    expect is_refused(di.withdraw(backup, "backup"), 409, "stage_changed")
  })
}

// Every kind of write on this listing and each of its offers, by everyone who might send one.
fn every_write(market: Market) -> List<Call> {
  Market { listing, ann, cy, di, .. } = market
  (site, page) = (staff(), ann.client.get("/offers"))
  ids = List.filled_by(page.int_at("items.size"), at => page.text_at("items.{at}.id"))

  var actions = List<(Text, Text)>()
  for action in ["withdraw", "cancel", "close", "take-back"] { actions.push((action, "")) }
  for id in ids {
    actions.push(("notice", json.object().put("backup", id).finish()))
  }

  for kind in ["title", "home_sale"] {
    actions.push(("drop-condition", json.object().put("kind", kind).finish()))
  }

  for stage in ["open", "backup", "primary"] {
    actions.push(("withdraw", json.object().put("stage", stage).finish()))
  }

  for revision in [1, 2] {
    seen = json.object().put("revision", revision).finish()
    proposal = json.object().put("revision", revision).put("terms", plain(300)).finish()
    for action in ["counter", "amend"] { actions.push((action, proposal)) }
    for action in ["sign", "reject", "amend", "sign-amendment", "decline-amendment"] {
      actions.push((action, seen))
    }
  }

  var writes: List<Call> = [site.new_request("POST", "/listings/{listing}/delist", "")]
  offer = json.object().put("buyer", "Ed").put("terms", plain(300)).finish()
  for member in [ann, cy, di] {
    owner = json.object().put("owner", member.id).finish()
    writes.push(site.new_request("POST", "/listings/{listing}/owners", owner))
    writes.push(member.client.new_request("POST", "/listings/{listing}/offers", offer))
    for id in ids {
      for (action, body) in actions {
        writes.push(member.client.new_request("POST", "/offers/{id}/{action}", body))
      }
    }
  }

  writes
}

// The disk is full whenever the writes are sent, so none of them changes what the next one gets.
test "a write's refusal is withheld just when it rests on a deadline that hasn't been saved" {
  (deadline, has_backup) = (each(Deadline.all), each(false, true))
  with_server(() => {
    market = new_market()
    _ = offer_with(market, deadline)
    if has_backup { _ = market.accept(market.di, plain(400)) }
    expect market.di.submit(market.listing, plain(500)).status() == 201
    writes = every_write(market)

    set_disk_fault(:full)
    move_clock(71h)
    early = writes.map(write => write.send())
    move_clock(1h)
    unsaved = writes.map(write => write.send())
    set_disk_fault(:ok)
    wait(10m)
    set_disk_fault(:full)
    saved = writes.map(write => write.send())

    for at, final in saved {
      if final.status() == 507 or final.body == early[at].body {
        expect unsaved[at].status() == final.status() and unsaved[at].body == final.body
      } else {
        expect unsaved[at].status() == 503
      }
    }
  })
}

test "whatever fails as a deadline passes, an ending that a refusal told of is never taken back" {
  with_server(() => {
    market = new_market()
    id = offer_with(market, :condition)
    cy = market.cy.with_key("drop")

    replies = simulate(() => {
      move_clock(72h)
      (dropped, closed) = tasks.all(() => cy.drop(id, "title"), () => market.ann.post(id, "close"))
      power_loss()
      move_clock(-1h)
      start([])
      [dropped, closed]
    })

    if replies.any(reply => reply.end is :status(409) and reply.text_at("error") == "ended") {
      expect market.cy.read(id).text_at("ending") == "condition_not_met"
    }
  })
}

test "a refusal doesn't tell of an ending that's still on its way to the disk" {
  with_server(() => {
    market = new_market()
    id = offer_with(market, :condition)
    set_disk_fault(:slow(2s))
    move_clock(72h)
    wait(250ms * each(0..12))
    expect is_refused(market.cy.drop(id, "title"), 409, "ended")

    power_loss()
    set_disk_fault(:ok)
    move_clock(-1h)
    start([])
    expect market.cy.read(id).text_at("ending") == "condition_not_met"
  })
}

test "a notice runs out while the disk is full, though the buyer tried to answer it in time" {
  with_server(() => {
    (market, id, backup) = ready_for_notice()
    (Market { listing, ann, bo, cy, .. }, site) = (market, staff())
    for owner in [ann, bo] { expect owner.give_notice(id, backup).status() == 200 }

    move_clock(71h)
    set_disk_fault(:full)
    expect cy.drop(id, "home_sale").status() == 507 and anonymous().get("/healthz").status() == 200

    move_clock(2h)
    expect is_refused(cy.drop(id, "home_sale"), 503, "unavailable")
    expect is_refused(cy.read(id), 503, "unavailable")
    expect is_refused(site.post("/listings/{listing}/delist", ""), 409, "under_contract")

    set_disk_fault(:ok)
    wait(1m)
    expect cy.read(id).text_at("ending") == "kicked_out"
  })
}
