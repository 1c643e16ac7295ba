import json
import tasks
import server/scenarios { day, move_clock }
import ./scene { Market, is_refused, new_market, plain, under_contract, with_kick_out, with_server }
import ./terms { Terms }

with scenarios

test "a request for a notice can be taken back until the notice is served" {
  with_server(() => {
    (market, first, second) =
      under_contract(with_kick_out(plain(500_000_00)), plain(510_000_00, backup_days: 90))
    Market { ann, bo, cy, di, .. } = market
    unasked = cy.read(first).body

    expect ann.give_notice(first, second).status() == 200 and cy.read(first).body == unasked
    expect ann.post(first, "take-back").int_at("notice_requests.size") == 0
    expect cy.read(first).body == unasked
    alone = bo.give_notice(first, second)
    expect alone.int_at("notice_requests.size") == 1
    expect alone.text_at("notice_requests.0.owner") == bo.id and not alone.contains("notice_due")
    expect cy.read(first).body == unasked

    move_clock(day)
    earliest = Clock.now() + 72h - 1ms  // A change's time is in whole milliseconds.
    due = ann.give_notice(first, second).json_at("deal.notice_due")
    expect earliest < json.decode<Moment>(due) <= Clock.now() + 72h

    served = ann.read(first).body
    expect is_refused(ann.post(first, "take-back"), 409, "notice_running")
    expect cy.post(first, "take-back").json_at("deal.notice_due") == due
    expect ann.read(first).body == served

    // This lifts the notice.
    expect di.post(second, "withdraw").status() == 200
    expect ann.post(first, "take-back").body == alone.body
  })
}

test "a home isn't sold on a confirmation that was taken back" {
  with_server(() => {
    market = new_market()
    Market { ann, bo, cy, .. } = market
    id = market.accept(cy, plain(500_000_00))
    (early, last) = each((ann, cy), (cy, ann))
    for party in [early, bo] { expect party.post(id, "close").status() == 200 }
    for _ in 0..2 { expect early.post(id, "take-back").status() == 200 }

    confirmed = last.post(id, "close").json_at("deal.closing_confirmed_by")
    expect confirmed == json.encode([bo.id, last.id].sorted()) and market.status() == "pending"
    expect early.post(id, "close").status() == 200 and market.status() == "sold"
    expect is_refused(early.post(id, "take-back"), 409, "ended")
    expect is_refused(market.di.post(id, "take-back"), 404, "no_such_offer")
  })
}

test "only the owner who asked to cancel can take that back" {
  with_server(() => {
    (market, first, second) =
      under_contract(Terms { ..plain(500_000_00), closing_days: 1 }, plain(490_000_00))
    Market { listing, ann, bo, cy, di } = market
    move_clock(day)
    expect ann.post(first, "cancel").status() == 200
    for other in [cy, bo] { expect other.post(first, "take-back").status() == 200 }
    expect ann.read(first).json_at("cancel_requests") == json.encode([ann.id])

    expect ann.post(first, "take-back").status() == 200
    alone = bo.post(first, "cancel")
    expect alone.text_at("stage") == "primary"
    expect alone.json_at("cancel_requests") == json.encode([bo.id])

    expect is_refused(di.post(first, "take-back"), 404, "no_such_offer")
    open = di.submit(listing, plain(100)).text_at("id")
    for id in [second, open] {
      expect is_refused(di.post(id, "take-back"), 409, "not_primary")
    }
  })
}

test "when a take-back races the last confirmation, only one of them counts" {
  with_server(() => {
    market = new_market()
    Market { ann, bo, cy, .. } = market
    id = market.accept(cy, plain(500_000_00))
    for owner in [ann, bo] { expect owner.post(id, "close").status() == 200 }

    (taken, closed) = simulate(only: [], () => {
      tasks.all(() => ann.post(id, "take-back"), () => cy.post(id, "close"))
    })

    expect closed.status() == 200
    if taken.status() == 200 {
      expect market.status() == "pending"
    } else {
      expect is_refused(taken, 409, "ended") and market.status() == "sold"
    }
  })
}

test "whatever fails, a take-back can be retried, and a late retry leaves a newer request alone" {
  has_asked = each(true, false)
  with_server(() => {
    market = new_market()
    (ann, id) = (market.ann, market.accept(market.cy, plain(500_000_00)))
    if has_asked { expect ann.post(id, "close").status() == 200 }
    retrying = ann.with_key("undo")

    reply = simulate(() => retrying.post(id, "take-back"))
    if reply.end is not :status(200) { expect retrying.post(id, "take-back").status() == 200 }
    expect ann.read(id).int_at("deal.closing_confirmed_by.size") == 0

    expect ann.post(id, "close").status() == 200 and retrying.post(id, "take-back").status() == 200
    expect ann.read(id).int_at("deal.closing_confirmed_by.size") == 1
  })
}
