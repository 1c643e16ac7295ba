import json
import tasks
import server/scenarios { Reply, day, kill, move_clock, start }
import ./money { Cents }
import ./samples { inspected }
import ./scene {
  Market, Person, elaborate, in_days, is_refused, new_agent, plain, primary_only, ready_for_notice,
  suspend, under_contract, with_kick_out, with_server,
}
import ./terms { Condition, Credit, Days, Terms }

with scenarios

// These terms have a 10-day inspection too.
fn financed(days: Days) -> Terms {
  terms = inspected(primary_only(500_000_00), 10)
  Terms { ..terms, conditions: terms.conditions + [Condition { kind: :financing, days }] }
}

fn repaired(cents: Cents) -> Terms {
  Terms { ..primary_only(500_000_00), credits: [Credit { purpose: :repairs, cents }] }
}

// Cy's deal has a 10-day inspection, and Di's backup is weaker.
fn under_inspection() -> (Market, Text, Text) {
  under_contract(inspected(primary_only(500_000_00), 10), plain(480_000_00))
}

test "a declined amendment leaves the offer as it was, and its number isn't used again" {
  with_server(() => {
    (market, first, second) = under_inspection()
    Market { ann, bo, cy, di, .. } = market
    (id, agent) = each((first, cy), (second, di))
    move_clock(day)
    agreed = ann.read(id).body

    expect agent.amend(id, 1, plain(470_000_00)).int_at("amendment.revision") == 2
    expect each(bo, agent).decline(id, 2).status() == 200 and ann.read(id).body == agreed
    expect is_refused(ann.decline(id, 2), 409, "no_amendment")
    expect is_refused(ann.sign_amendment(id, 2), 409, "no_amendment")
    expect is_refused(agent.amend(id, 2, plain(470_000_00)), 409, "stale_revision")

    expect agent.amend(id, 1, plain(470_000_00)).int_at("amendment.revision") == 3
    for revision in [1, 2, 4] {
      expect is_refused(ann.sign_amendment(id, revision), 409, "stale_revision")
      expect is_refused(ann.decline(id, revision), 409, "stale_revision")
      expect is_refused(ann.amend(id, revision, plain(480_000_00)), 409, "stale_revision")
    }
  })
}

// These terms don't fit their type, so they can't even be read.
fn amend_for_nothing(party: Person, id: Str) -> Reply {
  party.post(id, "amend", `{"revision":9,"terms":{"price_cents":0,"conditions":[]}}`)
}

test "refusals come in order, and change nothing" {
  with_server(() => {
    (market, first, second) = under_contract(financed(30), plain(480_000_00))
    Market { listing, ann, di, .. } = market
    (open, ended) = (
      di.submit(listing, primary_only(500_000_00)).text_at("id"),
      market.accept(di, plain(480_000_00)),
    )
    expect di.post(ended, "withdraw").status() == 200
    move_clock(day * 4)
    compared = ann.compare(listing).body

    // Each of these has the faults of the one before it too.
    due = financed(4)
    added = Terms { ..due, conditions: due.conditions + [Condition { kind: :appraisal, days: 9 }] }
    unsound = Terms { ..added, closing_days: 1 }
    for (caller, id, status, code) in [
      (di, first, 404, "no_such_offer"),
      (market.cy, ended, 404, "no_such_offer"),
      (di, ended, 409, "ended"),
      (di, open, 409, "not_accepted"),
    ] {
      expect is_refused(amend_for_nothing(caller, id), status, code)
      expect is_refused(caller.amend(id, 9, unsound), status, code)
      expect is_refused(caller.sign_amendment(id, 9), status, code)
      expect is_refused(caller.decline(id, 9), status, code)
    }

    for id in [first, second] {
      expect amend_for_nothing(ann, id).status() == 400
      expect is_refused(ann.amend(id, 9, unsound), 400, "condition_outlasts_closing")
      expect is_refused(ann.amend(id, 9, added), 409, "stale_revision")
      expect is_refused(ann.amend(id, 1, added), 409, "new_condition")
    }

    expect is_refused(ann.amend(first, 1, due), 409, "already_due")
    expect is_refused(ann.amend(second, 1, primary_only(500_000_00)), 409, "no_backup_clause")
    expect ann.compare(listing).body == compared
  })
}

test "an amendment has to give its conditions, though an offer or a counteroffer needn't" {
  with_server(() => {
    (market, id, backup) =
      under_contract(with_kick_out(primary_only(500_000_00)), plain(560_000_00))
    Market { listing, ann, bo, cy, di } = market
    rest = `"price_cents":49000000,"closing_days":60,"sign_by":` + json.encode(in_days(5))
    terms = `"terms":{` + rest + `}`
    body = `{"revision":1,` + terms + `}`
    with_null = `{"revision":1,"terms":{"conditions":null,` + rest + `}}`

    for (agent, own, sent) in [(cy, id, body), (cy, id, with_null), (di, backup, body)] {
      reply = agent.post(own, "amend", sent)
      expect reply.status() == 400 and reply.text_at("field") == "terms.conditions"
      expect reply.text_at("message").contains("conditions")
    }

    expect not cy.read(id).contains("amendment")
    expect is_refused(di.post(id, "amend", body), 404, "no_such_offer")

    offered = di.client.post("/listings/{listing}/offers", `{"buyer":"Ed",` + terms + `}`)
    other = offered.text_at("id")
    expect offered.status() == 201 and ann.post(other, "counter", body).status() == 200
    expect is_refused(di.post(other, "amend", body), 409, "not_accepted")
    expect di.post(other, "withdraw").status() == 200
    expect is_refused(di.post(other, "amend", body), 409, "ended")

    dropping = cy.post(id, "amend", `{"revision":1,"terms":{"conditions":[],` + rest + `}}`)
    expect dropping.int_at("amendment.revision") == 2
    for owner in [ann, bo] { expect owner.sign_amendment(id, 2).status() == 200 }
    expect market.status() == "pending"
  })
}

type Given = in_full | left_out | as_null

test "whichever terms an amendment says nothing of, it drops no condition" (given: [Given; 4]) {
  is_primary = each(true, false)
  with_server(() => {
    agreed = elaborate(500_000_00)
    (market, first, second) = under_contract(agreed, agreed)
    id = if is_primary { first } else { second }

    var terms = json.parse(json.encode(agreed)).tree()
    for at, name in ["conditions", "kick_out", "credits", "backup_until"] {
      match given[at] {
        :in_full => {}
        :left_out => expect terms.remove(name) is not none
        :as_null => expect terms.put(name, :null)
      }
    }

    body = json.object().put("revision", 1).put("terms", terms).finish()
    reply = market.ann.post(id, "amend", body)
    if given[0] is not :in_full {
      expect reply.status() == 400 and reply.text_at("field") == "terms.conditions"
    } else if given[2] is :as_null {
      expect reply.status() == 400 and reply.text_at("field") == "terms.credits"
    } else if given[3] is not :in_full and not is_primary {
      expect is_refused(reply, 409, "no_backup_clause")
    } else {
      expect reply.json_at("amendment.terms.conditions") == reply.json_at("terms.conditions")
    }
  })
}

test "a pending amendment and the other actions on a deal leave each other alone" {
  with_server(() => {
    (market, id, _) = under_contract(primary_only(500_000_00), plain(480_000_00))
    Market { ann, cy, .. } = market
    expect ann.post(id, "close").status() == 200
    proposed = cy.amend(id, 1, repaired(6_000_00))
    expect proposed.text_at("deal.closing_confirmed_by.0") == ann.id

    for reply in [
      ann.sign(id, 2),
      ann.counter(id, 2, primary_only(500_000_00)),
      ann.reject(id, 2),
    ] {
      expect is_refused(reply, 409, "not_open")
    }

    expect cy.post(id, "take-back").body == proposed.body
  })
}

test "an amendment lapses at its own sign_by, and the offer goes on" {
  with_server(() => {
    (market, first, second) = under_inspection()
    (ann, id) = (market.ann, each(first, second))
    move_clock(day)
    agreed = ann.read(id).body
    brief = Terms { ..plain(490_000_00), sign_by: in_days(5) }
    expect ann.amend(id, 1, brief).int_at("amendment.revision") == 2

    move_clock(day * 5 - 1m)
    expect ann.read(id).int_at("amendment.revision") == 2
    move_clock(1m)
    expect is_refused(market.bo.sign_amendment(id, 2), 409, "no_amendment")
    expect is_refused(ann.decline(id, 2), 409, "no_amendment") and ann.read(id).body == agreed
    expect ann.amend(id, 1, plain(490_000_00)).int_at("amendment.revision") == 3
  })
}

test "an amendment lapses when its offer ends or is promoted" {
  with_server(() => {
    (market, first, second) = under_inspection()
    Market { cy, di, .. } = market
    move_clock(day * 9)
    expect cy.amend(first, 1, primary_only(500_000_00)).status() == 200
    expect di.amend(second, 1, plain(520_000_00)).status() == 200

    if each(true, false) { move_clock(day) } else { _ = cy.post(first, "withdraw") }
    (ended, promoted) = (cy.read(first), di.read(second))
    expect ended.text_at("stage") == "ended" and not ended.contains("amendment")
    expect promoted.text_at("stage") == "primary" and not promoted.contains("amendment")
    expect di.amend(second, 1, primary_only(500_000_00)).int_at("amendment.revision") == 3
  })
}

// How long after the deal became primary this field's time is.
fn time_to(offer: Reply, path: Str) -> Duration {
  json.decode<Moment>(offer.json_at(path)) - json.decode<Moment>(offer.json_at("deal.since"))
}

// Has the agent propose these terms, and both owners sign. Returns the offer as Bo then sees it.
fn agree(market: Market, agent: Person, id: Str, terms: Terms) -> Reply {
  revision = agent.amend(id, agent.read(id).int_at("revision"), terms).int_at("amendment.revision")
  expect market.ann.sign_amendment(id, revision).int_at("revision") < revision
  amended = market.bo.sign_amendment(id, revision)
  expect amended.int_at("revision") == revision
  amended
}

test "a repair credit takes effect once everyone has signed the very same amendment" {
  with_server(() => {
    (market, id, backup) = under_inspection()
    Market { ann, bo, cy, di, .. } = market
    (agreed, unaware) = (ann.read(id), di.read(backup).body)
    move_clock(day * 8)

    proposed = cy.amend(id, 1, repaired(6_000_00))
    expect proposed.int_at("amendment.revision") == 2 and not proposed.contains("net_cents")
    expect proposed.json_at("amendment.signed_by") == json.encode([cy.id])
    signed = ann.sign_amendment(id, 2)
    expect signed.int_at("net_cents") == 285_000_00 and not signed.contains("original_terms")
    expect signed.int_at("amendment.net_cents") == 279_000_00
    expect ann.sign_amendment(id, 2).body == signed.body
    expect market.status() == "contingent" and di.read(backup).body == unaware

    replaced = bo.amend(id, 2, repaired(4_000_00))
    expect replaced.int_at("amendment.revision") == 3
    expect replaced.json_at("amendment.signed_by") == json.encode([bo.id])
    expect is_refused(cy.sign_amendment(id, 2), 409, "stale_revision")
    expect cy.sign_amendment(id, 3).json_at("terms") == agreed.json_at("terms")

    amended = ann.sign_amendment(id, 3)
    expect amended.int_at("revision") == 3 and amended.int_at("net_cents") == 281_000_00
    expect amended.json_at("terms") == replaced.json_at("amendment.terms")
    expect amended.json_at("original_terms") == agreed.json_at("terms")
    for path in ["deal.since", "deal.closing_due"] {
      expect amended.text_at(path) == agreed.text_at(path)
    }

    expect not amended.contains("amendment")
    expect market.status() == "pending" and di.read(backup).body == unaware
  })
}

test "an extension survives a restart, but stops no clock until it's signed" {
  with_server(() => {
    (market, id, backup) = under_inspection()
    Market { ann, bo, cy, di, .. } = market
    agreed = cy.read(id)
    move_clock(day * 9)
    longer = Terms { ..inspected(primary_only(500_000_00), 20), closing_days: 55 }

    expect cy.amend(id, 1, longer).status() == 200 and ann.sign_amendment(id, 2).status() == 200
    kill()
    start([])

    if each(true, false) {
      expect bo.sign_amendment(id, 2).status() == 200
      move_clock(day * 2)
      extended = cy.read(id)
      expect time_to(extended, "deal.open_conditions.0.due") == day * 20
      expect time_to(extended, "deal.closing_due") == day * 55
    } else {
      move_clock(day * 2)
      expect is_refused(bo.sign_amendment(id, 2), 409, "ended")
      (ended, due) = (cy.read(id), agreed.text_at("deal.open_conditions.0.due"))
      expect ended.text_at("ending") == "condition_not_met" and ended.text_at("ended_at") == due
      expect ended.json_at("terms") == agreed.json_at("terms") and not ended.contains("amendment")
      expect di.read(backup).text_at("deal.since") == due
    }
  })
}

test "an amendment can't bring a condition back, or leave one that's already due" {
  with_server(() => {
    (market, id, _) = under_contract(financed(30), plain(480_000_00))
    Market { ann, bo, cy, .. } = market
    move_clock(day * 5)
    expect is_refused(ann.amend(id, 1, financed(4)), 409, "already_due")
    expect ann.amend(id, 1, financed(40)).status() == 200
    expect cy.drop(id, "inspection").status() == 200
    for party in [cy, bo] { expect party.sign_amendment(id, 2).status() == 200 }
    amended = cy.read(id)
    expect amended.int_at("deal.open_conditions.size") == 1
    expect amended.text_at("deal.open_conditions.0.kind") == "financing"
    expect time_to(amended, "deal.open_conditions.0.due") == day * 40

    expect ann.amend(id, 2, financed(6)).status() == 200
      and bo.sign_amendment(id, 3).status() == 200
    move_clock(day * 2)
    expect is_refused(cy.sign_amendment(id, 3), 409, "already_due")
    expect cy.read(id).json_at("deal") == amended.json_at("deal")

    // The inspection's day has passed, but it was dropped. Once it's left out, it can't be listed.
    move_clock(day * 8)  // Amendment 3 lapses.
    expect agree(market, cy, id, financed(40)).json_at("deal") == amended.json_at("deal")
    expect agree(market, cy, id, primary_only(500_000_00)).int_at("deal.open_conditions.size") == 0
    expect is_refused(
      cy.amend(id, 5, inspected(primary_only(500_000_00), 10)),
      409,
      "new_condition",
    )
  })
}

test "amending a deal lifts its notice, and a new one needs every owner again" {
  with_server(() => {
    (market, id, backup) =
      under_contract(with_kick_out(primary_only(500_000_00)), plain(520_000_00))
    Market { ann, bo, cy, .. } = market
    move_clock(day)
    for owner in [ann, bo] { expect owner.give_notice(id, backup).status() == 200 }
    due = cy.read(id).text_at("deal.notice_due")
    expect cy.amend(id, 1, with_kick_out(primary_only(505_000_00))).text_at("deal.notice_due")
      == due

    move_clock(day)
    expect ann.sign_amendment(id, 2).text_at("deal.notice_due") == due
    amended = bo.sign_amendment(id, 2)
    expect not amended.contains("notice_due") and amended.int_at("notice_requests.size") == 0

    move_clock(day * 3)
    alone = ann.give_notice(id, backup)
    expect alone.text_at("stage") == "primary" and not alone.contains("notice_due")
    expect day * 8 <= time_to(bo.give_notice(id, backup), "deal.notice_due") < day * 8 + 1m
  })
}

// What happens once a notice has been served.
type Sequel = runs_out | backup_withdraws | amended_again

test "a notice ends the amendment that was pending, and only a later one can lift it" {
  with_server(() => {
    agreed = with_kick_out(primary_only(500_000_00))
    longer = Terms { ..agreed, conditions: [Condition { kind: :home_sale, days: 55 }] }
    (market, id, backup) = under_contract(agreed, plain(560_000_00))
    Market { ann, bo, cy, di, .. } = market
    expect ann.amend(id, 1, longer).int_at("amendment.revision") == 2
    expect bo.sign_amendment(id, 2).status() == 200
    (pending, behind) = (cy.read(id).body, di.amend(backup, 1, plain(570_000_00)).body)

    expect ann.give_notice(id, backup).status() == 200 and cy.read(id).body == pending
    due = bo.give_notice(id, backup).text_at("deal.notice_due")
    served = cy.read(id)
    expect served.text_at("deal.notice_due") == due and not served.contains("amendment")
    expect di.read(backup).body == behind

    match each(Sequel.all) {
      :runs_out => {
        move_clock(71h)
        expect is_refused(cy.sign_amendment(id, 2), 409, "no_amendment")
        move_clock(1h)
        expect cy.read(id).text_at("ending") == "kicked_out"
        expect di.read(backup).text_at("stage") == "primary"
      }
      :backup_withdraws => {
        expect di.post(backup, "withdraw").status() == 200
        expect not cy.read(id).contains("notice_due")
        expect is_refused(cy.sign_amendment(id, 2), 409, "no_amendment")
      }
      :amended_again => {
        move_clock(1h)
        proposed = cy.amend(id, 1, longer)
        expect proposed.int_at("amendment.revision") == 3
        expect proposed.json_at("amendment.signed_by") == json.encode([cy.id])
        expect proposed.text_at("deal.notice_due") == due
        for owner in [ann, bo] { expect owner.sign_amendment(id, 3).status() == 200 }
        expect not cy.read(id).contains("notice_due")
        expect time_to(cy.read(id), "deal.open_conditions.0.due") == day * 55
      }
    }
  })
}

test "a kick-out clause can be removed and added" {
  with_server(() => {
    (market, id, backup) =
      under_contract(with_kick_out(primary_only(500_000_00)), plain(520_000_00))
    Market { ann, cy, .. } = market
    _ = agree(market, cy, id, Terms { ..with_kick_out(primary_only(500_000_00)), kick_out: none })
    expect is_refused(ann.give_notice(id, backup), 409, "no_kick_out_clause")
    expect market.status() == "contingent"
    _ = agree(market, cy, id, with_kick_out(primary_only(500_000_00)))
    expect ann.give_notice(id, backup).status() == 200 and market.status() == "active_kick_out"
  })
}

test "a closing that was confirmed on other terms has to be confirmed again" {
  with_server(() => {
    (market, id, _) = under_contract(primary_only(500_000_00), plain(480_000_00))
    Market { ann, bo, cy, .. } = market
    for owner in [ann, bo] { expect owner.post(id, "close").status() == 200 }
    expect agree(market, cy, id, primary_only(490_000_00)).int_at("deal.closing_confirmed_by.size")
      == 0
    expect cy.post(id, "close").status() == 200 and market.status() == "pending"

    expect cy.amend(id, 2, primary_only(485_000_00)).status() == 200
    for owner in [ann, bo] { expect owner.post(id, "close").status() == 200 }
    sold = cy.read(id)
    expect market.status() == "sold" and not sold.contains("amendment")
    expect sold.int_at("terms.price_cents") == 490_000_00
    expect sold.int_at("original_terms.price_cents") == 500_000_00
  })
}

test "an amendment may set a closing date that has passed" {
  with_server(() => {
    (market, id, _) = under_contract(primary_only(500_000_00), plain(480_000_00))
    move_clock(day * 5)
    amended = agree(market, market.cy, id, Terms { ..primary_only(500_000_00), closing_days: 1 })
    expect time_to(amended, "deal.closing_due") == day
  })
}

test "an amended backup keeps its rank, and a notice stands only while it's stronger" {
  with_server(() => {
    (market, id, second) =
      under_contract(with_kick_out(primary_only(500_000_00)), plain(480_000_00))
    Market { listing, ann, bo, di, .. } = market
    third = market.accept(new_agent("ed"), plain(560_000_00))
    expect is_refused(ann.give_notice(id, third), 409, "not_next_in_line")

    expect agree(market, di, second, plain(510_000_00)).int_at("backup_rank") == 1
    compared = ann.compare(listing)
    for at, offer in [third, second, id] { expect compared.text_at("offers.{at}.id") == offer }

    named = each(third, second)
    for owner in [ann, bo] { expect owner.give_notice(id, named).status() == 200 }
    served = ann.read(id)
    _ = agree(market, di, second, plain(505_000_00))
    expect served.contains("notice_due") and ann.read(id).body == served.body

    weaker = agree(market, di, second, plain(500_000_00))
    expect weaker.int_at("original_terms.price_cents") == 480_000_00
    lifted = ann.read(id)
    expect not lifted.contains("notice_due")
    expect lifted.json_at("notice_requests") == served.json_at("notice_requests")
    _ = agree(market, di, second, plain(510_000_00))
    expect ann.read(id).body == lifted.body
  })
}

test "a suspended agent can extend a backup, which is promoted on its agreed terms" {
  with_server(() => {
    (market, first, id) =
      under_contract(inspected(primary_only(500_000_00), 10), plain(480_000_00, backup_days: 5))
    Market { ann, bo, cy, di, .. } = market
    expect suspend(di).status() == 204
    move_clock(day * 4)
    expect is_refused(di.amend(id, 1, primary_only(480_000_00)), 409, "no_backup_clause")
    _ = agree(market, di, id, plain(480_000_00, backup_days: 56))
    move_clock(day * 2)
    expect di.read(id).int_at("backup_rank") == 1

    expect di.amend(id, 2, plain(520_000_00, backup_days: 54)).status() == 200
    expect ann.sign_amendment(id, 3).status() == 200 and cy.post(first, "withdraw").status() == 200
    promoted = di.read(id)
    expect promoted.text_at("stage") == "primary"
    expect promoted.int_at("terms.price_cents") == 480_000_00
    expect is_refused(bo.sign_amendment(id, 3), 409, "no_amendment")
  })
}

test "a backup's amendment can't be signed once its backup_until has come" {
  with_server(() => {
    (market, _, id) = under_inspection()
    expect market.di.amend(id, 1, plain(480_000_00, backup_days: 1)).status() == 200
    move_clock(day)
    expect is_refused(market.ann.sign_amendment(id, 2), 409, "no_backup_clause")
    expect market.ann.decline(id, 2).int_at("backup_rank") == 1
  })
}

test "when the last signature races a new proposal or a decline, it counts only if it came first" {
  is_declined = each(true, false)
  with_server(() => {
    (market, id, _) = under_inspection()
    Market { ann, bo, cy, .. } = market
    expect cy.amend(id, 1, primary_only(490_000_00)).status() == 200
    expect ann.sign_amendment(id, 2).status() == 200

    (signed, other) = simulate(only: [], () => {
      tasks.all(
        () => bo.sign_amendment(id, 2),
        () => if is_declined { cy.decline(id, 2) } else { cy.amend(id, 2, primary_only(1)) },
      )
    })

    offer = ann.read(id)
    if signed.status() == 200 {
      expect offer.int_at("terms.price_cents") == 490_000_00
      if is_declined { expect is_refused(other, 409, "no_amendment") }
    } else {
      expect is_refused(signed, 409, if is_declined { "no_amendment" } else { "stale_revision" })
      expect other.status() == 200 and offer.int_at("terms.price_cents") == 500_000_00
    }

    // Cy had read revision 2, so he may amend it whether or not it has taken effect.
    if not is_declined {
      expect offer.json_at("amendment.signed_by") == json.encode([cy.id])
    }
  })
}

test "whatever fails, a proposal can be retried, and takes only one number" {
  with_server(() => {
    (market, id, _) = under_inspection()
    cy = market.cy.with_key("credit")
    terms = repaired(6_000_00)

    reply = simulate(() => cy.amend(id, 1, terms))
    if reply.end is :status(200) { expect market.ann.read(id).int_at("amendment.revision") == 2 }
    expect cy.amend(id, 1, terms).int_at("amendment.revision") == 2
    expect market.ann.read(id).int_at("amendment.revision") == 2
  })
}

test "once a backup is stronger again, one owner's new request serves the notice anew" {
  with_server(() => {
    (market, id, backup) = ready_for_notice()
    Market { ann, bo, cy, di, .. } = market
    for owner in [ann, bo] { expect owner.give_notice(id, backup).status() == 200 }
    expect cy.read(id).contains("notice_due")
    for terms in [plain(500_000_00), plain(560_000_00)] {
      _ = agree(market, di, backup, terms)
      expect not cy.read(id).contains("notice_due")
    }

    move_clock(day)
    earliest = Clock.now() + 72h - 1ms  // A change's time is in whole milliseconds.
    due = ann.give_notice(id, backup).json_at("deal.notice_due")
    expect earliest < json.decode<Moment>(due) <= Clock.now() + 72h
  })
}

test "a primary offer's amendment can't give a backup_until that has passed" {
  with_server(() => {
    (Market { cy, .. }, id, _) = ready_for_notice()
    lower = with_kick_out(primary_only(490_000_00))
    late = Terms { ..lower, backup_until: in_days(-1) }
    expect is_refused(cy.amend(id, 9, late), 400, "deadline_passed")
    expect is_refused(cy.amend(id, 9, lower), 409, "stale_revision")
    expect cy.amend(id, 1, lower).int_at("amendment.revision") == 2
  })
}
