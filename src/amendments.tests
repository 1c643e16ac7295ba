import server/scenarios { Reply, day, move_clock }
import ./money { Cents, Price }
import ./scene { Market, Person, in_days, is_refused, new_market, with_server }
import ./terms { Condition, Credit, Days, Terms }

with scenarios

const inspection = Condition { kind: :inspection, days: 10 }

fn cash(price_cents: Price = 500_000_00) -> Terms {
  Terms { price_cents, closing_days: 45, sign_by: in_days(5) }
}

fn inspected() -> Terms { Terms { ..cash(), conditions: [inspection] } }

fn financed(days: Days) -> Terms {
  Terms { ..cash(), conditions: [inspection, Condition { kind: :financing, days }] }
}

fn repaired(cents: Cents) -> Terms {
  Terms { ..cash(), credits: [Credit { purpose: :repairs, cents }] }
}

fn waiting(price_cents: Price = 480_000_00, days: Int = 90) -> Terms {
  Terms { ..cash(price_cents), backup_until: in_days(days) }
}

// Returns a market, the id of Cy's primary offer, and that of Di's backup.
fn under_contract(primary: Terms, backup: Terms) -> (Market, Text, Text) {
  market = new_market()
  (first, second) = (market.accept(market.cy, primary), market.accept(market.di, backup))
  (market, first, second)
}

test "a declined amendment leaves the offer as it was, and its number isn't used again" {
  with_server(() => {
    (market, first, second) = under_contract(inspected(), waiting())
    Market { ann, bo, cy, di, .. } = market
    (id, agent) = each((first, cy), (second, di))
    move_clock(day)
    agreed = ann.read(id).body

    expect agent.amend(id, 1, waiting(470_000_00)).int_at("amendment.revision") == 2
    expect each(bo, agent).decline(id, 2).status() == 200 and ann.read(id).body == agreed
    expect is_refused(ann.decline(id, 2), 409, "no_amendment")
    expect is_refused(agent.amend(id, 2, waiting(470_000_00)), 409, "stale_revision")

    expect agent.amend(id, 1, waiting(470_000_00)).int_at("amendment.revision") == 3
    for revision in [1, 2, 4] {
      expect is_refused(ann.decline(id, revision), 409, "stale_revision")
      expect is_refused(ann.amend(id, revision, waiting()), 409, "stale_revision")
    }
  })
}

// These terms don't fit their type, so they can't even be read.
fn amend_for_nothing(party: Person, id: Str) -> Reply {
  party.client.post("/offers/{id}/amend", `{"revision":9,"terms":{"price_cents":0}}`)
}

test "refusals come in order, and change nothing" {
  with_server(() => {
    (market, first, second) = under_contract(financed(30), waiting())
    Market { listing, ann, di, .. } = market
    (open, ended) = (di.submit(listing, cash()).text_at("id"), market.accept(di, waiting()))
    expect di.post(ended, "withdraw").status() == 200
    move_clock(day * 4)
    compared = ann.client.get("/listings/{listing}/offers").body

    // Each of these has the faults of the one before it too.
    due = financed(4)
    added = Terms { ..due, conditions: due.conditions + [Condition { kind: :appraisal, days: 9 }] }
    unsound = Terms { ..added, closing_days: 1 }
    for (caller, id, status, code) in [
      (di, first, 404, "no_such_offer"),
      (market.cy, ended, 404, "no_such_offer"),
      (di, ended, 409, "ended"),
      (di, open, 409, "not_accepted"),
    ] {
      expect is_refused(amend_for_nothing(caller, id), status, code)
      expect is_refused(caller.amend(id, 9, unsound), status, code)
      expect is_refused(caller.decline(id, 9), status, code)
    }

    for id in [first, second] {
      expect amend_for_nothing(ann, id).status() == 400
      expect is_refused(ann.amend(id, 9, unsound), 400, "condition_outlasts_closing")
      expect is_refused(ann.amend(id, 9, added), 409, "stale_revision")
      expect is_refused(ann.amend(id, 1, added), 409, "new_condition")
    }

    expect is_refused(ann.amend(first, 1, due), 409, "already_due")
    expect is_refused(ann.amend(second, 1, cash()), 409, "no_backup_clause")
    expect ann.client.get("/listings/{listing}/offers").body == compared
  })
}

test "a pending amendment and the other actions on a deal leave each other alone" {
  with_server(() => {
    (market, id, _) = under_contract(cash(), waiting())
    Market { ann, cy, .. } = market
    expect ann.post(id, "close").status() == 200
    proposed = cy.amend(id, 1, repaired(6_000_00))
    expect proposed.text_at("deal.closing_confirmed_by.0") == ann.id

    for reply in [ann.sign(id, 2), ann.counter(id, 2, cash()), ann.reject(id, 2)] {
      expect is_refused(reply, 409, "not_open")
    }

    expect cy.post(id, "take-back").body == proposed.body
  })
}

test "an amendment lapses at its own sign_by, and the offer goes on" {
  with_server(() => {
    (market, first, second) = under_contract(inspected(), waiting())
    (ann, id) = (market.ann, each(first, second))
    move_clock(day)
    agreed = ann.read(id).body
    expect ann.amend(id, 1, waiting(490_000_00)).int_at("amendment.revision") == 2

    move_clock(day * 5 - 1m)
    expect ann.read(id).int_at("amendment.revision") == 2
    move_clock(1m)
    expect is_refused(ann.decline(id, 2), 409, "no_amendment") and ann.read(id).body == agreed
    expect ann.amend(id, 1, waiting(490_000_00)).int_at("amendment.revision") == 3
  })
}

test "an amendment lapses when its offer ends or is promoted" {
  with_server(() => {
    (market, first, second) = under_contract(inspected(), waiting())
    Market { cy, di, .. } = market
    move_clock(day * 9)
    expect cy.amend(first, 1, cash()).status() == 200
    expect di.amend(second, 1, waiting(520_000_00)).status() == 200

    if each(true, false) { move_clock(day) } else { _ = cy.post(first, "withdraw") }
    (ended, promoted) = (cy.read(first), di.read(second))
    expect ended.text_at("stage") == "ended" and not ended.contains("amendment")
    expect promoted.text_at("stage") == "primary" and not promoted.contains("amendment")
    expect di.amend(second, 1, cash()).int_at("amendment.revision") == 3
  })
}
