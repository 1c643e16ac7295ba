// These break each rule in `State.rules` on purpose. The routes never do, so nothing else would
// notice if a rule were weakened or removed.
import ./sale { Status }
import ./samples { accept, act, backup, cash, day, inspected, new_sale, submit }
import ./terms { KickOut }

const owners: List<Text> = ["ann", "bo"]
const home = Home { parcel: "1", address: "1 Elm Street", asking_cents: 100 }

fn state_with(sale: Sale) -> State {
  var state = State {}
  state.listings.put("home", Listing { home, sale })
  for placed in sale.live() {
    (id, agent) = (placed.offer.id, placed.offer.agent)
    state.offers.put(id, Filed { listing: "home", agent, owners: sale.owners })
  }

  state
}

// Returns the name of the rule that this change breaks, or "". Only "site" is staff.
fn broken(member: Str, before: State, after: State, now: Moment = day(0)) -> Text {
  var tx = saved_state.fake_tx(member, now, role: if member == "site" { staff_role } else { 0 })
  saved_state.run_rules(before, after, edit tx)
  tx.broken_rule?.text() else ""
}

test "only staff list a home" {
  expect broken("ann", State {}, state_with(new_sale())).contains("only staff")
}

test "only staff delist a home" {
  var sale = new_sale()
  sale.change(day(0), "ann", :delist)
  expect broken("ann", state_with(new_sale()), state_with(sale)).contains("only staff delist")
}

fn approving(member: Str, state: State) -> State {
  var after = copy state
  after.approved.put(member, Approval {})
  after
}

test "only staff change who is approved" {
  (nobody, cy) = (State {}, approving("cy", State {}))
  (before, after) = each((nobody, cy), (cy, nobody))
  expect broken("site", before, after) == ""
  expect broken(each("cy", "ann", ""), before, after).contains("only staff change")
}

test "approving or suspending changes no offer" {
  open = with_offer_from("cy")
  var ended = copy open
  ended.delist(saved_state.fake_tx("site", day(0)), "home")
  expect broken("site", open, ended) == ""
  expect broken("site", open, approving("cy", ended)).contains("changes no offer")
  expect broken("site", approving("cy", open), ended).contains("changes no offer")
}

fn with_offer_from(agent: Str) -> State {
  var sale = new_sale()
  submit(edit sale, agent, cash(100))
  state_with(sale)
}

test "only an approved agent bids, and only in their own name" {
  (before, after) = (state_with(new_sale()), with_offer_from("cy"))
  expect broken("cy", approving("cy", before), approving("cy", after)) == ""
  expect broken("cy", before, after).contains("an approved agent")
  for member in ["cy", "di"] {
    expect broken(member, approving("di", before), approving("di", after)).contains("an approved")
  }
}

test "staff don't bid, even with an approval" {
  (before, after) = (state_with(new_sale()), with_offer_from("site"))
  expect broken("site", approving("site", before), approving("site", after)).contains("an approved")
}

test "a listing keeps its home and its owners" {
  before = state_with(new_sale())
  expect broken("ann", before, state_with(Sale(["ann"], SellerCosts {}))).contains("its owners")
  expect broken("ann", before, State {}).contains("its owners")

  others: List<Text> = each(["ann"], ["ann", "col"], ["ann", "col", "di"])
  expect broken("site", before, state_with(Sale(others, SellerCosts {}))).contains("its owners")
}

test "only staff add an owner" {
  (before, after) = (state_with(new_sale()), state_with(Sale(owners + ["col"], SellerCosts {})))
  expect broken("site", before, after) == ""
  expect broken(each("ann", "col", ""), before, after).contains("only staff add")
}

test "an ended offer's row follows its listing's owners, and nothing else in it changes" {
  var ended = with_offer_from("cy")
  ended.act(saved_state.fake_tx("ann", day(0)), "cy", :reject(1))
  var added = copy ended
  added.change_sale(saved_state.fake_tx("site", day(0)), "home", :add_owner("col"))
  expect added.offers.update("cy", filed => filed.owners.push("col"))
  expect broken("site", ended, added) == ""

  row = added.offers.get("cy") else panic("it has been filed")
  for wrong in [
    Filed { ..row, owners: owners + ["di"] },
    Filed { ..row, agent: "di" },
    Filed { ..row, past: none },
    Filed { ..row, past: row.past.map(past => PastOffer { ..past, ending: :withdrawn }) },
  ] {
    added.offers.put("cy", wrong)
    expect broken("site", ended, added).contains("has ended")
  }
}

test "a primary offer stays as it was signed until it ends, and then never changes" {
  var sale = new_sale()
  accept(edit sale, "cy", cash(100))
  accepted = state_with(sale)
  expect broken("cy", accepted, state_with(new_sale())).contains("a primary offer")

  var ended = copy accepted
  ended.act(saved_state.fake_tx("cy", day(0)), "cy", :withdraw(none))
  expect broken("cy", accepted, ended) == ""

  var erased = copy ended
  erased.offers.remove("cy")
  expect broken("cy", ended, erased).contains("has ended")
}

fn signed_by_ann(terms: Terms) -> State {
  var sale = new_sale()
  submit(edit sale, "cy", terms)
  act(edit sale, day(0), "ann", "cy", :sign(1))
  state_with(sale)
}

test "nobody's signature is put on terms by someone else" {
  var sale = new_sale()
  submit(edit sale, "cy", cash(100))
  expect broken("ann", state_with(sale), signed_by_ann(cash(100))) == ""
  expect broken("bo", state_with(sale), signed_by_ann(cash(100))).contains("signature")
  expect broken("cy", signed_by_ann(cash(100)), signed_by_ann(cash(1))).contains("signature")
}

// Cy's deal on these terms, and Di's stronger backup.
fn under_contract(terms: Terms) -> State {
  var sale = new_sale()
  accept(edit sale, "cy", terms)
  accept(edit sale, "di", backup(200))
  state_with(sale)
}

// Has each member take this action on Cy's deal, on the day that it's due to close.
fn after_asking(state: State, members: [Text], action: Action) -> State {
  var after = copy state
  for member in members {
    after.act(saved_state.fake_tx(member, day(60)), "cy", action)
  }

  after
}

// A condition that has a kick-out clause, and is still left on day 60.
fn with_clause() -> Terms {
  kick_out = KickOut { condition: :inspection, hours: 72 }
  Terms { ..inspected(cash(100), 90), closing_days: 90, kick_out }
}

test "nobody's consent is given by someone else" {
  (terms, action) = each(
    (cash(100), Action.cancel),
    (cash(100), Action.close),
    (with_clause(), Action.give_notice("di")),
  )

  before = under_contract(terms)
  asked = after_asking(before, ["ann"], action)
  expect broken("ann", before, asked) == ""
  expect broken(each("bo", "cy", ""), before, asked).contains("by someone else")
}

test "nobody's consent is turned into another by someone else" {
  before = after_asking(under_contract(cash(100)), ["ann"], :cancel)
  changed = after_asking(before, ["ann"], :close)
  expect broken("ann", before, changed) == ""
  expect broken("bo", before, changed).contains("by someone else")
}

test "nobody's request is taken back by someone else" {
  before = after_asking(under_contract(cash(100)), ["ann"], each(Action.cancel, Action.close))
  taken = after_asking(before, ["ann"], :take_back)
  expect broken("ann", before, taken) == ""
  expect broken(each("bo", "cy", "site", ""), before, taken).contains("taken back by someone else")
}

test "a notice, a cancellation and a closing each have everyone's consent" {
  (terms, action, parties) = each(
    (with_clause(), Action.give_notice("di"), owners),
    (cash(100), Action.cancel, owners),
    (cash(100), Action.close, owners + ["cy"]),
  )

  rule = if action is :give_notice(_) { "a notice has" } else { "a cancellation or a closing has" }
  unasked = under_contract(terms)
  for last in parties {
    others = parties.filter(party => party != last)
    before = after_asking(unasked, others, action)
    agreed = after_asking(before, [last], action)
    expect broken(last, before, agreed) == ""
    expect broken(last, unasked, agreed).contains(rule)
    for other in others + [""] { expect broken(other, before, agreed).contains(rule) }
  }
}

fn cut_to(price_cents: Price, revision: Int = 1) -> Action {
  :amend(revision, Terms { ..cash(price_cents), sign_by: day(61) })
}

test "a deal is amended only by what everyone has signed, before it lapses" {
  agreed = under_contract(cash(100))
  proposed = after_asking(agreed, ["cy"], cut_to(90))
  signed = after_asking(proposed, ["ann"], :sign_amendment(2))
  amended = after_asking(signed, ["bo"], :sign_amendment(2))
  expect broken("bo", signed, amended) == ""
  expect broken("bo", signed, amended, day(61)).contains("a primary offer")
  expect broken("ann", signed, amended).contains("a primary offer")

  other = after_asking(after_asking(agreed, ["cy"], cut_to(80)), ["ann"], :sign_amendment(2))
  unseen = after_asking(agreed, ["ann"], cut_to(90))
  for before in [agreed, proposed, other, unseen] {
    expect broken("bo", before, amended).contains("a primary offer")
  }
}

test "nobody's signature is put on an amendment by someone else" {
  agreed = under_contract(cash(100))
  proposed = after_asking(agreed, ["cy"], cut_to(90))
  signed = after_asking(proposed, ["ann"], :sign_amendment(2))
  repeated = after_asking(proposed, ["cy"], cut_to(90, revision: 2))
  (signer, before, after) =
    each(("cy", agreed, proposed), ("ann", proposed, signed), ("cy", proposed, repeated))
  expect broken(signer, before, after) == "" and broken("bo", before, after).contains("signature")
}

test "proposing an amendment takes back nobody's request" {
  agreed = under_contract(cash(100))
  (asked, proposed) =
    (after_asking(agreed, ["ann"], :close), after_asking(agreed, ["cy"], cut_to(90)))
  expect broken("cy", asked, proposed).contains("taken back by someone else")
}

// No job runs here, so only the view itself can apply the deadlines. That's how `reads.settled`
// knows to wait for them to be saved.
test "a listing's view reflects each deadline that has passed, saved or not" {
  var sale = new_sale()
  accept(edit sale, "cy", inspected(cash(100), 7))
  accept(edit sale, "di", inspected(backup(100), 3))
  (until, after_di) = each((day(10), Status.active), (day(10) + 1ms, Status.pending))
  accept(edit sale, "ed", backup(100, until))

  state = state_with(sale)
  for (now, status) in [
    (day(10) - 1ms, Status.contingent),
    (day(10), after_di),
    (day(9_999), after_di),
  ] {
    expect state.listing("home", now).status == status
    expect state.listing_page("", 1, now).items[0].status == status
  }
}
