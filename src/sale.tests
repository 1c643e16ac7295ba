import ./samples { accept, act, backup, cash, day, inspected, new_sale, standing, submit }

test "an offer is accepted only when every owner has signed" {
  var sale = new_sale()
  submit(edit sale, "cy", cash(100))
  for _ in 0..2 { act(edit sale, day(1), "ann", "cy", :sign(1)) }
  expect standing(sale, "cy") is :open
  act(edit sale, day(1), "bo", "cy", :sign(1))
  expect standing(sale, "cy") is :primary(_)
}

test "a counteroffer voids every signature, even if its terms are the same" {
  var sale = new_sale()
  submit(edit sale, "cy", cash(100))
  act(edit sale, day(1), "ann", "cy", :sign(1))
  act(edit sale, day(1), "bo", "cy", :counter(1, cash(each(100, 110))))
  expect sale.open[0].signers == ["bo"]

  for action in [Action.sign(1), :counter(1, cash(90)), :reject(1), :sign(3)] {
    expect act(edit sale, day(1), "ann", "cy", action) fails Refusal.stale_revision
  }

  (first, last) = each(("ann", "cy"), ("cy", "ann"))
  act(edit sale, day(1), first, "cy", :sign(2))
  expect standing(sale, "cy") is :open
  act(edit sale, day(1), last, "cy", :sign(2))
  expect standing(sale, "cy") is :primary(_)
}

test "accepted terms can't be countered or rejected" {
  var sale = new_sale()
  accept(edit sale, "cy", cash(100))
  accept(edit sale, "di", backup(100))
  action = each(Action.counter(1, cash(110)), Action.reject(1))
  expect act(edit sale, day(1), "ann", each("cy", "di"), action) fails Refusal.not_open
}

test "a second offer is accepted only as a backup, and only if its terms allow that" {
  var sale = new_sale()
  accept(edit sale, "cy", backup(100))
  terms = each(cash(200), backup(200, until: day(1)))
  submit(edit sale, "di", terms)
  act(edit sale, day(1), "ann", "di", :sign(1))
  expect act(edit sale, day(1), "bo", "di", :sign(1)) fails Refusal.no_backup_clause
  expect sale.open[0].signers == ["di", "ann"]
}

test "backups are promoted in the order that they were accepted, whatever they offer" {
  var sale = new_sale()
  submit(edit sale, "flo", backup(900))
  for agent in ["cy", "di", "ed"] { accept(edit sale, agent, backup(100)) }
  for owner in ["ann", "bo"] { act(edit sale, day(0), owner, "flo", :sign(1)) }
  expect standing(sale, "flo") == :backup(3)

  act(edit sale, day(1), "di", "di", :withdraw(none))
  act(edit sale, day(2), "cy", "cy", :withdraw(none))
  expect standing(sale, "cy") == :past(:defaulted, day(2))
  expect standing(sale, "ed") is :primary(_)
  expect standing(sale, "flo") == :backup(1)
}

test "only an owner rejects, only the agent withdraws, and another buyer can do nothing" {
  var sale = new_sale()
  for agent in ["cy", "di"] { submit(edit sale, agent, cash(100)) }
  expect submit(edit sale, "ann", cash(100)) fails Refusal.own_home
  expect act(edit sale, day(1), "cy", "cy", :reject(1)) fails Refusal.owners_only
  expect act(edit sale, day(1), "ann", "cy", :withdraw(none)) fails Refusal.agent_only
  expect act(edit sale, day(1), "di", "cy", :sign(1)) fails Refusal.no_such_offer

  act(edit sale, day(1), "bo", "cy", :reject(1))
  expect standing(sale, "cy") == :past(:rejected, day(1))
  expect act(edit sale, day(1), "ann", "cy", :sign(1)) fails Refusal.ended
}

test "a home that's full of offers takes another once one has ended" {
  var sale = new_sale()
  for number in 0..500 { submit(edit sale, "{number}", cash(100)) }
  expect submit(edit sale, "cy", cash(100)) fails Refusal.too_many_offers
  act(edit sale, day(0), "ann", "7", :reject(1))
  submit(edit sale, "cy", cash(100))
}

test "an open offer keeps its signatures when an owner is added, and needs theirs too" {
  var sale = new_sale()
  submit(edit sale, "cy", cash(100))
  act(edit sale, day(1), "ann", "cy", :sign(1))
  earlier = sale.open
  for _ in 0..2 { sale.change(day(1), "site", :add_owner("col")) }
  expect sale.owners == ["ann", "bo", "col"] and sale.open == earlier

  act(edit sale, day(1), "bo", "cy", :sign(1))
  expect standing(sale, "cy") is :open
  act(edit sale, day(1), "col", "cy", :sign(1))
  expect standing(sale, "cy") is :primary(_)
}

test "no owner is added until the last accepted offer has ended" {
  var sale = new_sale()
  accept(edit sale, "cy", inspected(cash(100), 7))
  accept(edit sale, "di", inspected(backup(100), 3))
  for now in [day(0), day(7), day(10) - 1ms] {
    for member in ["col", "cy", "di"] {
      expect sale.change(now, "site", :add_owner(member)) fails Refusal.under_contract
    }

    sale.change(now, "site", :add_owner("bo"))
  }

  sale.change(day(10), "site", :add_owner("col"))
  expect sale.owners == ["ann", "bo", "col"]
}

test "an agent isn't made an owner until their last offer on the home has ended" {
  var sale = new_sale()
  submit(edit sale, "cy", cash(100))
  sale.change(day(0), "cy", :submit("second", "another buyer", cash(100)))
  act(edit sale, day(1), "cy", "cy", :withdraw(none))
  expect sale.change(day(10) - 1ms, "site", :add_owner("cy")) fails Refusal.has_live_offer
  sale.change(day(10), "site", :add_owner("cy"))
  expect sale.owners == ["ann", "bo", "cy"]
}
