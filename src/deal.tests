import ./samples { accept, act, backup, cash, day, inspected, new_sale, standing, submit }
import ./terms { Conditions, Terms }

test "an offer can be signed until just before its deadline" {
  var sale = new_sale()
  submit(edit sale, "cy", cash(100))
  act(edit sale, day(10) - 1ms, "ann", "cy", :sign(1))
  expect act(edit sale, day(10), "bo", "cy", :sign(1)) fails Refusal.ended
  expect standing(sale, "cy") == :past(:expired, day(10))
}

test "a deal fails at its first missed condition, and not at one that was dropped" {
  var sale = new_sale()
  conditions: Conditions = [
    Condition { kind: :financing, days: 20 },
    Condition { kind: :inspection, days: 7 },
  ]
  accept(edit sale, "cy", terms.Terms { ..cash(100), conditions })
  expect sale.next_deadline() == day(7)
  expect act(edit sale, day(1), "ann", "cy", :drop_condition(:inspection)) fails Refusal.agent_only
  expect act(edit sale, day(1), "cy", "cy", :drop_condition(:title)) fails Refusal.no_such_condition

  act(edit sale, day(7) - 1ms, "cy", "cy", :drop_condition(:inspection))
  expect act(edit sale, day(20), "cy", "cy", :drop_condition(:financing)) fails Refusal.ended
  expect standing(sale, "cy") == :past(:condition_not_met, day(20))
}

test "a buyer who still has a condition withdraws without defaulting" {
  var sale = new_sale()
  accept(edit sale, "cy", inspected(cash(100), 7))
  act(edit sale, day(1), "cy", "cy", :withdraw(none))
  expect standing(sale, "cy") == :past(:withdrawn, day(1))
}

test "a backup that lapses just as the deal fails is passed over" {
  var sale = new_sale()
  accept(edit sale, "cy", inspected(cash(100), 7))
  accept(edit sale, "di", backup(100, until: day(7)))
  accept(edit sale, "ed", backup(100, until: day(7) + 1ms))
  sale.advance(day(50))
  expect standing(sale, "di") == :past(:expired, day(7))
  expect standing(sale, "ed") is :primary(deal) and deal.since == day(7)
}

test "a backup's conditions run from its promotion, even if nobody was looking" {
  var sale = new_sale()
  for agent in ["cy", "di", "ed"] { accept(edit sale, agent, inspected(backup(100), 7)) }
  expect act(edit sale, day(1), "di", "di", :drop_condition(:inspection)) fails Refusal.not_primary
  sale.advance(day(15))
  expect standing(sale, "di") == :past(:condition_not_met, day(14))
  expect standing(sale, "ed") is :primary(_) and sale.next_deadline() == day(21)
}

test "a deal closes once it has no conditions and every party confirms, which ends other offers" {
  var sale = new_sale()
  accept(edit sale, "cy", inspected(cash(100), 7))
  accept(edit sale, "di", backup(100))
  submit(edit sale, "ed", cash(100))
  expect act(edit sale, day(1), "cy", "cy", :close) fails Refusal.conditions_left
  expect act(edit sale, day(1), "di", "di", :close) fails Refusal.not_primary
  act(edit sale, day(1), "cy", "cy", :drop_condition(:inspection))

  for party in each(["ann", "bo", "cy"], ["cy", "bo", "ann"]) {
    expect sale.outcome is none
    act(edit sale, day(2), party, "cy", :close)
  }

  expect sale.outcome == :sold and standing(sale, "cy") == :past(:closed, day(2))
  expect standing(sale, each("di", "ed")) == :past(:sold_to_another, day(2))
  expect submit(edit sale, "flo", cash(100), day(3)) fails Refusal.not_for_sale
}

test "the owners together may cancel a deal that's late to close" {
  var sale = new_sale()
  accept(edit sale, "cy", cash(100))
  accept(edit sale, "di", backup(100))
  expect act(edit sale, day(60) - 1ms, "ann", "cy", :cancel) fails Refusal.not_overdue
  expect act(edit sale, day(60), "cy", "cy", :cancel) fails Refusal.owners_only

  // Ann changes her mind, so Bo is alone.
  act(edit sale, day(60), "ann", "cy", :cancel)
  act(edit sale, day(61), "ann", "cy", :close)
  act(edit sale, day(62), "bo", "cy", :cancel)
  expect standing(sale, "cy") is :primary(_)

  act(edit sale, day(63), "ann", "cy", :cancel)
  expect standing(sale, "cy") == :past(:canceled, day(63))
  expect standing(sale, "di") is :primary(deal) and deal.consents.is_empty()
}
