import ./samples { accept, backup, cash, day, inspected, new_sale, standing, submit }
import ./terms { Conditions, Terms }

test "an offer can be signed until just before its deadline" {
  var sale = new_sale()
  submit(edit sale, "cy", cash(100))
  sale.act(day(10) - 1ms, "ann", "cy", :sign(1))
  expect sale.act(day(10), "bo", "cy", :sign(1)) fails Refusal.ended
  expect standing(sale, "cy") == :past(:expired, day(10))
}

test "a deal fails at its first missed condition, and not at one that was dropped" {
  var sale = new_sale()
  conditions: Conditions = [
    Condition { kind: :financing, days: 20 },
    Condition { kind: :inspection, days: 7 },
  ]
  accept(edit sale, "cy", terms.Terms { ..cash(100), conditions })
  expect sale.next_deadline() == day(7)
  expect sale.act(day(1), "ann", "cy", :drop_condition(:inspection)) fails Refusal.agent_only
  expect sale.act(day(1), "cy", "cy", :drop_condition(:title)) fails Refusal.no_such_condition

  sale.act(day(7) - 1ms, "cy", "cy", :drop_condition(:inspection))
  expect sale.act(day(20), "cy", "cy", :drop_condition(:financing)) fails Refusal.ended
  expect standing(sale, "cy") == :past(:condition_not_met, day(20))
}

test "a buyer who still has a condition withdraws without defaulting" {
  var sale = new_sale()
  accept(edit sale, "cy", inspected(cash(100), 7))
  sale.act(day(1), "cy", "cy", :withdraw)
  expect standing(sale, "cy") == :past(:withdrawn, day(1))
}

test "a backup that lapses just as the deal fails is passed over" {
  var sale = new_sale()
  accept(edit sale, "cy", inspected(cash(100), 7))
  accept(edit sale, "di", backup(100, until: day(7)))
  accept(edit sale, "ed", backup(100, until: day(7) + 1ms))
  sale.advance(day(50))
  expect standing(sale, "di") == :past(:expired, day(7))
  expect standing(sale, "ed") is :primary(deal) and deal.since == day(7)
}

test "a backup's conditions run from its promotion, even if nobody was looking" {
  var sale = new_sale()
  for agent in ["cy", "di", "ed"] { accept(edit sale, agent, inspected(backup(100), 7)) }
  expect sale.act(day(1), "di", "di", :drop_condition(:inspection)) fails Refusal.not_primary
  sale.advance(day(15))
  expect standing(sale, "di") == :past(:condition_not_met, day(14))
  expect standing(sale, "ed") is :primary(_) and sale.next_deadline() == day(21)
}
