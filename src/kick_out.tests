import ./refusal { Refusal }
import ./sale { Sale }
import ./samples { accept, act, backup, cash, day, new_sale, standing }
import ./terms { Condition, Conditions, Credit, KickOut, Terms }

// Cy offers 100, with 30 days to sell a house and 40 for a loan, and may be given 72 hours' notice.
fn sale_with_clause() -> Sale {
  conditions: Conditions = [
    Condition { kind: :home_sale, days: 30 },
    Condition { kind: :financing, days: 40 },
  ]
  kick_out = KickOut { condition: :home_sale, hours: 72 }
  var sale = new_sale()
  accept(edit sale, "cy", Terms { ..cash(100), conditions, kick_out })
  sale
}

// Di's backup is stronger, and Cy has until three days after `now`.
fn sale_on_notice(now: Moment = day(1)) -> Sale {
  var sale = sale_with_clause()
  accept(edit sale, "di", backup(101))
  for owner in ["ann", "bo"] { act(edit sale, now, owner, "cy", :give_notice("di")) }
  sale
}

test "a notice runs from the last owner's consent, and can't be restarted" {
  var sale = sale_with_clause()
  accept(edit sale, "di", backup(101))
  expect act(edit sale, day(1), "cy", "cy", :give_notice("di")) fails Refusal.owners_only
  expect act(edit sale, day(1), "di", "cy", :give_notice("di")) fails Refusal.no_such_offer
  for _ in 0..2 { act(edit sale, day(1), "ann", "cy", :give_notice("di")) }
  expect sale.primary?.notice is none

  act(edit sale, day(2), "bo", "cy", :give_notice("di"))
  expect sale.next_deadline() == day(5)
  expect act(edit sale, day(3), "bo", "cy", :give_notice("di")) fails Refusal.notice_running
}

test "a buyer who drops the condition in time keeps the home, and can't be given notice again" {
  var sale = sale_on_notice()
  act(edit sale, day(4) - 1ms, "cy", "cy", :drop_condition(:home_sale))
  expect act(edit sale, day(5), "ann", "cy", :give_notice("di")) fails Refusal.no_kick_out_clause
  expect standing(sale, "cy") is :primary(_)
}

test "dropping another condition doesn't answer the notice" {
  var sale = sale_on_notice()
  act(edit sale, day(2), "cy", "cy", :drop_condition(:financing))
  expect act(edit sale, day(4), "cy", "cy", :drop_condition(:home_sale)) fails Refusal.ended
  expect standing(sale, "cy") == :past(:kicked_out, day(4))
  expect standing(sale, "di") is :primary(_)
}

test "a notice doesn't extend a condition" {
  var sale = sale_on_notice(day(29))
  sale.advance(day(35))
  expect standing(sale, "cy") == :past(:condition_not_met, day(30))
}

test "a notice is lifted if its backup withdraws, and a new one needs every owner again" {
  var sale = sale_on_notice()
  for agent in ["ed", "flo"] { accept(edit sale, agent, backup(200), day(1)) }
  act(edit sale, day(2), "flo", "flo", :withdraw(none))
  expect sale.primary?.notice is not none

  act(edit sale, day(2), "di", "di", :withdraw(none))
  act(edit sale, day(2), "ann", "cy", :give_notice("ed"))
  sale.advance(day(20))
  expect standing(sale, "cy") is :primary(deal) and deal.notice is none
}

test "a buyer who agreed to no kick-out clause can't be given notice" {
  var sale = new_sale()
  accept(edit sale, "cy", samples.inspected(cash(100), 30))
  accept(edit sale, "di", backup(900))
  expect act(edit sale, day(1), "ann", "cy", :give_notice("di")) fails Refusal.no_kick_out_clause
}

test "a backup that nets no more isn't stronger, whatever its price" {
  var sale = sale_with_clause()
  credit = Credit { purpose: :repairs, cents: each(20, 21) }
  accept(edit sale, "di", Terms { ..backup(120), credits: [credit] })
  expect act(edit sale, day(1), "ann", "cy", :give_notice("di")) fails Refusal.not_stronger
}

test "a backup that would lapse, or is behind a weaker one, can't force the buyer out" {
  var sale = sale_with_clause()
  accept(edit sale, "di", backup(101, until: day(4)))
  accept(edit sale, "flo", backup(each(99, 100), until: day(each(2, 4))))
  accept(edit sale, "ed", backup(900))
  expect act(edit sale, day(1), "ann", "cy", :give_notice("di")) fails Refusal.backup_lapses_first
  expect act(edit sale, day(1), "ann", "cy", :give_notice("ed")) fails Refusal.not_next_in_line
  act(edit sale, day(4), "ann", "cy", :give_notice("ed"))
}

test "a stronger backup isn't held up by another stronger one that's about to lapse" {
  var sale = sale_with_clause()
  accept(edit sale, "di", backup(101, until: day(2)))
  accept(edit sale, "ed", backup(900))
  for owner in ["ann", "bo"] { act(edit sale, day(1), owner, "cy", :give_notice("ed")) }
  sale.advance(day(3))
  expect sale.primary?.notice?.due == day(4)

  sale.advance(day(4))
  expect standing(sale, "cy") == :past(:kicked_out, day(4)) and standing(sale, "ed") is :primary(_)
}

test "a notice is lifted if the backup that it names is amended to lapse as it runs out" {
  var sale = sale_with_clause()
  for agent in ["di", "ed", "flo"] { accept(edit sale, agent, backup(101)) }
  for owner in ["ann", "bo"] { act(edit sale, day(1), owner, "cy", :give_notice("ed")) }
  served = sale.primary?.notice

  (id, terms, stands) = each(
    ("ed", backup(101, until: day(4)), false),
    ("ed", backup(101, until: day(4) + 1ms), true),
    ("di", backup(101, until: day(3)), true),
    ("flo", backup(1, until: day(3)), true),
  )

  act(edit sale, day(2), id, id, :amend(1, terms))
  for owner in ["ann", "bo"] { act(edit sale, day(2), owner, id, :sign_amendment(2)) }
  expect sale.primary?.notice == if stands { served } else { none }
}
