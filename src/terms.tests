import ./samples { cash, day }

const costs = SellerCosts { commission_bps: 300, fixed_cents: 200_000_00 }

test "credits and the buyer's agent can make a higher price net less" {
  credits: Credits = [
    Credit { purpose: :repairs, cents: 4_000_00 },
    Credit { purpose: :closing_costs, cents: 6_000_00 },
  ]
  higher = Terms { ..cash(510_000_00), credits, buyer_agent_bps: 250 }
  expect higher.net_cents(costs) == 271_950_00
  expect cash(500_000_00).net_cents(costs) == 285_000_00
}

test "the commissions are rounded once, and half a cent goes up" {
  expect cash(49).net_cents(SellerCosts { commission_bps: 100 }) == 49
  expect cash(50).net_cents(SellerCosts { commission_bps: 100 }) == 49
  expect Terms { ..cash(50), buyer_agent_bps: 100 }.net_cents(SellerCosts { commission_bps: 100 })
    == 49
}

test "a short sale nets less than nothing" {
  expect cash(100_000_00).net_cents(costs) == -103_000_00
}

test "the largest amounts don't overflow" {
  most = money.max_cents
  credits: Credits = List.filled(10, Credit { purpose: :other, cents: most })
  largest = Terms { ..cash(most), credits, buyer_agent_bps: 5_000 }
  expect largest.net_cents(SellerCosts { commission_bps: 5_000, fixed_cents: most }) == -11 * most
}

test "terms that contradict themselves have a flaw" {
  (plain, now) = (cash(100), day(0))
  credit = Credit { purpose: :other, cents: 50 }
  expect Terms { ..plain, credits: [credit, credit] }.flaw(now) is none
  expect Terms { ..cash(99), credits: [credit, credit] }.flaw(now) == :credits_exceed_price

  title = Condition { kind: :title, days: 60 }
  expect Terms { ..plain, conditions: [title] }.flaw(now) is none
  expect Terms { ..plain, conditions: [title, title] }.flaw(now) == :repeated_condition
  expect Terms { ..plain, conditions: [title], closing_days: 59 }.flaw(now)
    == :condition_outlasts_closing

  kick_out = KickOut { condition: :home_sale, hours: 72 }
  expect Terms { ..plain, conditions: [title], kick_out }.flaw(now) == :kick_out_without_condition
}

test "terms can't be proposed once a deadline in them has come" {
  expect cash(100).flaw(day(10) - 1ms) is none
  expect cash(100).flaw(day(10)) == :deadline_passed
  expect Terms { ..cash(100), backup_until: day(1) }.flaw(day(1)) == :deadline_passed
}

test "a deadline has to be one that can be written back" {
  body = `{"price_cents":1,"closing_days":1,"sign_by":"9999-12-31T23:59:59Z"}`
  expect json.try_decode<Terms>(body) is not none
  expect json.try_decode<Terms>(body.replace("Z", "-23:00")) is none
}
