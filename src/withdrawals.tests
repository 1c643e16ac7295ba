import server/scenarios
import ./scene { Market, is_refused, new_market, plain, with_kick_out, with_server }

with scenarios

test "a backup's agent who hasn't heard of its promotion doesn't default" {
  with_server(() => {
    market = new_market()
    Market { cy, di, .. } = market
    first = market.accept(cy, with_kick_out(plain(500_000_00)))
    id = market.accept(di, plain(560_000_00))

    expect cy.post(first, "withdraw").status() == 200
    expect is_refused(di.withdraw(id, "backup"), 409, "stage_changed")
    expect di.read(id).text_at("stage") == "primary" and market.status() == "pending"
    expect di.withdraw(id, "ended").status() == 400
    expect di.withdraw(id, "primary").text_at("ending") == "defaulted"
    expect is_refused(di.withdraw(id, "backup"), 409, "ended")
  })
}
