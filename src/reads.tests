import server/scenarios { Reply, anonymous, move_clock, set_disk_fault, wait }
import ./scene { Deadline, Market, new_market, offer_with, plain, with_server }

with scenarios

type Route = listing | listings | offer | offers | comparison

fn get(market: Market, route: Route, id: Str) -> Reply {
  match route {
    :listing => anonymous().get("/listings/{market.listing}")
    :listings => anonymous().get("/listings")
    :offer => market.cy.read(id)
    :offers => market.cy.client.get("/offers")
    :comparison => market.ann.compare(market.listing)
  }
}

// Setting the clock back at once undoes whatever wasn't saved.
test "what any read has shown of any deadline is never taken back" {
  (deadline, route) = (each(Deadline.all), each(Route.all))
  with_server(() => {
    market = new_market()
    id = offer_with(market, deadline)
    earlier = get(market, route, id)

    move_clock(72h)
    shown = get(market, route, id)
    is_hidden = route is :listing | :listings and deadline is not :condition | :notice
    expect shown.status() == 200 and (shown.body == earlier.body) == is_hidden

    move_clock(-12h)
    expect get(market, route, id).body == shown.body
  })
}

test "while the disk takes no writes, only a reply that a deadline has changed is withheld" {
  with_server(() => {
    market = new_market()
    id = offer_with(market, :sign_by)
    rival = market.di.submit(market.listing, plain(100)).text_at("id")

    set_disk_fault(:full)
    move_clock(72h)
    expect market.cy.read(id).status() == 503
    expect market.di.read(id).status() == 404
    expect market.di.read(rival).text_at("stage") == "open" and market.status() == "active"

    set_disk_fault(:ok)
    wait(1m)
    expect market.cy.read(id).text_at("ending") == "expired"
  })
}
