// Runs the built server with the largest listing that it allows: 20 owners, and 500 live offers
// whose terms use every field. The last owner is added after those were made. It then kills the
// server, checks what was kept, and closes the deal, which ends every other offer in one write.
import exec
import json { Json }
import settings
import web

data Login is Json { name: Text, password: Text }
data Joined is Json { id: Text, token: Text }
data Listing is Json { id: Text, status: Text = "" }
data Offer is Json { id: Text, stage: Text, revision: Int, net_cents: Int? }
data Comparison is Json { offers: List<Offer> }
data Page is Json { items: List<Offer> }
data Member { id: Text, api: web.Client }

const most_cents = 1_000_000_000_000
const kinds: List<Text> = ["inspection", "appraisal", "financing", "title", "home_sale"]
const password = "a long password"

fn check(holds: Bool, what: Literal) {
  if not holds { panic("expected that {what}") }
}

// Starts the server, and waits until it says that it's ready.
fn start() -> exec.Child {
  program = settings.program("PROGRAM") else panic("PROGRAM isn't set")
  options = exec.Start {
    output: :pipe,
    overrides: exec.any_environment(),
    settings: [
      exec.EnvVar { name: "STAFF_NAME", value: "site" },
      exec.EnvVar { name: "STAFF_PASSWORD", value: "a long password" },
    ],
  }

  :started(server) = exec.start(program, options) else panic("the server didn't start")
  if Exec.stream(server, :output)?.next() is none { panic("the server didn't start") }
  server
}

fn enter(path: Url, name: Str) -> Member {
  url = settings.url("URL") else panic("URL isn't set")
  var api = web.Client { site: web.site(url) }
  joined = api.post_json<Joined>(path, json.encode(Login { name, password }))
  api.auth = web.bearer_from_secret(copy joined.token, url)
  Member { id: joined.id, api }
}

data Credit is Json { purpose: Text, cents: Int }
data Condition is Json { kind: Text, days: Int }

fn largest_terms(price_cents: Int) -> json.Writer {
  json.object()
    .put("price_cents", price_cents)
    .put("credits", List.filled(10, Credit { purpose: "closing_costs", cents: most_cents / 20 }))
    .put("buyer_agent_bps", 5_000)
    .put("conditions", kinds.map(kind => Condition { kind, days: 730 }))
    .object("kick_out", json.object().put("condition", "home_sale").put("hours", 720))
    .put("closing_days", 730)
    .put("sign_by", "9999-12-31T23:59:59.999Z")
    .put("backup_until", "9999-12-31T23:59:59.999Z")
}

fn largest_offer(price_cents: Int) -> Text {
  json.object().put("buyer", "🏠".repeat(100)).object("terms", largest_terms(price_cents)).finish()
}

fn largest_amendment(revision: Int, price_cents: Int) -> Text {
  json.object().put("revision", revision).object("terms", largest_terms(price_cents)).finish()
}

fn main() {
  var server = start()
  site = enter("/login", "site")
  owners = List.filled_by(20, number => enter("/join", "owner{number}"))
  agents = List.filled_by(25, number => enter("/join", "agent{number}"))
  for agent in agents {
    _ = site.api.request("/agents/{agent.id}/approve", web.Request { method: "POST" })
  }

  home = json.object()
    .put("parcel", "9".repeat(64))
    .put("address", "🏠".repeat(200))
    .put("asking_cents", most_cents)
    .put("owners", owners[1..].map(owner => owner.id))
  listing = site.api.post_json<Listing>("/listings", home.finish()).id

  ids = List.filled_by(500, number => {
    body = largest_offer(most_cents - 5_000 + 10 * number)
    agents[number % 25].api.post_json<Offer>("/listings/{listing}/offers", body).id
  })

  missing = json.object().put("owner", owners[0].id).finish()
  _ = site.api.request("/listings/{listing}/owners", web.Request {
    method: "POST",
    body: :json(missing),
  })

  for id in ids[..3] {
    for owner in owners {
      _ = owner.api.post_json<Offer>("/offers/{id}/sign", `{"revision":1}`)
    }
  }

  // Each is amended once, and is left with an amendment that lacks only the first owner's
  // signature.
  for number, id in ids[..3] {
    for revision in [1, 2] {
      body = largest_amendment(revision, most_cents - 6_000 + 10 * number)
      _ = agents[number].api.post_json<Offer>("/offers/{id}/amend", body)
      seen = json.object().put("revision", revision + 1).finish()
      for owner in owners[revision - 1..] {
        _ = owner.api.post_json<Offer>("/offers/{id}/sign-amendment", seen)
      }
    }
  }

  grounds = json.object().put("backup", ids[1]).finish()
  for owner in owners {
    _ = owner.api.post_json<Offer>("/offers/{ids[0]}/notice", grounds)
  }

  _ = agents[0].api.post_json<Offer>("/offers/{ids[0]}/withdraw", `{"stage":"primary"}`)

  _ = exec.stop(server, :kill, 0s)
  server = start()
  check(
    agents[1].api.get_json<Offer>("/offers/{ids[1]}").stage == "primary",
    "the promotion is kept",
  )
  check(
    site.api.get_json<Listing>("/listings/{listing}").status == "active_kick_out",
    "the status follows",
  )
  amended = owners[0].api.post_json<Offer>("/offers/{ids[2]}/sign-amendment", `{"revision":3}`)
  check(amended.revision == 3, "an amendment's signatures are kept")
  _ = agents[2].api.post_json<Offer>("/offers/{ids[2]}/amend", largest_amendment(3, most_cents))
  declined = owners[0].api.post_json<Offer>("/offers/{ids[2]}/decline-amendment", `{"revision":4}`)
  check(declined.net_cents == amended.net_cents, "a declined amendment changes nothing")

  check(owners[0].api.get_json<Page>("/offers?limit=100").items.size == 100, "a page is full")
  compared = owners[0].api.get_json<Comparison>("/listings/{listing}/offers").offers
  check(
    compared.size == 499 and compared[0].id == ids[499],
    "the best of every live offer comes first",
  )

  for kind in kinds {
    dropped = json.object().put("kind", kind).finish()
    _ = agents[1].api.post_json<Offer>("/offers/{ids[1]}/drop-condition", dropped)
  }

  for owner in owners {
    _ = owner.api.post_json<Offer>("/offers/{ids[1]}/close", `{}`)
  }

  _ = owners[0].api.post_json<Offer>("/offers/{ids[1]}/take-back", `{}`)
  confirmed = agents[1].api.post_json<Offer>("/offers/{ids[1]}/close", `{}`)
  check(confirmed.stage == "primary", "a confirmation that was taken back doesn't count")

  _ = owners[0].api.post_json<Offer>("/offers/{ids[1]}/close", `{}`)
  check(site.api.get_json<Listing>("/listings/{listing}").status == "sold", "the home is sold")
  check(owners[0].api.get_json<Offer>("/offers/{ids[499]}").stage == "ended", "other offers end")
  check(exec.stop(server, :term, 10s) is :exited(0), "the server stops cleanly")
}
