// Helpers for the tests that run the real server, on a simulated network, disk and clock.
import json
import server/scenarios { Reply, TestClient, anonymous, as_user }
import ./main
import ./money { Price }
import ./samples { cash }
import ./terms { Condition, Credit, KickOut, SellerCosts, Terms }

pub fn with_server(scene: fn()) {
  scenarios.run(main.main, settings: ["STAFF_NAME=site", "STAFF_PASSWORD=site password"], scene)
}

pub data Person { id: Text, client: TestClient }

fn enter(path: Str, name: Str) -> Person {
  reply = anonymous().post(path, "name={name}&password={name}+password", :form)
  Person { id: reply.text_at("id"), client: as_user(name).with_login(reply) }
}

pub fn sign_up(name: Str) -> Person { enter("/join", name) }
pub fn log_in(name: Str) -> Person { enter("/login", name) }
pub fn guest() -> Person { Person { id: "", client: anonymous() } }
pub fn staff() -> TestClient { log_in("site").client }

// The same person, sending this key so that a write can be retried.
pub fn Person.with_key(self, key: Str) -> Person {
  Person { ..self, client: @client.with_header("idempotency-key", key) }
}

pub fn approve(member: Person) -> Reply { staff().post("/agents/{member.id}/approve", "") }
pub fn suspend(member: Person) -> Reply { staff().post("/agents/{member.id}/suspend", "") }

pub fn new_agent(name: Str) -> Person {
  agent = sign_up(name)
  expect approve(agent).status() == 204
  agent
}

const usual_costs = SellerCosts { commission_bps: 300, fixed_cents: 200_000_00 }

pub fn listing_body(parcel: Str, owners: [Text], costs: SellerCosts = usual_costs) -> Text {
  json.object()
    .put("parcel", parcel)
    .put("address", "1 Elm Street")
    .put("asking_cents", 500_000_00)
    .put("owners", owners)
    .put("costs", costs)
    .finish()
}

pub fn Person.add_owner(self, listing: Str, owner: Str) -> Reply {
  @client.post("/listings/{listing}/owners", json.object().put("owner", owner).finish())
}

pub fn is_refused(reply: Reply, status: Int, code: Str) -> Bool {
  reply.status() == status and reply.text_at("error") == code
}

pub fn in_days(days: Int) -> Moment { Clock.now() + 24h * days }

pub fn primary_only(price_cents: Price) -> Terms { cash(price_cents, Clock.now()) }

// An offer with no conditions, which may be a backup.
pub fn plain(price_cents: Price, backup_days: Int = 100) -> Terms {
  Terms { ..primary_only(price_cents), backup_until: in_days(backup_days) }
}

// A listing that Ann and Bo own, and two approved agents.
pub data Market { listing: Text, ann: Person, bo: Person, cy: Person, di: Person }

pub fn new_market() -> Market {
  (ann, bo) = (sign_up("ann"), sign_up("bo"))
  listing = staff().post("/listings", listing_body("12-345", [ann.id, bo.id])).text_at("id")
  Market { listing, ann, bo, cy: new_agent("cy"), di: new_agent("di") }
}

pub fn Person.submit(self, listing: Str, terms: Terms) -> Reply {
  body = json.object().put("buyer", "{@client.name}'s buyer").put("terms", terms).finish()
  @client.post("/listings/{listing}/offers", body)
}

pub fn Person.read(self, id: Str) -> Reply { @client.get("/offers/{id}") }

pub fn Person.compare(self, listing: Str) -> Reply { @client.get("/listings/{listing}/offers") }

pub fn Person.post(self, id: Str, action: Str, body: Str = "") -> Reply {
  @client.post("/offers/{id}/{action}", body)
}

pub fn Person.sign(self, id: Str, revision: Int = 1) -> Reply {
  @client.post("/offers/{id}/sign", json.object().put("revision", revision).finish())
}

pub fn Person.counter(self, id: Str, revision: Int, terms: Terms) -> Reply {
  body = json.object().put("revision", revision).put("terms", terms).finish()
  @client.post("/offers/{id}/counter", body)
}

pub fn Person.reject(self, id: Str, revision: Int) -> Reply {
  @client.post("/offers/{id}/reject", json.object().put("revision", revision).finish())
}

pub fn Person.withdraw(self, id: Str, stage: Str) -> Reply {
  @post(id, "withdraw", json.object().put("stage", stage).finish())
}

pub fn Person.amend(self, id: Str, revision: Int, terms: Terms) -> Reply {
  body = json.object().put("revision", revision).put("terms", terms).finish()
  @client.post("/offers/{id}/amend", body)
}

pub fn Person.sign_amendment(self, id: Str, revision: Int) -> Reply {
  @client.post("/offers/{id}/sign-amendment", json.object().put("revision", revision).finish())
}

pub fn Person.decline(self, id: Str, revision: Int) -> Reply {
  @client.post("/offers/{id}/decline-amendment", json.object().put("revision", revision).finish())
}

// Has both owners sign a new offer, and returns its id.
pub fn Market.accept(self, agent: Person, terms: Terms) -> Text {
  id = agent.submit(@listing, terms).text_at("id")
  for owner in [@ann, @bo] { expect owner.sign(id).status() == 200 }
  id
}

// Returns a market, the id of Cy's primary offer, and that of Di's backup.
pub fn under_contract(primary: Terms, backup: Terms) -> (Market, Text, Text) {
  market = new_market()
  (first, second) = (market.accept(market.cy, primary), market.accept(market.di, backup))
  (market, first, second)
}

// An offer from a buyer who has a house to sell, and may be given 72 hours' notice.
pub fn with_kick_out(terms: Terms) -> Terms {
  Terms {
    ..terms,
    conditions: [Condition { kind: :home_sale, days: 45 }],
    kick_out: KickOut { condition: :home_sale, hours: 72 },
  }
}

// Cy's deal has a kick-out clause, and Di's backup is stronger.
pub fn ready_for_notice() -> (Market, Text, Text) {
  under_contract(with_kick_out(plain(500_000_00)), plain(560_000_00))
}

// Terms that use every field.
pub fn elaborate(price_cents: Price) -> Terms {
  Terms {
    price_cents,
    credits: [Credit { purpose: :repairs, cents: 5 }, Credit { purpose: :home_warranty, cents: 7 }],
    buyer_agent_bps: 250,
    conditions: [Condition { kind: :financing, days: 20 }, Condition { kind: :title, days: 9 }],
    kick_out: KickOut { condition: :financing, hours: 48 },
    closing_days: 30,
    sign_by: in_days(5),
    backup_until: in_days(50),
  }
}

pub fn Person.give_notice(self, id: Str, backup: Str) -> Reply {
  @client.post("/offers/{id}/notice", json.object().put("backup", backup).finish())
}

pub fn Market.status(self) -> Text { anonymous().get("/listings/{@listing}").text_at("status") }

pub fn Person.drop(self, id: Str, kind: Str) -> Reply {
  @client.post("/offers/{id}/drop-condition", json.object().put("kind", kind).finish())
}

pub type Deadline = sign_by | backup_until | condition | notice | amendment | backup_amendment

// Returns the id of an offer of Cy's, which this deadline ends or changes in three days.
pub fn offer_with(market: Market, deadline: Deadline) -> Text {
  Market { listing, ann, bo, cy, di } = market
  match deadline {
    :sign_by => cy.submit(listing, Terms { ..plain(100), sign_by: in_days(3) }).text_at("id")
    :backup_until => {
      _ = market.accept(di, plain(100))
      market.accept(cy, Terms { ..plain(100), backup_until: in_days(3) })
    }
    :condition =>
      market.accept(cy, Terms { ..plain(100), conditions: [Condition { kind: :title, days: 3 }] })
    :notice => {
      (id, backup) = (market.accept(cy, with_kick_out(plain(100))), market.accept(di, plain(200)))
      for owner in [ann, bo] { expect owner.give_notice(id, backup).status() == 200 }
      id
    }
    :amendment | :backup_amendment => {
      if deadline is :backup_amendment { _ = market.accept(di, plain(100)) }
      id = market.accept(cy, plain(100))
      expect ann.amend(id, 1, Terms { ..plain(200), sign_by: in_days(3) }).status() == 200
      id
    }
  }
}
