// Helpers for the tests that run the real server, on a simulated network, disk and clock.
import json
import server/scenarios { Reply, TestClient, anonymous, as_user }
import ./main

pub fn with_server(scene: fn()) {
  scenarios.run(main.main, settings: ["STAFF_NAME=site", "STAFF_PASSWORD=site password"], scene)
}

pub data Person { id: Text, client: TestClient }

fn enter(path: Str, name: Str) -> Person {
  reply = anonymous().post(path, "name={name}&password={name}+password", :form)
  Person { id: reply.text_at("id"), client: as_user(name).with_login(reply) }
}

pub fn sign_up(name: Str) -> Person { enter("/join", name) }
pub fn log_in(name: Str) -> Person { enter("/login", name) }
pub fn staff() -> TestClient { log_in("site").client }

pub fn listing_body(parcel: Str, owners: [Text]) -> Text {
  json.object()
    .put("parcel", parcel)
    .put("address", "1 Elm Street")
    .put("asking_cents", 500_000_00)
    .put("owners", owners)
    .finish()
}

pub fn is_refused(reply: Reply, status: Int, code: Str) -> Bool {
  reply.status() == status and reply.text_at("error") == code
}
