import json
import server/scenarios { Reply, anonymous, as_user, start }
import ./scene { listing_body, sign_up, with_server }

with scenarios

fn try_password(name: Str, password: Str) -> Reply {
  anonymous().post("/login", json.object().put("name", name).put("password", password).finish())
}

fn restart_with(name: Str, password: Str) {
  start(["STAFF_NAME={name}", "STAFF_PASSWORD={password}"])
}

test "a restart with a new staff password revokes the old one, and its tokens" {
  with_server(() => {
    (site, ann) = (scene.log_in("site"), sign_up("ann"))
    home = listing_body("1", [ann.id])

    restart_with("site", "a new password")
    expect try_password("site", "site password").status() == 401
    expect site.client.post("/listings", home).status() == 401
    login = try_password("site", "a new password")
    expect login.text_at("id") == site.id
    expect as_user("site").with_login(login).post("/listings", home).status() == 201
    expect ann.client.get("/offers").status() == 200

    restart_with("", "")
    expect try_password("site", "a new password").status() == 200
    expect try_password("site", "site password").status() == 401
  })
}

test "a restart gives a member who isn't staff neither a password nor staff's powers" {
  with_server(() => {
    ann = sign_up("ann")
    restart_with("ann", "a new password")
    expect try_password("ann", "a new password").status() == 401
    for session in [ann, scene.log_in("ann")] {
      expect session.client.get("/offers").status() == 200
      expect session.client.post("/listings", listing_body("1", [ann.id])).status() == 403
    }

    expect try_password("site", "site password").status() == 200
  })
}
