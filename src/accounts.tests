import json
import server/scenarios {
  Reply, TestClient, anonymous, as_user, checkpoint, kill, power_loss, start,
}
import ./scene { listing_body, sign_up, with_server }

with scenarios

fn try_password(name: Str, password: Str) -> Reply {
  anonymous().post("/login", json.object().put("name", name).put("password", password).finish())
}

fn restart_with(name: Str, password: Str) {
  start(["STAFF_NAME={name}", "STAFF_PASSWORD={password}"])
}

test "a restart with a new staff password revokes the old one, and its tokens" {
  with_server(() => {
    (site, ann) = (scene.log_in("site"), sign_up("ann"))
    home = listing_body("1", [ann.id])

    restart_with("site", "a new password")
    expect try_password("site", "site password").status() == 401
    expect site.client.post("/listings", home).status() == 401
    login = try_password("site", "a new password")
    expect login.text_at("id") == site.id
    expect as_user("site").with_login(login).post("/listings", home).status() == 201
    expect ann.client.get("/offers").status() == 200

    restart_with("", "")
    expect try_password("site", "a new password").status() == 200
    expect try_password("site", "site password").status() == 401
  })
}

test "a restart gives a member who isn't staff neither a password nor staff's powers" {
  with_server(() => {
    ann = sign_up("ann")
    restart_with("ann", "a new password")
    expect try_password("ann", "a new password").status() == 401
    for session in [ann, scene.log_in("ann")] {
      expect session.client.get("/offers").status() == 200
      expect session.client.post("/listings", listing_body("1", [ann.id])).status() == 403
    }

    expect try_password("site", "site password").status() == 200
  })
}

// An account as it should be: its one password, and the sessions that do and don't work.
data Account {
  id: Text,
  is_staff: Bool,
  password: Text,
  sessions: List<TestClient> = [],
  ended_sessions: List<TestClient> = [],
}

// Also begins a session, which the next restart has to end or keep.
fn Account.check(edit self, name: Str) {
  for session in @sessions { expect session.get("/offers").status() == 200 }
  for session in @ended_sessions { expect session.get("/offers").status() == 401 }
  for other in Name.all.map(it => it.password()).filter(it => it != @password) {
    expect try_password(name, other).status() == 401
  }

  login = try_password(name, @password)
  expect login.text_at("id") == @id and (login.int_at("role") > 0) == @is_staff
  @sessions.push(as_user(name).with_login(login))
}

// The server begins with `site` as staff, `ann` as a member, and no `deputy`.
type Name = site | ann | deputy

fn Name.password(self) -> Text { "{self} password" }

data Restart { name: Name, is_upper_case: Bool, password_of: Name, then_loses_power: Bool }

test "after any restarts, staff have only their latest password, and nobody else has changed" (
  restarts: [Restart; 4],
) {
  with_server(() => {
    var accounts = Map<Name, Account>()
    for (name, person) in [(Name.site, scene.log_in("site")), (Name.ann, sign_up("ann"))] {
      accounts[name] = Account { id: person.id, is_staff: name is :site, password: name.password() }
    }

    for name, edit account in accounts { account.check("{name}") }
    for Restart { name, is_upper_case, password_of, then_loses_power } in restarts {
      password = password_of.password()
      restart_with(if is_upper_case { "{name}".upper_ascii() } else { "{name}" }, password)
      if then_loses_power {
        power_loss()
        restart_with("", "")
      }

      edit named = accounts.get_or_insert_by(name, () => {
        Account { id: try_password("{name}", password).text_at("id"), is_staff: true, password }
      })

      if named.is_staff {
        named.password = password
        named.ended_sessions.append(replace(edit named.sessions, []))
      }

      for other, edit account in accounts { account.check("{other}") }
    }
  })
}

test "the server doesn't start if it can't replace the staff password that it's asked to" {
  with_server(() => {
    kill()
    since = checkpoint()
    restart_with("site", each("", "short", "password"))
    expect since.exit_codes() == [2] and since.was_logged("STAFF_PASSWORD")
  })
}

test "whatever fails as the server restarts, it never answers the old staff password or token" {
  with_server(() => {
    site = scene.log_in("site")
    kill()
    simulate(() => {
      restart_with("site", "a new password")
      expect site.client.get("/offers").end is not :status(200)
      expect try_password("site", "site password").end is not :status(200)
    })

    expect site.client.get("/offers").status() == 401
    expect try_password("site", "site password").status() == 401
    expect try_password("site", "a new password").text_at("id") == site.id
  })
}
