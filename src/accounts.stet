// Signing up and logging in. An account can't be deleted, since agreements bear its signature.
import settings
import server/http { Anyone, NoLimit, Request, Response, SignedIn }
import server/members
import server/rules
import server/verbs { Verbs }
import ./state { database, staff_role }

pub fn add_routes(edit router: http.Router<Text>) {
  router.write("POST /logout", log_out)

  // These hash a password, so they get a longer time limit.
  router.with(members.slow, group => {
    group.write("POST /join", join)
    group.write("POST /login", log_in)
  })
}

// server/members limits the rate of these two itself.
fn join(_: Anyone<NoLimit>, request: Request) -> Response {
  members.sign_up_by_name(request, database)
}

fn log_in(_: Anyone<NoLimit>, request: Request) -> Response {
  members.log_in_by_name(request, database)
}

fn log_out(caller: SignedIn<Text>, request: Request) -> Response {
  members.log_out(request, caller, database)
}

// Makes the staff account that the settings name, or else replaces its password and ends its
// sessions. This fails if it can't replace them, so that the server never runs with the old ones.
pub fn set_up_staff() {
  name = settings.text("STAFF_NAME") else return
  if database.members().by_name(name) is some(member) and member.role >= staff_role {
    password = staff_password()
    database.change(rules.no_caller(), (_, tx) => {
      tx.allow_when_full()
      members.set_password(edit tx, member.id, password, members.allowed_by_app(), database)
    })
  } else {
    members.add_admin_from_env("STAFF_NAME", "STAFF_PASSWORD", database, role: staff_role)
  }
}

fn staff_password() -> members.PasswordHash {
  password = settings.secret("STAFF_PASSWORD")
    else fail settings.invalid("STAFF_PASSWORD", "has to be set along with STAFF_NAME")
  members.hash_password(password.expose(), database) catch e {
    fail settings.invalid("STAFF_PASSWORD", "can't be used: {e}")
  }
}
