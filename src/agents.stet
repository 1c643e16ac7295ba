// The routes by which staff say who may make offers.
import server/http { Request, Response, Staff }
import server/verbs { Verbs }
import ./state { database }

pub fn add_routes(edit router: http.Router<Text>) {
  router.write("POST /agents/:id/approve", approve)
  router.write("POST /agents/:id/suspend", suspend)
}

fn approve(caller: Staff<Text>, request: Request, id: Str) -> Response {
  database.write(request, caller, (state, tx) => {
    state.approve(tx, id)
    http.empty(204)
  })
}

fn suspend(caller: Staff<Text>, request: Request, id: Str) -> Response {
  database.write(request, caller, (state, tx) => {
    state.suspend(tx, id)
    http.empty(204)
  })
}
