// Routes change a sale through here, so that a refusal waits for a deadline as a read does.
//
// A write that's refused saves nothing, not even the deadlines that it applied. So a refusal that
// rests on one is withheld, and the write fails with `unsaved_deadline` instead.
import server/http { Request, Response }
import server/saved_state
import ./reads
import ./state { State, database, withheld_refusal }

// Makes the change. If its refusal is withheld, this tries once more when the deadlines are saved.
pub fn settled(
  request: Request,
  caller: any saved_state.Author,
  change: saved_state.Edit<State, Response>,
) -> Response {
  attempt(request, caller, change) catch e {
    if e.code != withheld_refusal().code { fail e }
    _ = reads.settled(request, (state, now) => state.has_unsaved_deadline(now))
    attempt(request, caller, change)
  }
}

fn attempt(
  request: Request,
  caller: any saved_state.Author,
  change: saved_state.Edit<State, Response>,
) -> Response {
  database.write(request, caller, (state, tx) => {
    change(edit state, edit tx) catch e {
      tx.rollback()  // Otherwise the request couldn't write again.
      fail e
    }
  })
}
