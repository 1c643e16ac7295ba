// Every route reads the store through here, so that nobody is told what could yet be taken back.
//
// A read sees only what's on the disk. A buyer's answer that beat its deadline may still be on its
// way there, so a deadline's effect isn't certain until that effect has itself been saved.
import error
import server/http { Request }
import ./state { State, database }

const max_wait = 5s

// A view as of this time applies no deadline, and so shows just what's saved.
const before_any_deadline = Moment.epoch()

// Returns the view as of now. If a deadline has changed it, this waits for that to be saved.
pub fn settled<T: Copy + Owned + Equal>(
  request: Request,
  view: pure fn(State, Moment) -> T fails error.Error,
) -> T {
  claim before if_saved(_, at, _) { last Clock.now returned read and read == at }
  claim if succeeds {
    any if_saved<T>(_, _, _) returned saved { identical(saved, some(result)) }
  }

  now = Clock.now()
  give_up_at = Clock.monotonic() + max_wait
  loop {
    if database.read(request, state => if_saved(state, now, view)) is some(shown) { return shown }

    saved = database.watch(state => if_saved(state, now, view) is not none)
    time_left = give_up_at - Clock.monotonic()
    if time_left <= 0s or not saved.key.wait_until(time_left, () => saved.is_due()) {
      fail error.unavailable("a deadline has passed, and its effect hasn't been saved")
    }
  }
}

fn if_saved<T: Copy + Owned + Equal>(
  state: State,
  now: Moment,
  view: pure fn(State, Moment) -> T fails error.Error,
) -> T? {
  claim if succeeds and result is some(shown) {
    identical(shown, view(state, now)) and shown == view(state, before_any_deadline)
  }

  current = view(state, now)
  if current == view(state, before_any_deadline) { current } else { none }
}
