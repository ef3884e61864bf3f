// The routes for the link's settings, for seeing what's in the window, and for resetting it.
import error
import format
import json { Json }
import server/http { Request, Response, SignedIn, Staff }
import server/verbs { Verbs }
import ./command { bulk_cpu }
import ./expiry
import ./state { GivenUp, State, database }
import ./window { Window, WindowSize }

pub fn add_routes(edit router: http.Router<Text>) {
  router.read("GET /link", show)
  router.write("PATCH /link", configure)
  router.with(http.Options { cpu: bulk_cpu }, group => group.write("POST /link/reset", reset))
}

data LinkView is Json {
  window_size: Int,
  resend_after_seconds: Int,
  next_counter: u16,
  unacknowledged: List<u16>,
  stale: List<u16>,
  is_halted: Bool,
}

fn view(state: State, now: Moment) -> LinkView {
  current = state.window
  LinkView {
    window_size: current.size,
    resend_after_seconds: current.resend_after.seconds(),
    next_counter: window.counter_of(current.next_serial),
    unacknowledged: current.pending.map(frame => frame.counter()),
    stale: current.stale_counters(now),
    is_halted: state.is_halted(),
  }
}

// Only a change can read the desk's clock, so this goes by the machine's. Just after a step back,
// it may leave out a counter that a fetch finds stale.
fn show(_: SignedIn<Text>) -> LinkView { view(database.state(), Clock.now()) }

type ResendSeconds = Int where 1 <= it <= 86_400

// A field that's left out keeps its value.
data Changes is Json {
  window_size: WindowSize?,
  resend_after_seconds: ResendSeconds?,
  first_counter: u16?,
}

fn configure(caller: Staff<Text>, request: Request, changes: Changes) -> Response {
  database.write(request, caller, (state, tx) => {
    if changes.first_counter is some(counter) {
      if state.last_batch > 0 {
        fail error.conflict("Frames have already been sent.", code: "already_started")
      }

      state.window = Window(counter, state.window.size, state.window.resend_after)
    }

    size = changes.window_size else state.window.size
    seconds = changes.resend_after_seconds else state.window.resend_after.seconds()
    if not state.window.configure(size, Duration.from_seconds(seconds)) {
      fail error.conflict("The unacknowledged frames wouldn't fit.", code: "window_in_use")
    }

    http.json_of(200, view(state, tx.now))
  })
}

data Reset is Json { next_counter: u16 }
data ResetView is Json { link: format.Flat<LinkView>, abandoned: List<Text>, canceled: List<Text> }

fn reset(caller: Staff<Text>, request: Request, wanted: Reset) -> Response {
  database.write(request, caller, (state, tx) => {
    expiry.expire_begun(edit state, edit tx)
    GivenUp { abandoned, canceled } = state.reset(wanted.next_counter)
    http.json_of(200, ResetView { link: format.Flat(view(state, tx.now)), abandoned, canceled })
  })
}
