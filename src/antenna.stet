// The routes that the antenna's control machine calls during a pass.
import error
import json { Json }
import logging
import server/http { Request, Response, SignedIn }
import server/rules
import server/saved_state
import server/verbs { Verbs }
import ./clocks { Clocks }
import ./command { Arguments, Command, Send, bulk_cpu }
import ./expiry
import ./state { State, database, skips_no_serial }
import ./window { Serial }

// These take only a key from antenna_keys.stet, and no other route takes one.
pub fn add_routes(edit router: http.Router<Text>) {
  router.with(http.Options { caller_kinds: ["team_key"], cpu: bulk_cpu }, group => {
    group.write("POST /antenna/fetch", fetch)
    group.write("POST /antenna/acknowledge", acknowledge)
  })
}

// `last_batch` is the `batch` of the last reply that the machine transmitted, or 0 if it doesn't
// know. It's how the desk learns that a reply was lost, or that it has itself been restored.
data Fetch is Json { last_batch: Int }

// How far a fetch's `last_batch` may be above the desk's.
const max_batches_ahead = 1_000_000_000

data FrameView is Json {
  counter: u16,
  command_id: Text,
  name: Text,
  arguments: Arguments,
  operator: Text,
  is_resend: Bool,
}

data Batch is Json { batch: Int, frames: List<FrameView> }

type Answer = batch(Batch) | halted | stale

// This uses `change` and not `write`, which would answer a repeated idempotency key with the first
// reply. Its frames would then go out unrecorded, and even if they had since been acknowledged.
fn fetch(caller: SignedIn<Text>, wanted: Fetch) -> Batch {
  // Nothing goes out until it has been saved.
  claim if succeeds {
    any saved_state.Database<State>.change<Answer>(_, _) returned saved { saved == :batch(result) }
  }

  answer = database.change(rules.caller(caller), (state, tx) => {
    if wanted.last_batch > state.last_batch + max_batches_ahead {
      fail error.bad_request("last_batch is too far ahead of the desk's.")
    }

    expiry.expire_begun(edit state, edit tx)
    next = next_batch(edit state, wanted, Clocks { desk: tx.now, machine: Clock.now() })
    if next is not :batch(_) { tx.allow_when_full() }
    next
  })

  // Failing inside the change would undo the halt.
  reply = match take answer {
    :batch(batch) => batch
    :halted => fail error.conflict("An admin has to reset the link.", code: "halted")
    :stale => fail error.conflict("A sent command is past its expires_at.", code: "stale")
  }

  for frame in reply.frames {
    logging.log(
      :info,
      if frame.is_resend { "frame resent" } else { "frame sent" },
      fields: [("operator", "{frame.operator}"), ("command", "{frame.command_id}")],
      numbers: [("counter", Int(frame.counter)), ("batch", reply.batch)],
    )
  }

  reply
}

fn next_batch(edit state: State, wanted: Fetch, clocks: Clocks) -> Answer {
  spec was = old state

  // A fetch that's ahead of the desk halts the link. It gets nothing, and nor does any later one.
  claim state.is_halted() == (was.is_halted() or wanted.last_batch > was.last_batch)
  claim (result is :halted) == state.is_halted()

  // Otherwise it gets nothing only while a command is stale.
  claim (result is :stale) == (not state.is_halted() and was.window.is_stale(clocks.desk))
  claim if result is not :batch(_) { State.send_frames never called }

  // The reply has just what was recorded as sent, in the same order.
  claim if result is :batch(reply) {
    State.send_frames.calls.size == 1 and reply.batch == state.last_batch
  }

  claim if result is :batch(reply) {
    any State.send_frames(_, seen, at) returned sends {
      seen == wanted.last_batch
        and at == clocks
        and reply.frames.size == sends.size
        and every i, frame in reply.frames {
          Send { counter, command_id, operator, is_resend, .. } = sends[i]
          (frame.counter, frame.command_id, frame.operator, frame.is_resend)
            == (counter, command_id, operator, is_resend)
        }
    }
  }

  // The spacecraft is told what the operator queued, and nothing else.
  claim if result is :batch(reply) {
    every frame in reply.frames {
      state.commands.row(frame.command_id) is some(command)
        and (frame.name, frame.arguments, frame.operator)
          == (command.name, command.arguments, command.operator)
    }
  }

  // The proofs of `State.rules` need the rest of these claims, or they'd have to read the code.
  claim state.has_only_sent(was, clocks) and skips_no_serial(was.window, state.window)
  claim if state.is_halted() { identical(state.sends, was.sends) }

  // Each new record is of a command that's now sent, and isn't past its `expires_at`.
  claim if was.is_in_step() {
    every key: (Int, Serial) {
      state.sends.row(key) == was.sends.row(key)
        or (was.sends.row(key) is none
          and state.sends.row(key) is some(send)
          and state.commands.row(send.command_id) is some(command)
          and command.status == :sent(send.counter)
          and command.operator == send.operator
          and if command.sequence?.expires_at is some(end) { clocks.desk < end })
    }
  }

  state.halt_if_behind(wanted.last_batch)
  if state.is_halted() { return :halted }
  if not state.window.stale_counters(clocks.desk).is_empty() { return :stale }

  frames = state.send_frames(wanted.last_batch, clocks).map(send => {
    Send { counter, command_id, operator, is_resend, .. } = send
    Command { name, arguments, .. } = state.command_of(command_id)
    FrameView { counter, command_id, name, arguments, operator, is_resend }
  })

  :batch(Batch { batch: state.last_batch, frames })
}

data Acknowledgements is Json { counters: List<u16> }
data Outcome is Json { applied: List<u16> = [], ignored: List<u16> = [] }

// Late and repeated acknowledgements are normal on a radio link, so they aren't errors.
fn acknowledge(caller: SignedIn<Text>, request: Request, received: Acknowledgements) -> Response {
  database.write(request, caller, (state, tx) => {
    tx.allow_when_full()
    http.json_of(200, apply(edit state, received, tx.now))
  })
}

fn apply(edit state: State, received: Acknowledgements, now: Moment) -> Outcome {
  spec was = old state

  // A command is acknowledged if it's waiting for one of these counters. No other changes.
  claim if was.is_in_step() {
    state.is_in_step() and state.has_applied(received.counters, was, now)
  }

  // The reply says which counters found a frame.
  claim every counter: u16 {
    result.applied.has(counter) == (received.counters.has(counter) and was.window.awaits(counter))
  }

  claim is_permutation(result.applied + result.ignored, received.counters)

  var outcome = Outcome {}
  for done, counter in received.counters {
    invariant every other: u16 {
      state.window.awaits(other)
        == (was.window.awaits(other) and not received.counters[..done].has(other))
    }

    invariant is_permutation(outcome.applied + outcome.ignored, received.counters[..done])

    if state.acknowledge(counter, now) {
      outcome.applied.push(counter)
    } else {
      outcome.ignored.push(counter)
    }
  }

  outcome
}
