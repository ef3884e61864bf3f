// Expiring a sequence's queued commands once its `expires_at` has come.
//
// A job does that, but it can run late. So a change that depends on what's queued first expires the
// commands that concern it. It leaves the rest, which may be more than one change can write.
import server/jobs
import server/saved_state { Tx }
import ./change_log
import ./state { State, database }

// Runs until the server stops.
pub fn run() {
  jobs.when_due(
    database,
    state => state.expiry_times(),
    (state, tx, id) => {
      tx.allow_when_full()
      expire(edit state, edit tx, state.command_of(id).sequence?.id)
    },
  )
}

fn expire(edit state: State, edit tx: Tx, sequence_id: Text?) {
  for (id, operator) in state.expire(sequence_id, tx.now) {
    change_log.log_expired(id, operator, edit tx)
  }
}

pub fn expire_begun(edit state: State, edit tx: Tx) { expire(edit state, edit tx, state.begun) }

pub fn expire_all_of(edit state: State, edit tx: Tx, email: Str) {
  spec was = old state
  claim if was.is_in_step() { state.is_in_step() and state.has_only_queued_or_expired(was) }

  for id in state.ended_sequences_of(email, tx.now) { expire(edit state, edit tx, id) }
}

// Makes room for another of an address's commands, if expired ones are taking it up.
pub fn make_room_for(edit state: State, edit tx: Tx, email: Str) {
  if state.has_room_for(email) { return }
  expire(edit state, edit tx, state.ended_sequences_of(email, tx.now).first())
}
