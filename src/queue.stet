// The queue's operations: queuing commands, canceling them and expiring them.
part of state

// How many queued commands an operator may have.
const max_waiting = 1_000

fn State.waiting(self, id: Str) -> Waiting { @queue.get(id) else panic("it's in the queue") }

pub fn State.has_room_for(self, email: Str) -> Bool {
  @queue.count_by(it => it.operator, email) < max_waiting
}

// Whether the only changes of state since `was` are that commands have been queued or have expired.
pub spec fn State.has_only_queued_or_expired(self, was: State) -> Bool {
  every id: Text {
    @status_of(id) == was.status_of(id)
      or (was.status_of(id) is none | some(:queued) and @status_of(id) is some(:queued | :expired))
  }
}

pub fn State.enqueue(edit self, id: Str, take command: Command) {
  require command.status is :queued

  @queue.insert(id, Waiting.of(command))
  @commands.insert(id, command)
}

// Data from a release that had no `queue` has queued commands that aren't in it yet.
pub fn State.fill_queue(edit self) {
  spec was = old self
  claim if was.has_true_queue() { @has_true_queue() }
  claim if not was.is_queue_filled and every id: Text { was.queue.row(id) is none } {
    @has_true_queue()
  }

  if @is_queue_filled { return }
  ids = @commands.all().keys()
  for done, id in ids {
    invariant every other: Text {
      @queue.row(other)
        == if ids[..done].has(other) and @waiting_for(other) is not none {
          @waiting_for(other)
        } else {
          was.queue.row(other)
        }
    }

    command = @command_of(id)
    if command.status is :queued { @queue.put(id, Waiting.of(command)) }
  }

  @is_queue_filled = true
}

// A command never becomes queued again, so this takes it out of the queue.
fn State.set_status(edit self, id: Str, status: Status) {
  @queue.remove(id)
  if not @commands.update(id, command => { command.status = status }) {
    panic("a command is never removed")
  }
}

// Whether just these commands have changed since `was`, by leaving the queue with that status.
spec fn State.has_set(self, ids: [Text], status: Status, was: State) -> Bool {
  every id: Text {
    if ids.has(id) {
      @queue.row(id) is none
        and was.commands.row(id) is some(command)
        and @commands.row(id) == Command { ..command, status }
    } else {
      @queue.row(id) == was.queue.row(id) and @commands.row(id) == was.commands.row(id)
    }
  }
}

fn State.set_statuses(edit self, ids: [Text], status: Status) {
  spec was = old self
  claim identical(self, State { ..was, commands: @commands, queue: @queue })
  claim @has_set(ids, status, was)

  for done, id in ids {
    invariant @has_set(ids[..done], status, was)

    @set_status(id, status)
  }
}

// Returns the ids of a sequence's queued commands, in order.
fn State.queued_in(self, sequence_id: Text?) -> List<Text> {
  claim every id: Text {
    result.has(id) == (sequence_id is not none and @queue.row(id)?.sequence?.id == sequence_id)
  }

  claim every j in 0..result.size {
    every i in 0..j { result[i] < result[j] }
  }

  @queue.all_with_key(it => it.sequence, sequence_id else return []).keys()
}

// Cancels a command, and any others of its sequence that are queued. Returns false if it has
// expired, or has been sent, since the spacecraft may already have it.
pub fn State.cancel(edit self, id: Str) -> Bool {
  spec was = old self
  claim result == (was.status_of(id) is some(:queued | :canceled))
  claim if was.status_of(id) != :queued { identical(self, was) }
  claim if was.has_true_queue() and was.waiting_for(id) is some(waiting) {
    every other: Text {
      if other == id or was.waits_in(waiting.sequence?.id, other) {
        @status_of(other) == :canceled
      } else {
        @commands.row(other) == was.commands.row(other)
      }
    }
  }

  Command { status, sequence, .. } = @command_of(id)
  if status is not :queued { return status is :canceled }
  @set_status(id, :canceled)
  @set_statuses(@queued_in(sequence?.id), :canceled)
  true
}

// Whether the address's queued commands have been canceled since `was`, and every other command's
// state is as it was.
pub spec fn State.has_canceled_all_of(self, email: Str, was: State) -> Bool {
  every id: Text {
    @status_of(id)
      == if was.waiting_for(id)?.operator == email { :canceled } else { was.status_of(id) }
  }
}

// Cancels an address's commands that haven't been sent. Those that have are still resent, since the
// spacecraft expects their counters.
pub fn State.cancel_all_of(edit self, email: Str) {
  spec was = old self
  claim identical(self, State { ..was, commands: @commands, queue: @queue })
  claim if was.has_true_queue() { @has_true_queue() and @has_canceled_all_of(email, was) }

  ids = @queue.all_with_key(it => it.operator, email).keys()
  prove every id: Text { ids.has(id) == (was.queue.row(id)?.operator == email) }
  @set_statuses(ids, :canceled)
}

// Withdraws an address's approval, and cancels its commands that haven't been sent.
pub fn State.withdraw(edit self, email: Str) {
  spec was = old self
  claim @approved.row(email) is none and @approved.differs_only_at(was.approved, email)
  claim if was.has_true_queue() { @has_true_queue() and @has_canceled_all_of(email, was) }

  @approved.remove(email)
  @cancel_all_of(email)
}

pub fn State.expiry_times(self) -> store.Times<Text> { @queue.times(it => it.expiry) }

// Returns the ids of an address's sequences that have ended, and still have queued commands.
pub fn State.ended_sequences_of(self, email: Str, now: Moment) -> List<Text> {
  waiting = @queue.all_with_key(it => it.operator, email).values()
  var ids = waiting.filter(it => it.has_ended(now)).filter_map(it => it.sequence?.id)
  ids.dedup()
  ids
}

// Expires a sequence's queued commands if it has ended. Returns their ids, each with who queued it.
pub fn State.expire(edit self, sequence_id: Text?, now: Moment) -> List<(Text, Text)> {
  spec was = old self
  claim identical(self, State { ..was, commands: @commands, queue: @queue })
  claim @has_set(result.map(it => it.0), :expired, was)
  claim if was.is_in_step() { @is_in_step() and @has_only_queued_or_expired(was) }
  claim every id: Text {
    result.map(it => it.0).has(id)
      == (sequence_id is not none
        and was.queue.row(id)?.sequence is some(sequence)
        and sequence.id == sequence_id
        and sequence.expires_at is some(end)
        and end <= now)
  }

  ids = @queued_in(sequence_id).filter(id => @waiting(id).has_ended(now))
  expired = ids.map(id => (id, @waiting(id).operator))
  @set_statuses(ids, :expired)
  expired
}
