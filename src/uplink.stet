// What a fetch, an acknowledgement and a reset do to the stored data.
part of state

// Whether the command is queued, and its times let it go out.
spec fn State.is_ready(self, id: Text, clocks: Clocks) -> Bool {
  @queue.row(id) is some(waiting)
    and (@has_begun(id)
      or if waiting.sequence?.not_before is some(start) {
        start <= clocks.desk and start <= clocks.machine
      })
    and not (waiting.sequence?.expires_at is some(end) and end <= clocks.desk)
}

// Whether the command is queued in the sequence that has begun.
spec fn State.has_begun(self, id: Text) -> Bool {
  @begun is not none and @queue.row(id)?.sequence?.id == @begun
}

// Whether the command is queued as urgent.
spec fn State.is_urgent(self, id: Text) -> Bool {
  @queue.row(id) is some(waiting) and waiting.is_urgent and waiting.sequence is none
}

// The sequence that has begun goes first, since its counters have to be consecutive. Then come the
// urgent commands, and then the rest, each in the order of their ids.
spec fn State.is_ahead(self, id: Text, other: Text) -> Bool {
  if @has_begun(id) != @has_begun(other) { return @has_begun(id) }
  if @is_urgent(id) != @is_urgent(other) { return @is_urgent(id) }
  id < other
}

// Returns the ids of the queued commands that are urgent, oldest first.
fn State.urgent_ids(self) -> List<Text> {
  claim every id: Text { result.has(id) == @is_urgent(id) }
  claim every j in 0..result.size {
    every i in 0..j { result[i] < result[j] }
  }

  @queue.all_with_key(it => it.urgent, true).keys()
}

// Returns the ids of the commands that go ahead of older ones, in the order that they're to go out.
fn State.front_of_line(self, clocks: Clocks) -> List<Text> {
  claim every id: Text {
    result.has(id) == (@is_ready(id, clocks) and (@has_begun(id) or @is_urgent(id)))
  }

  claim every j in 0..result.size {
    every i in 0..j { @is_ahead(result[i], result[j]) }
  }

  rest = @queued_in(@begun).filter(id => not @waiting(id).has_ended(clocks.desk))
  urgent = @urgent_ids()
  prove every id in rest { @has_begun(id) and not @is_urgent(id) }
  prove every id in urgent {
    @is_urgent(id) and not @has_begun(id) and @is_ready(id, clocks)
  }

  rest + urgent
}

// Returns the ids of up to `count` queued commands, in the order that they're to go out.
fn State.next_in_line(self, count: Int, clocks: Clocks) -> List<Text> {
  claim result.size <= max(count, 0)
  claim every id in result { @is_ready(id, clocks) }
  claim every j in 0..result.size {
    every i in 0..j { @is_ahead(result[i], result[j]) }
  }

  claim every id: Text {
    if @is_ready(id, clocks) and not result.has(id) {
      result.size >= count and every taken in result { @is_ahead(taken, id) }
    }
  }

  var ids = @front_of_line(clocks)
  ids.truncate(max(count, 0))
  for row in @queue.all() {
    invariant every id: Text {
      if _rest.rows_left().get(id) is not none {
        every taken in ids { @has_begun(taken) or @is_urgent(taken) or taken < id }
      }
    }

    invariant every id: Text {
      if @is_ready(id, clocks) and not ids.has(id) {
        if @has_begun(id) or @is_urgent(id) {
          ids.size >= count and every taken in ids { @is_ahead(taken, id) }
        } else {
          _rest.rows_left().get(id) is not none
        }
      }
    }

    if ids.size >= count { break }
    waiting = row.value()
    if waiting.is_urgent_single() { continue }
    if waiting.sequence is some(sequence)
        and (sequence.id == @begun
          or sequence.is_early(min(clocks.desk, clocks.machine))
          or sequence.has_ended(clocks.desk)) {
      continue
    }

    ids.push(row.key())
  }

  ids
}

// Halts the link if the antenna has seen a batch that the desk doesn't know of.
pub fn State.halt_if_behind(edit self, batch_seen: Int) {
  spec was = old self
  claim identical(self, State { ..was, forgotten_batch: @forgotten_batch })
  claim if batch_seen > was.last_batch {
    @forgotten_batch == max(batch_seen, was.forgotten_batch else 0)
  } else {
    @forgotten_batch == was.forgotten_batch
  }

  if batch_seen > @last_batch { @forgotten_batch = max(batch_seen, @forgotten_batch else 0) }
}

// Records the next batch as sent, and returns it. `batch_seen` is the last that reached the
// antenna.
pub fn State.send_frames(edit self, batch_seen: Int, clocks: Clocks) -> List<Send> {
  // A desk that has forgotten a batch can't tell what the spacecraft already has.
  proved require batch_seen <= @last_batch and not @is_halted()

  // A stale frame can't be resent, and nothing may overtake it.
  proved require not @window.is_stale(clocks.desk)

  spec was = old self
  spec kept = was.window.pending.size
  spec goes_back = batch_seen != was.last_batch or was.window.is_late(clocks.desk)
  spec first = if goes_back { 0 } else { kept }

  // If this reply is lost, the same request can't be mistaken for one that has seen it.
  claim @last_batch == if result.is_empty() { was.last_batch } else { was.last_batch + 1 }
  claim result.is_empty() or @last_batch != batch_seen

  // The batch is the window's frames in order: all of them after a lost reply or a timeout, and
  // otherwise just the new ones. Each has a new record, with who queued its command.
  claim @has_recorded(@window.pending[first..], result, was.window.next_serial, was, clocks.desk)
  claim every send in result { @commands.row(send.command_id)?.operator == send.operator }

  // The window keeps its frames, and is filled from the front of the line.
  claim @has_kept_frames(was, goes_back, clocks.desk)
  claim @has_added_frames(was, clocks) and skips_no_serial(was.window, @window)
  claim @has_taken_in_turn(was, clocks)
  claim if was.is_in_step() { @is_in_step() }
  claim if was.is_in_step() {
    if @window.pending.size == kept { @begun == was.begun } else { @has_just_begun() }
  }

  // These rule out the harm that a fetch could do.
  claim @has_intact_commands(was) and @has_recorded_sends_since(was)
  claim is_in_counter_order(result, @window.size) by { counters_keep_order(@window, first, result) }
  claim @has_overtaken_no_urgent(was)
  claim if was.is_in_step() { @is_in_time_for(result, clocks.desk) }
  claim if was.is_in_step() { was.may_send(result) }
  claim if was.is_in_step() and goes_back { was.has_every_sent_in(result) }

  first_new = @window.next_serial
  waiting = @next_in_line(@window.room(), clocks).map(id => {
    Unsent { command_id: id, expires_at: @waiting(id).sequence?.expires_at }
  })

  if waiting.last() is some(newest) { @begun = @waiting(newest.command_id).sequence?.id }
  frames = @window.offer(waiting, clocks.desk, missed_last_offer: batch_seen != @last_batch)
  if not frames.is_empty() { @last_batch += 1 }

  // These are only steps toward the claims: each new frame has a queued command of its own.
  prove every frame in frames {
    frame.serial < first_new or was.queue.row(frame.command_id) is not none
  }

  prove every j in 0..waiting.size {
    every i in 0..j { waiting[i].command_id != waiting[j].command_id }
  }

  @record(frames, first_new, clocks.desk)
}

// Records each frame in the latest batch. Those from the serial `first_new` on are first sends.
fn State.record(edit self, frames: [Frame], first_new: Serial, now: Moment) -> List<Send> {
  proved require every j in 0..frames.size {
    every i in 0..j {
      frames[i].serial < first_new
        or frames[j].serial < first_new
        or frames[i].command_id != frames[j].command_id
    }
  }

  spec was = old self
  claim identical(self, State { ..was, commands: @commands, queue: @queue, sends: @sends })
  claim @has_recorded(frames, result, first_new, was, now)
    and @has_marked_sent(frames, first_new, was)
  claim if was.has_true_queue() { @has_true_queue() }

  var batch = List<Send>()
  for done, frame in frames {
    invariant @has_recorded(frames[..done], batch, first_new, was, now)
    invariant @has_marked_sent(frames[..done], first_new, was)

    (command_id, counter) = (frame.command_id, frame.counter())
    is_resend = frame.serial < first_new
    if not is_resend { @set_status(command_id, :sent(counter)) }

    operator = @command_of(command_id).operator
    send = Send { command_id, operator, counter, is_resend, sent_at: now }
    @sends.insert((@last_batch, frame.serial), send)
    batch.push(send)
  }

  batch
}

// Whether the commands that had been sent with one of `counters` have been acknowledged since
// `was`, and every other command's state is as it was.
pub spec fn State.has_applied(self, counters: [u16], was: State, now: Moment) -> Bool {
  every id: Text {
    if was.status_of(id) is some(:sent(counter)) and counters.has(counter) {
      @status_of(id) == :acknowledged(counter, now)
    } else {
      @status_of(id) == was.status_of(id)
    }
  }
}

// Returns false, and changes nothing, if `counter` is outside the window or a repeat.
pub fn State.acknowledge(edit self, counter: u16, now: Moment) -> Bool {
  spec was = old self
  claim result == was.window.awaits(counter)
  claim result or identical(self, was)

  // The frame with that counter leaves the window, and only its command changes.
  claim @window.pending == was.window.pending.filter(frame => frame.serial % 65_536 != counter)
  claim every frame in was.window.pending {
    if frame.serial % 65_536 == counter {
      @status_of(frame.command_id) == :acknowledged(counter, now)
        and @commands.differs_only_at(was.commands, frame.command_id)
    }
  }

  claim identical(self, State { ..was, window: @window, commands: @commands, queue: @queue })
  claim @window.size == was.window.size and @window.resend_after == was.window.resend_after
  claim @window.next_serial == was.window.next_serial
  claim if was.is_in_step() { @is_in_step() and @has_applied([counter], was, now) }

  frame = @window.acknowledge(counter) else return false
  @set_status(frame.command_id, :acknowledged(counter, now))
  true
}

// The ids of the commands that a reset gave up on, in the order that they were to go out.
pub data GivenUp { abandoned: List<Text>, canceled: List<Text> }

// Abandons the unacknowledged commands, and cancels the rest of a sequence that has begun. It also
// ends any halt.
pub fn State.reset(edit self, next_counter: u16) -> GivenUp {
  spec was = old self
  claim result.abandoned == was.window.pending.map(frame => frame.command_id)
  claim @window.pending.is_empty() and @window.next_serial % 65_536 == next_counter
  claim @window.size == was.window.size and @window.resend_after == was.window.resend_after

  // No fetch that was refused would halt the link again.
  claim not @is_halted() and @last_batch == max(was.last_batch, was.forgotten_batch else 0)

  // Each sent command is abandoned, with its counter and its sends. The queued commands of the
  // sequence that has begun are canceled. No other changes.
  claim identical(@sends, was.sends)
  claim if was.is_in_step() {
    every id: Text { result.canceled.has(id) == was.waits_in(was.begun, id) }
  }

  claim if was.is_in_step() {
    @is_in_step() and every id: Text {
      if was.status_of(id) is some(:sent(counter)) {
        @status_of(id) == :abandoned(counter)
      } else if was.waits_in(was.begun, id) {
        @status_of(id) == :canceled
      } else {
        @status_of(id) == was.status_of(id)
      }
    }
  }

  frames = @window.reset(next_counter)
  for done, frame in frames {
    invariant if was.has_true_queue() { @has_true_queue() }
    invariant if was.is_in_step() {
      every i in 0..done {
        @status_of(frames[i].command_id) == :abandoned(frames[i].counter())
      }
    }

    invariant every id: Text {
      @status_of(id) == was.status_of(id) or any i in 0..done { frames[i].command_id == id }
    }

    @set_status(frame.command_id, :abandoned(frame.counter()))
  }

  canceled = @queued_in(@begun)
  @set_statuses(canceled, :canceled)

  if @forgotten_batch.take() is some(batch) { @last_batch = max(@last_batch, batch) }
  @resets += 1
  GivenUp { abandoned: frames.map(frame => frame.command_id), canceled }
}
