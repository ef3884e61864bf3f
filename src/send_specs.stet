// The terms for the claims about sending, such as those of `State.send_frames`. None of this runs.
part of state

// Whether `batch` has a record of each frame, and just those have been saved since `was`.
spec fn State.has_recorded(
  self,
  frames: [Frame],
  batch: [Send],
  first_new: Int,
  was: State,
  now: Moment,
) -> Bool {
  batch.size == frames.size
    and every i, send in batch {
      key = (@last_batch, frames[i].serial)
      send.counter == frames[i].serial % 65_536
        and send.command_id == frames[i].command_id
        and send.is_resend == (frames[i].serial < first_new)
        and send.sent_at == now
        and was.commands.row(send.command_id)?.operator == send.operator
        and was.sends.row(key) is none
        and @sends.row(key) == some(send)
    }
    and every key: (Int, Serial) {
      @sends.row(key) == was.sends.row(key)
        or (was.sends.row(key) is none
          and key.0 == @last_batch
          and any frame in frames { frame.serial == key.1 })
    }
}

// Whether the new frames' commands have become `sent` since `was`, and no other has changed.
spec fn State.has_marked_sent(self, frames: [Frame], first_new: Int, was: State) -> Bool {
  every frame in frames {
    frame.serial < first_new or @status_of(frame.command_id) == :sent(frame.counter())
  }
    and @has_intact_commands(was)
    and every id: Text {
      (@commands.row(id) == was.commands.row(id) and @queue.row(id) == was.queue.row(id))
        or any frame in frames { frame.serial >= first_new and frame.command_id == id }
    }
}

// Whether it has the same commands as `was`, which differ at most in their states.
spec fn State.has_intact_commands(self, was: State) -> Bool {
  every id: Text {
    if was.commands.row(id) is some(earlier) {
      @commands.row(id) is some(later) and later == Command { ..earlier, status: later.status }
    } else {
      @commands.row(id) is none
    }
  }
}

// Whether the window has the settings that it had in `was`, and begins with the same frames.
spec fn State.has_kept_frames(self, was: State, are_resent: Bool, now: Moment) -> Bool {
  kept = was.window.pending.size
  @window.size == was.window.size
    and @window.resend_after == was.window.resend_after
    and @window.pending.size == kept + @window.next_serial - was.window.next_serial >= kept
    and every i, frame in was.window.pending {
      @window.pending[i] == if are_resent { Frame { ..frame, sent_at: now } } else { frame }
    }
}

// Whether the frames that are new since `was` took the next counters, and their commands were ready
// and are now sent. No other command may have changed.
spec fn State.has_added_frames(self, was: State, clocks: Clocks) -> Bool {
  kept = was.window.pending.size
  every i in kept..@window.pending.size {
    frame = @window.pending[i]
    frame.serial == was.window.next_serial + i - kept
      and frame.sent_at == clocks.desk
      and was.is_ready(frame.command_id, clocks)
      and frame.expires_at == was.queue.row(frame.command_id)?.sequence?.expires_at
      and @status_of(frame.command_id) == :sent(frame.counter())
  }
    and every id: Text {
      (@commands.row(id) == was.commands.row(id) and @queue.row(id) == was.queue.row(id))
        or any i in kept..@window.pending.size { @window.pending[i].command_id == id }
    }
}

// Whether the frames that are new since `was` are in the line's order, and a command that's ready
// has only been left waiting behind them, and because the window is full.
spec fn State.has_taken_in_turn(self, was: State, clocks: Clocks) -> Bool {
  (kept, frames) = (was.window.pending.size, @window.pending)
  every j in kept..frames.size {
    every i in kept..j { was.is_ahead(frames[i].command_id, frames[j].command_id) }
  }
    and every id: Text {
      if was.is_ready(id, clocks) and @status_of(id) == :queued {
        frames.first()?.serial == @window.next_serial - @window.size
          and every i in kept..frames.size { was.is_ahead(frames[i].command_id, id) }
      }
    }
}

// Whether nothing has overtaken an urgent command since `was` but an older urgent one, or the
// sequence that had begun.
spec fn State.has_overtaken_no_urgent(self, was: State) -> Bool {
  kept = was.window.pending.size
  every id: Text {
    if was.is_urgent(id) {
      every j in kept..@window.pending.size {
        sent = @window.pending[j].command_id
        (was.is_urgent(sent) and sent < id)
          or was.has_begun(sent)
          or any i in kept..=j { @window.pending[i].command_id == id }
      }
    }
  }
}

// Whether the batch never has a lower counter after a higher one, allowing for the wrap.
spec fn is_in_counter_order(batch: [Send], size: WindowSize) -> Bool {
  every j in 0..batch.size {
    every i in 0..j {
      0 < (Int(batch[j].counter) - batch[i].counter).floor_mod(65_536) < size
    }
  }
}

// A batch that's the window's frames from `first` on is in order, since they're all inside it.
proof fn counters_keep_order(window: Window, first: Size, batch: [Send]) {
  require first + batch.size == window.pending.size
  require every i, send in batch { send.counter == window.pending[first + i].serial % 65_536 }
  claim is_in_counter_order(batch, window.size)
}

// Whether all of the batch's commands are still short of their `expires_at`.
spec fn State.is_in_time_for(self, batch: [Send], now: Moment) -> Bool {
  every send in batch {
    if @commands.row(send.command_id)?.sequence?.expires_at is some(end) { now < end }
  }
}

// Whether each of the batch's commands is queued, or is resent under the counter that it has. So
// none was canceled, expired, acknowledged or abandoned.
spec fn State.may_send(self, batch: [Send]) -> Bool {
  every send in batch {
    @status_of(send.command_id) is some(status)
      and if send.is_resend { status == :sent(send.counter) } else { status is :queued }
  }
}

// Whether the batch leaves out no unacknowledged command, which would be overtaken.
spec fn State.has_every_sent_in(self, batch: [Send]) -> Bool {
  every id: Text {
    if @status_of(id) is some(:sent(_)) {
      any send in batch { send.command_id == id }
    }
  }
}

// Whether all that has happened to the commands and the window since `was` is that frames have gone
// out, each with a record.
pub spec fn State.has_only_sent(self, was: State, clocks: Clocks) -> Bool {
  @has_intact_commands(was)
    and @has_recorded_sends_since(was)
    and @last_batch >= was.last_batch
    and @window.next_serial >= was.window.next_serial
    and every id: Text {
      @status_of(id) == was.status_of(id)
        or (was.is_ready(id, clocks) and @status_of(id) is some(:sent(_)))
    }
    and if was.is_in_step() { @is_in_step() and (@begun == was.begun or @has_just_begun()) }
}
