// The rules that every change to the stored data has to pass.
//
// Each named rule is checked on every write, and its last line says whether it's proved too:
// - `proved require kept_…` is proved of every route and job, whatever the data was.
// - `proved require if starts_in_step(…)` is proved of them too, if the data was in step.
// - A `guard_rule` with nothing after it is only checked.
part of state

pub State is saved_state.Stored {
  keeps_members = true
  keeps_jobs = true

  fn add_to_change(before: State, edit after: State, edit tx: Tx) {
    change_log.log_changes(before, after, edit tx)
  }

  fn rules(before: State, after: State, edit tx: Tx) {
    // A new table won't compile until it's listed here, as a reminder to give it rules.
    State {
      approved: _,
      admin_passwords: _,
      commands: _,
      queue: _,
      is_queue_filled: _,
      begun: _,
      sends: _,
      window: _,
      last_batch: _,
      forgotten_batch: _,
      resets: _,
    } = after

    check_approvals(before, after, edit tx)
    check_commands(before, after, edit tx)
    check_link(before, after, edit tx)
    check_sends(before, after, edit tx)
    check_sequences(before, after, edit tx)

    // These say that the tables agree with each other. They're only proved, and never run. Keep
    // them here: with no such line of its own, this couldn't leave the proofs above to the routes.
    proved require if starts_in_step(before, tx) { after.is_in_step() }
    proved require if starts_in_step(before, tx) {
      after.begun == before.begun or after.has_just_begun()
    }

    proved require tx.skips_proof or after.has_recorded_sends_since(before)
  }
}

// Only state.tests skips the proofs, since it breaks the rules on purpose.
spec fn starts_in_step(before: State, tx: Tx) -> Bool { before.is_in_step() and not tx.skips_proof }

// Whether `begun` is the sequence of the newest frame.
spec fn State.has_just_begun(self) -> Bool {
  @window.pending.last() is some(frame) and @begun == @commands.row(frame.command_id)?.sequence?.id
}

// Whether each frame that has gone out since `before` has a new record in the latest batch.
spec fn State.has_recorded_sends_since(self, before: State) -> Bool {
  every frame in @window.pending {
    before.window.pending.has(frame)
      or (before.sends.row((@last_batch, frame.serial)) is none
        and @sends.row((@last_batch, frame.serial))?.command_id == frame.command_id)
  }
}

fn is_admin(tx: Tx) -> Bool { tx.role >= admin_role }

fn check_approvals(before: State, after: State, edit tx: Tx) {
  by_admin = after.approved.all_changes(before.approved, (_, _, _) => is_admin(tx))
  kept_by_admin = tx.keeps_rule("only an admin changes who is approved", by_admin)
  proved require kept_by_admin
}

fn check_commands(before: State, after: State, edit tx: Tx) {
  is_intact = after.commands.all_changes(before.commands, (_, was, now) => {
    earlier = was else return true
    now is some(later) and later == Command { ..earlier, status: later.status }
  })

  kept_intact = tx.keeps_rule("a command is never removed or altered", is_intact)
  proved require kept_intact

  is_single = after.commands.all_changes(before.commands, (_, was, now) => {
    was is not none or now?.is_urgent != true or now?.sequence is none
  })

  kept_single = tx.keeps_rule("only a single command is urgent", is_single)
  proved require kept_single

  author = tx.members.get(tx.user_id)
  is_own = after.commands.all_new_values(
    before.commands,
    command => command.operator,
    operator => author is some(member)
      and member.name == operator
      and (is_admin(tx) or before.is_approved(operator)),
  )

  tx.guard_rule("a command names the approved operator who queued it", is_own)

  // This also limits the size of the change that withdraws an operator.
  is_within_quota = after.commands.all_new_values(
    before.commands,
    command => command.operator,
    operator => after.queue.count_by(it => it.operator, operator) <= max_waiting,
  )

  tx.guard_rule(
    "an operator has at most 1,000 commands waiting",
    is_within_quota,
    message: "You already have 1,000 commands waiting.",
  )

  moves_forward = after.commands.all_changes(before.commands, (_, was, now) => {
    later = now else return true
    may_follow(was?.status else :queued, later.status)
  })

  tx.guard_rule("a command's state only moves forward, and its counter stays", moves_forward)
  proved require if starts_in_step(before, tx) { moves_forward }
}

fn may_follow(earlier: Status, later: Status) -> Bool {
  earlier == later or match later {
    :queued => false
    :canceled | :expired | :sent(_) => earlier is :queued
    :acknowledged(counter, _) | :abandoned(counter) => earlier == :sent(counter)
  }
}

fn check_link(before: State, after: State, edit tx: Tx) {
  keeps_counting = after.last_batch >= before.last_batch
    and (before.last_batch == 0 or after.window.next_serial >= before.window.next_serial)
  kept_counting =
    tx.keeps_rule("once a frame has been sent, the serials never go back", keeps_counting)
  proved require kept_counting

  is_reset = after.resets != before.resets
  kept_reset = tx.keeps_rule("only an admin resets the link", is_admin(tx) or not is_reset)
  proved require kept_reset

  abandons_by_reset = after.commands.all_changes(before.commands, (_, was, now) => {
    is_reset or now?.status is not some(:abandoned(_)) or was?.status == now?.status
  })

  kept_abandoning = tx.keeps_rule("only a reset abandons a command", abandons_by_reset)
  proved require kept_abandoning

  // `first_counter` says where the counters begin, before there's a batch.
  is_consecutive = is_reset or after.last_batch == 0 or skips_no_serial(before.window, after.window)
  kept_consecutive = tx.keeps_rule("only a reset skips a counter", is_consecutive)
  proved require kept_consecutive

  stays_halted = is_reset or after.is_halted() or not before.is_halted()
  kept_halted = tx.keeps_rule("only a reset ends a halt", stays_halted)
  proved require kept_halted
}

// Whether each serial that has been given out since `earlier` belongs to a pending frame.
pub fn skips_no_serial(earlier: Window, later: Window) -> Bool {
  added = later.next_serial - earlier.next_serial
  added <= later.pending.size and every i in 0..added {
    later.pending[later.pending.size - added + i].serial == earlier.next_serial + i
  }
}

fn check_sends(before: State, after: State, edit tx: Tx) {
  is_running = not before.is_halted() and not after.is_halted()
  heeds_halt = after.sends.all_changes(before.sends, (_, _, _) => is_running)
  kept_quiet = tx.keeps_rule("nothing is sent while the link is halted", heeds_halt)
  proved require kept_quiet

  is_true_record = after.sends.all_changes(before.sends, (_, was, now) => {
    was is none
      and now is some(send)
      and after.commands.get(send.command_id) is some(command)
      and command.status == :sent(send.counter)
      and command.operator == send.operator
  })

  tx.guard_rule("a send is of an unacknowledged command, and its record stays", is_true_record)
  proved require if starts_in_step(before, tx) { is_true_record }

  is_in_time = after.sends.all_changes(before.sends, (_, _, now) => {
    send = now else return true
    after.commands.get(send.command_id)?.sequence?.has_ended(tx.now) != true
  })

  tx.guard_rule("nothing is sent at or after its expires_at", is_in_time)
  proved require if starts_in_step(before, tx) { is_in_time }
}

fn check_sequences(before: State, after: State, edit tx: Tx) {
  is_due = after.begins_nothing_early(before, tx.now)
  tx.guard_rule("a sequence never begins before its not_before", is_due)
  proved require if starts_in_step(before, tx) { is_due }

  // `tx.now` is the desk's clock, which can be ahead of the machine's (see clocks.stet).
  is_due_by_machine = after.begins_nothing_early(before, Clock.now())
  tx.guard_rule("a sequence never begins early by the machine's clock", is_due_by_machine)

  is_unbroken = after.queue.all_changes(before.queue, (id, was, _) => {
    sequence = was?.sequence else return true
    :sent(counter) = after.command_of(id).status else return true
    after.is_in_turn(sequence, id, counter)
  })

  tx.guard_rule("a sequence goes out from its start, on consecutive counters", is_unbroken)

  expires_on_time = after.commands.all_changes(before.commands, (_, was, now) => {
    if was?.status != :queued or now?.status == :queued { return true }
    (now?.status == :expired) == (was?.sequence?.has_ended(tx.now) == true)
  })

  tx.guard_rule("a command leaves the queue as expired just if its time has come", expires_on_time)
}

// Whether each sequence that has begun since `before` is due at `time`.
fn State.begins_nothing_early(self, before: State, time: Moment) -> Bool {
  @queue.all_changes(before.queue, (id, was, _) => {
    sequence = was?.sequence else return true
    sequence.id == before.begun
      or not sequence.is_early(time)
      or @commands.get(id)?.status is not some(:sent(_))
  })
}

// Whether the command before this one in its sequence, if there is one, went out on the counter
// before, and hasn't been abandoned.
fn State.is_in_turn(self, sequence: Sequence, id: Str, counter: u16) -> Bool {
  rows = @commands.all_with_key(it => it.sequence, sequence.id)
  rows.before(id).reversed().limit(1).values().all(previous => {
    previous.status is (:sent(earlier) | :acknowledged(earlier, _)) and earlier +% 1 == counter
  })
}
