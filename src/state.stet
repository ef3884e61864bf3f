// The stored data, and the rules that every change to it has to pass.
import server/saved_state { Tx }
import server/store
import ./command { Command, Send, Status }
import ./window { Frame, Serial, Window }

pub const admin_role = 1

// These find only the commands that are still queued: all of them, or one operator's.
pub data CommandIndexes { waiting: store.Index<Bool>, waiting_for: store.Index<Text> }

pub CommandIndexes is store.Indexes<Text, Command> {
  fn add_keys(edit self, _id: Text, command: Command) {
    if command.status is :queued {
      @waiting.add(true)
      @waiting_for.add(command.operator)
    }
  }
}

pub data SendIndexes { command: store.Index<Text> }

pub SendIndexes is store.Indexes<(Int, Serial), Send> {
  fn add_keys(edit self, _key: (Int, Serial), send: Send) { @command.add(send.command_id) }
}

pub type State {
  // When each address was approved. The addresses are in lower case.
  pub approved: store.Table<Text, Moment> = store.Table(),

  // The ids come from `tx.new_id()`, so commands are in the order that they were queued.
  pub commands: store.Table<Text, Command, store.InMemory, CommandIndexes> = store.Table(),

  // Every send and resend in the order that they went out, which is by batch and then by serial.
  pub readonly sends: store.Table<(Int, Serial), Send, store.InMemory, SendIndexes> = store.Table(),

  pub window: Window = Window(),

  // A batch is the frames of one fetch. Each that isn't empty gets a higher number, from 1.
  pub readonly last_batch: Size = 0,
}

pub State is store.Tables

pub const database = saved_state.Database<State>.new()

pub fn State.new() -> State { State {} }

pub fn State.is_approved(self, email: Str) -> Bool { @approved.has(email.lower_ascii()) }

pub fn State.command_of(self, id: Str) -> Command {
  @commands.get(id) else panic("a command is never removed")
}

pub spec fn State.status_of(self, id: Text) -> Status? { @commands.row(id)?.status }

// The window's unacknowledged frames are just the commands whose state is `sent`, with the same
// counters, and there are none before the first batch. `State.rules` proves that this stays true.
pub spec fn State.is_in_step(self) -> Bool {
  (@last_batch > 0 or @window.pending.is_empty())
    and every frame in @window.pending { @status_of(frame.command_id) == :sent(frame.counter()) }
    and every id: Text {
      if @status_of(id) is some(:sent(_)) {
        any frame in @window.pending { frame.command_id == id }
      }
    }
}

pub proof fn new_state_is_in_step() { claim State {}.is_in_step() }

// Operators never see more than the window's size of commands as sent and unacknowledged.
pub proof fn sent_commands_fit_window(state: State, ids: [Text]) {
  require state.is_in_step(), ids.all_distinct(id => id)
  require every id in ids { state.status_of(id) is some(:sent(_)) }
  claim ids.size <= state.window.size

  pigeonhole(ids, id => id, state.window.pending.map(frame => frame.command_id))
}

fn State.set_status(edit self, id: Str, status: Status) {
  if not @commands.update(id, command => { command.status = status }) {
    panic("a command is never removed")
  }
}

// Returns false if the command has been sent, since the spacecraft may already have it.
pub fn State.cancel(edit self, id: Str) -> Bool {
  claim result == ((old self).status_of(id) is some(:queued | :canceled))
  claim if result {
    @status_of(id) == :canceled and @commands.differs_only_at(old @commands, id)
  } else {
    identical(self, old self)
  }

  if @command_of(id).status is :sent(_) | :acknowledged(_, _) { return false }
  @set_status(id, :canceled)
  true
}

spec fn State.is_queued_by(self, id: Text, email: Str) -> Bool {
  @commands.row(id) is some(command) and command.status is :queued and command.operator == email
}

// Withdraws an address's approval, and cancels its commands that haven't been sent. Those that have
// are still resent, since the spacecraft expects their counters.
pub fn State.withdraw(edit self, email: Str) {
  spec was = old self
  claim @approved.row(email) is none and @approved.differs_only_at(was.approved, email)
  claim every id: Text {
    @status_of(id) == if was.is_queued_by(id, email) { :canceled } else { was.status_of(id) }
  }

  @approved.remove(email)
  ids = @commands.all_with_key(it => it.waiting_for, email).keys()
  prove every id: Text { ids.has(id) == was.is_queued_by(id, email) }
  for done, id in ids {
    invariant every other: Text {
      @status_of(other) == if ids[..done].has(other) { :canceled } else { was.status_of(other) }
    }

    @set_status(id, :canceled)
  }
}

// Returns the ids of up to `count` queued commands, from the front of the queue.
fn State.oldest_queued(self, count: Int) -> List<Text> {
  claim result.size <= max(count, 0)
  claim every id in result { @status_of(id) == :queued }
  claim every j in 0..result.size {
    every i in 0..j { result[i] < result[j] }
  }

  claim every id: Text {
    if @status_of(id) == :queued and not result.has(id) {
      result.size >= count and every taken in result { taken < id }
    }
  }

  @commands.all_with_key(it => it.waiting, true).limit(count).keys()
}

// Records the next batch as sent, and returns it. `batch_seen` is the last that reached the
// antenna.
pub fn State.send_frames(edit self, batch_seen: Int, now: Moment) -> List<Send> {
  spec was = old self
  spec kept = was.window.pending.size
  spec is_late = any frame in was.window.pending {
    not (0s <= now - frame.sent_at < was.window.resend_after)
  }

  spec first = if batch_seen != was.last_batch or is_late { 0 } else { kept }
  spec following = was.last_batch + if batch_seen == was.last_batch + 1 { 2 } else { 1 }

  claim @last_batch == if result.is_empty() { was.last_batch } else { following }

  // If this reply is lost, the same request can't be mistaken for one that has seen it.
  claim result.is_empty() or @last_batch != batch_seen

  // The batch is the window's frames in order: all of them after a lost reply or a timeout, and
  // otherwise just the new ones.
  claim result.size == @window.pending.size - first
  claim every i, send in result {
    frame = @window.pending[first + i]
    send.counter == frame.serial % 65_536
      and send.command_id == frame.command_id
      and send.is_resend == (first + i < kept)
      and send.sent_at == now
  }

  // Each has a new record, with who queued its command.
  claim every i, send in result {
    key = (@last_batch, @window.pending[first + i].serial)
    was.sends.row(key) is none
      and @sends.row(key) == some(send)
      and was.commands.row(send.command_id)?.operator == send.operator
  }

  // Nothing else is recorded, and no record changes.
  claim every key: (Int, Serial) {
    @sends.row(key) == was.sends.row(key)
      or (was.sends.row(key) is none
        and key.0 == @last_batch
        and any frame in @window.pending[first..] { frame.serial == key.1 })
  }

  // The unacknowledged frames keep their counters and commands.
  claim @window.size == was.window.size and @window.resend_after == was.window.resend_after
  claim @window.pending.size == kept + @window.next_serial - was.window.next_serial >= kept
  claim every i, frame in was.window.pending {
    @window.pending[i] == if first == 0 { Frame { ..frame, sent_at: now } } else { frame }
  }

  // The new frames take the next counters. Their commands were queued, and are now sent.
  claim every i in kept..@window.pending.size {
    frame = @window.pending[i]
    frame.serial == was.window.next_serial + i - kept
      and frame.sent_at == now
      and was.status_of(frame.command_id) == :queued
      and @status_of(frame.command_id) == :sent(frame.counter())
  }

  claim every id: Text {
    @commands.row(id) == was.commands.row(id)
      or any i in kept..@window.pending.size { @window.pending[i].command_id == id }
  }

  // They go in the order of their ids, and a command is only left waiting behind a full window.
  claim every j in kept..@window.pending.size {
    every i in kept..j {
      @window.pending[i].command_id < @window.pending[j].command_id
    }
  }

  claim every id: Text {
    if @status_of(id) == :queued {
      @window.pending.first()?.serial == @window.next_serial - @window.size
        and every i in kept..@window.pending.size { @window.pending[i].command_id < id }
    }
  }

  claim if was.is_in_step() { @is_in_step() }

  // The spacecraft is never sent a command that was canceled or acknowledged, or one under a
  // second counter.
  claim if was.is_in_step() {
    every send in result {
      was.status_of(send.command_id) is some(status)
        and if send.is_resend { status == :sent(send.counter) } else { status is :queued }
    }
  }

  // A batch never has a lower counter after a higher one, allowing for the wrap.
  claim every j in 0..result.size {
    every i in 0..j {
      0 < (Int(result[j].counter) - result[i].counter).floor_mod(65_536) < @window.size
    }
  }

  // After a lost reply or a timeout, no unacknowledged command is left out, to be overtaken.
  claim if was.is_in_step() and (batch_seen != was.last_batch or is_late) {
    every id: Text {
      if was.status_of(id) is some(:sent(_)) {
        any send in result { send.command_id == id }
      }
    }
  }

  first_new = @window.next_serial
  waiting = @oldest_queued(@window.room())
  frames = @window.offer(waiting, now, missed_last_offer: batch_seen != @last_batch)
  if not frames.is_empty() {
    // After a restore from a backup, the antenna may already have the next number.
    @last_batch += if batch_seen == @last_batch + 1 { 2 } else { 1 }
  }

  var batch = List<Send>()
  for done, frame in frames {
    invariant batch.size == done
    invariant every id: Text {
      @commands.row(id)?.operator == was.commands.row(id)?.operator
    }

    invariant every i, send in batch {
      send.counter == frames[i].serial % 65_536
        and send.command_id == frames[i].command_id
        and send.is_resend == (frames[i].serial < first_new)
        and send.sent_at == now
        and was.commands.row(send.command_id)?.operator == send.operator
    }

    invariant every i, send in batch {
      key = (@last_batch, frames[i].serial)
      was.sends.row(key) is none and @sends.row(key) == some(send)
    }

    invariant every key: (Int, Serial) {
      @sends.row(key) == was.sends.row(key)
        or (was.sends.row(key) is none
          and key.0 == @last_batch
          and any i in 0..done { frames[i].serial == key.1 })
    }

    invariant every i in 0..done {
      frames[i].serial < first_new or @status_of(frames[i].command_id) == :sent(frames[i].counter())
    }

    invariant every id: Text {
      @commands.row(id) == was.commands.row(id)
        or any i in 0..done { frames[i].serial >= first_new and frames[i].command_id == id }
    }

    (command_id, counter) = (frame.command_id, frame.counter())
    is_resend = frame.serial < first_new
    if not is_resend { @set_status(command_id, :sent(counter)) }

    operator = @command_of(command_id).operator
    send = Send { command_id, operator, counter, is_resend, sent_at: now }
    @sends.insert((@last_batch, frame.serial), send)
    batch.push(send)
  }

  batch
}

// Whether the commands that had been sent with one of `counters` have been acknowledged since
// `was`, and every other command's state is as it was.
pub spec fn State.has_applied(self, counters: [u16], was: State, now: Moment) -> Bool {
  every id: Text {
    if was.status_of(id) is some(:sent(counter)) and counters.has(counter) {
      @status_of(id) == :acknowledged(counter, now)
    } else {
      @status_of(id) == was.status_of(id)
    }
  }
}

// Returns false, and changes nothing, if `counter` is outside the window or a repeat.
pub fn State.acknowledge(edit self, counter: u16, now: Moment) -> Bool {
  spec was = old self
  claim result == was.window.awaits(counter)
  claim result or identical(self, was)

  // The frame with that counter leaves the window, and only its command changes.
  claim @window.pending == was.window.pending.filter(frame => frame.serial % 65_536 != counter)
  claim every frame in was.window.pending {
    if frame.serial % 65_536 == counter {
      @status_of(frame.command_id) == :acknowledged(counter, now)
        and @commands.differs_only_at(was.commands, frame.command_id)
    }
  }

  claim identical(self, State { ..was, window: @window, commands: @commands })
  claim @window.size == was.window.size and @window.resend_after == was.window.resend_after
  claim @window.next_serial == was.window.next_serial
  claim if was.is_in_step() { @is_in_step() and @has_applied([counter], was, now) }

  frame = @window.acknowledge(counter) else return false
  @set_status(frame.command_id, :acknowledged(counter, now))
  true
}

// Whether each frame that has gone out since `before` has a new record in the latest batch.
spec fn State.has_recorded_sends_since(self, before: State) -> Bool {
  every frame in @window.pending {
    before.window.pending.has(frame)
      or (before.sends.row((@last_batch, frame.serial)) is none
        and @sends.row((@last_batch, frame.serial))?.command_id == frame.command_id)
  }
}

fn may_follow(earlier: Status, later: Status) -> Bool {
  earlier == later or match later {
    :queued => false
    :canceled | :sent(_) => earlier is :queued
    :acknowledged(counter, _) => earlier == :sent(counter)
  }
}

pub State is saved_state.Stored {
  keeps_members = true
  keeps_jobs = true

  fn rules(before: State, after: State, edit tx: Tx) {
    // A new table won't compile until it's listed here.
    State { approved, commands, sends, window: _, last_batch: _ } = after

    is_admin = tx.role >= admin_role
    by_admin = approved.all_changes(before.approved, (_, _, _) => is_admin)
    kept_by_admin = tx.keeps_rule("only an admin changes who is approved", by_admin)
    proved require kept_by_admin

    is_intact = commands.all_changes(before.commands, (_, was, now) => {
      earlier = was else return true
      now is some(later) and later == Command { ..earlier, status: later.status }
    })

    kept_intact = tx.keeps_rule("a command is never removed or altered", is_intact)
    proved require kept_intact

    author = tx.members.get(tx.user_id)
    is_own = commands.all_new_values(
      before.commands,
      command => command.operator,
      operator => author is some(member)
        and member.name == operator
        and (is_admin or before.is_approved(operator)),
    )

    tx.guard_rule("a command names the approved operator who queued it", is_own)

    // This also limits the size of the change that withdraws an operator.
    is_within_quota = commands.all_new_values(
      before.commands,
      command => command.operator,
      operator => commands.count_by(it => it.waiting_for, operator) <= 1_000,
    )

    tx.guard_rule(
      "an operator has at most 1,000 commands waiting",
      is_within_quota,
      message: "You already have 1,000 commands waiting.",
    )

    moves_forward = commands.all_changes(before.commands, (_, was, now) => {
      later = now else return true
      may_follow(was?.status else :queued, later.status)
    })

    tx.guard_rule("a command's state only moves forward, and its counter stays", moves_forward)

    keeps_counting = after.last_batch >= before.last_batch
      and (before.last_batch == 0 or after.window.next_serial >= before.window.next_serial)
    kept_counting =
      tx.keeps_rule("once a frame has been sent, the counters never go back", keeps_counting)
    proved require kept_counting

    is_true_record = sends.all_changes(before.sends, (_, was, now) => {
      was is none
        and now is some(send)
        and commands.get(send.command_id) is some(command)
        and command.status == :sent(send.counter)
        and command.operator == send.operator
    })

    tx.guard_rule("a send is of an unacknowledged command, and its record stays", is_true_record)

    // These are proved of every route and job, and never run. Only this file's tests skip them.
    if not tx.skips_proof {
      proved require if before.is_in_step() { after.is_in_step() }
      proved require if before.is_in_step() { moves_forward }
      proved require if before.is_in_step() { is_true_record }
      proved require after.has_recorded_sends_since(before)
    }
  }
}
