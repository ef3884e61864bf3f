// The stored data, and the rules that every change to it has to pass.
part queue, uplink

import server/saved_state { Tx }
import server/store
import ./change_log
import ./command { Command, Send, Sequence, Status, state_name }
import ./window { Frame, Serial, Unsent, Window, WindowSize }

pub const admin_role = 1

pub data CommandIndexes { state: store.Index<Text>, sequence: store.Index<Text> }

pub CommandIndexes is store.Indexes<Text, Command> {
  fn add_keys(edit self, _id: Text, command: Command) {
    @state.add(state_name(command.status).name)
    if command.sequence is some(sequence) { @sequence.add(sequence.id) }
  }
}

// What the queue needs to know of a command, so that it needn't read the disk.
pub data Waiting { operator: Text, sequence: Sequence?, is_urgent: Bool = false }

pub Waiting is store.Row {
  version = 2
  fn upgrade(take operator: Text) -> Waiting { Waiting { operator, sequence: none } }
}

fn Waiting.of(command: Command) -> Waiting {
  Waiting { operator: command.operator, sequence: command.sequence, is_urgent: command.is_urgent }
}

fn Waiting.has_ended(self, now: Moment) -> Bool { @sequence?.has_ended(now) == true }

// `State.rules` keeps urgent commands out of sequences, but a fetch's proofs don't rest on that.
fn Waiting.is_urgent_single(self) -> Bool { @is_urgent and @sequence is none }

pub data QueueIndexes {
  operator: store.Index<Text>,
  sequence: store.Index<Text>,
  expiry: store.Due,
  urgent: store.Index<Bool>,
}

pub QueueIndexes is store.Indexes<Text, Waiting> {
  fn add_keys(edit self, _id: Text, waiting: Waiting) {
    @operator.add(waiting.operator)
    if waiting.sequence is some(sequence) { @sequence.add(sequence.id) }
    @expiry.add(waiting.sequence?.expires_at)
    if waiting.is_urgent_single() { @urgent.add(true) }
  }
}

pub data SendIndexes { command: store.Index<Text> }

pub SendIndexes is store.Indexes<(Int, Serial), Send> {
  fn add_keys(edit self, _key: (Int, Serial), send: Send) { @command.add(send.command_id) }
}

// Commands and sends are kept for good, so they're on disk. In memory they would in the end leave
// no room for a fetch.
pub type State {
  // When each address was approved. The addresses are in lower case.
  pub approved: store.Table<Text, Moment> = store.Table(),

  // A hash of each admin's password, by their account's id. server/members doesn't show its own,
  // and a start has to tell whether ADMIN_PASSWORD is a new one.
  pub admin_passwords: store.Table<Text, Text> = store.Table(),

  // The ids come from `tx.new_id()`, so commands are in the order that they were queued.
  pub readonly commands: store.Table<Text, Command, store.OnDisk, CommandIndexes> = store.Table(),

  // The commands that are still queued, by their ids.
  queue: store.Table<Text, Waiting, store.InMemory, QueueIndexes> = store.Table(),
  is_queue_filled: Bool = false,

  // The sequence of the last command that took a counter, if it had one. No other sequence that has
  // begun still has queued commands.
  pub readonly begun: Text? = none,

  // Every send and resend in the order that they went out, which is by batch and then by serial.
  pub readonly sends: store.Table<(Int, Serial), Send, store.OnDisk, SendIndexes> = store.Table(),

  pub window: Window = Window(),

  // A batch is the frames of one fetch. Each that isn't empty gets a higher number, from 1.
  pub readonly last_batch: Size = 0,

  // The highest batch that a fetch has named and the desk doesn't know of, as after a restore from
  // a backup. The link is halted while there is one.
  pub readonly forgotten_batch: Size? = none,

  // How many times the link has been reset. It's how the rules tell that a change is a reset.
  resets: Size = 0,
}

pub State is store.Tables

pub const database = saved_state.Database<State>.new()

pub fn State.new() -> State { State {} }

pub fn State.is_approved(self, email: Str) -> Bool {
  claim result == (@approved.row(email.lower_ascii()) is not none)

  @approved.has(email.lower_ascii())
}

pub fn State.is_halted(self) -> Bool { @forgotten_batch is not none }

pub fn State.command_of(self, id: Str) -> Command {
  @commands.get(id) else panic("a command is never removed")
}

pub spec fn State.status_of(self, id: Text) -> Status? { @commands.row(id)?.status }

spec fn State.waiting_for(self, id: Text) -> Waiting? {
  if @commands.row(id) is some(command) and command.status is :queued {
    Waiting { operator: command.operator, sequence: command.sequence, is_urgent: command.is_urgent }
  } else {
    none
  }
}

// Whether the command is queued, and is part of that sequence.
spec fn State.waits_in(self, sequence_id: Text?, id: Text) -> Bool {
  sequence_id is not none and @waiting_for(id)?.sequence?.id == sequence_id
}

// The queue has just the commands whose state is `queued`.
pub spec fn State.has_true_queue(self) -> Bool {
  every id: Text { @queue.row(id) == @waiting_for(id) }
}

// The queue is true, the window's unacknowledged frames are just the commands whose state is
// `sent`, with the same counters and times of expiry, and there are none before the first batch.
// `State.rules` proves that this stays true.
pub spec fn State.is_in_step(self) -> Bool {
  @has_true_queue()
    and (@last_batch > 0 or @window.pending.is_empty())
    and every frame in @window.pending { @status_of(frame.command_id) == :sent(frame.counter()) }
    and every frame in @window.pending {
      frame.expires_at == @commands.row(frame.command_id)?.sequence?.expires_at
    }
    and every id: Text {
      if @status_of(id) is some(:sent(_)) {
        any frame in @window.pending { frame.command_id == id }
      }
    }
}

pub proof fn new_state_is_in_step() { claim State {}.is_in_step() }

// Operators never see more than the window's size of commands as sent and unacknowledged.
pub proof fn sent_commands_fit_window(state: State, ids: [Text]) {
  require state.is_in_step(), ids.all_distinct(id => id)
  require every id in ids { state.status_of(id) is some(:sent(_)) }
  claim ids.size <= state.window.size

  pigeonhole(ids, id => id, state.window.pending.map(frame => frame.command_id))
}

// Whether each frame that has gone out since `before` has a new record in the latest batch.
spec fn State.has_recorded_sends_since(self, before: State) -> Bool {
  every frame in @window.pending {
    before.window.pending.has(frame)
      or (before.sends.row((@last_batch, frame.serial)) is none
        and @sends.row((@last_batch, frame.serial))?.command_id == frame.command_id)
  }
}

// Whether `begun` is the sequence of the newest frame.
spec fn State.has_just_begun(self) -> Bool {
  @window.pending.last() is some(frame) and @begun == @commands.row(frame.command_id)?.sequence?.id
}

fn may_follow(earlier: Status, later: Status) -> Bool {
  earlier == later or match later {
    :queued => false
    :canceled | :expired | :sent(_) => earlier is :queued
    :acknowledged(counter, _) | :abandoned(counter) => earlier == :sent(counter)
  }
}

// Whether the command before this one in its sequence, if there is one, went out on the counter
// before, and hasn't been abandoned.
fn State.is_in_turn(self, sequence: Sequence, id: Str, counter: u16) -> Bool {
  rows = @commands.all_with_key(it => it.sequence, sequence.id)
  rows.before(id).reversed().limit(1).values().all(previous => {
    previous.status is (:sent(earlier) | :acknowledged(earlier, _)) and earlier +% 1 == counter
  })
}

// Whether each sequence that has begun since `before` is due at `time`.
fn State.begins_nothing_early(self, before: State, time: Moment) -> Bool {
  @queue.all_changes(before.queue, (id, was, _) => {
    sequence = was?.sequence else return true
    sequence.id == before.begun
      or not sequence.is_early(time)
      or @commands.get(id)?.status is not some(:sent(_))
  })
}

// Whether each serial that has been given out since `earlier` belongs to a pending frame.
fn skips_no_serial(earlier: Window, later: Window) -> Bool {
  added = later.next_serial - earlier.next_serial
  added <= later.pending.size and every i in 0..added {
    later.pending[later.pending.size - added + i].serial == earlier.next_serial + i
  }
}

pub State is saved_state.Stored {
  keeps_members = true
  keeps_jobs = true

  fn add_to_change(before: State, edit after: State, edit tx: Tx) {
    change_log.log_changes(before, after, edit tx)
  }

  fn rules(before: State, after: State, edit tx: Tx) {
    // A new table won't compile until it's listed here.
    State {
      approved,
      admin_passwords: _,
      commands,
      queue,
      is_queue_filled: _,
      begun: _,
      sends,
      window: _,
      last_batch: _,
      forgotten_batch: _,
      resets,
    } = after

    is_admin = tx.role >= admin_role
    by_admin = approved.all_changes(before.approved, (_, _, _) => is_admin)
    kept_by_admin = tx.keeps_rule("only an admin changes who is approved", by_admin)
    proved require kept_by_admin

    is_intact = commands.all_changes(before.commands, (_, was, now) => {
      earlier = was else return true
      now is some(later) and later == Command { ..earlier, status: later.status }
    })

    kept_intact = tx.keeps_rule("a command is never removed or altered", is_intact)
    proved require kept_intact

    is_single = commands.all_changes(before.commands, (_, was, now) => {
      was is not none or now?.is_urgent != true or now?.sequence is none
    })

    kept_single = tx.keeps_rule("only a single command is urgent", is_single)
    proved require kept_single

    author = tx.members.get(tx.user_id)
    is_own = commands.all_new_values(
      before.commands,
      command => command.operator,
      operator => author is some(member)
        and member.name == operator
        and (is_admin or before.is_approved(operator)),
    )

    tx.guard_rule("a command names the approved operator who queued it", is_own)

    // This also limits the size of the change that withdraws an operator.
    is_within_quota = commands.all_new_values(
      before.commands,
      command => command.operator,
      operator => queue.count_by(it => it.operator, operator) <= max_waiting,
    )

    tx.guard_rule(
      "an operator has at most 1,000 commands waiting",
      is_within_quota,
      message: "You already have 1,000 commands waiting.",
    )

    moves_forward = commands.all_changes(before.commands, (_, was, now) => {
      later = now else return true
      may_follow(was?.status else :queued, later.status)
    })

    tx.guard_rule("a command's state only moves forward, and its counter stays", moves_forward)

    keeps_counting = after.last_batch >= before.last_batch
      and (before.last_batch == 0 or after.window.next_serial >= before.window.next_serial)
    kept_counting =
      tx.keeps_rule("once a frame has been sent, the serials never go back", keeps_counting)
    proved require kept_counting

    is_reset = resets != before.resets
    kept_reset = tx.keeps_rule("only an admin resets the link", is_admin or not is_reset)
    proved require kept_reset

    abandons_by_reset = commands.all_changes(before.commands, (_, was, now) => {
      is_reset or now?.status is not some(:abandoned(_)) or was?.status == now?.status
    })

    kept_abandoning = tx.keeps_rule("only a reset abandons a command", abandons_by_reset)
    proved require kept_abandoning

    // `first_counter` says where the sequence begins, before there's a batch.
    is_in_sequence =
      is_reset or after.last_batch == 0 or skips_no_serial(before.window, after.window)
    kept_sequence = tx.keeps_rule("only a reset skips a counter", is_in_sequence)
    proved require kept_sequence

    stays_halted = is_reset or after.is_halted() or not before.is_halted()
    kept_halted = tx.keeps_rule("only a reset ends a halt", stays_halted)
    proved require kept_halted

    is_running = not before.is_halted() and not after.is_halted()
    heeds_halt = sends.all_changes(before.sends, (_, _, _) => is_running)
    kept_quiet = tx.keeps_rule("nothing is sent while the link is halted", heeds_halt)
    proved require kept_quiet

    is_true_record = sends.all_changes(before.sends, (_, was, now) => {
      was is none
        and now is some(send)
        and commands.get(send.command_id) is some(command)
        and command.status == :sent(send.counter)
        and command.operator == send.operator
    })

    tx.guard_rule("a send is of an unacknowledged command, and its record stays", is_true_record)

    is_in_time = sends.all_changes(before.sends, (_, _, now) => {
      send = now else return true
      commands.get(send.command_id)?.sequence?.has_ended(tx.now) != true
    })

    tx.guard_rule("nothing is sent at or after its expires_at", is_in_time)

    is_due = after.begins_nothing_early(before, tx.now)
    tx.guard_rule("a sequence never begins before its not_before", is_due)

    // `tx.now` stands still through a step back of up to a minute, so it can be ahead of the clock.
    is_due_by_clock = after.begins_nothing_early(before, Clock.now())
    tx.guard_rule("a sequence never begins early by the machine's clock", is_due_by_clock)

    is_unbroken = queue.all_changes(before.queue, (id, was, _) => {
      sequence = was?.sequence else return true
      :sent(counter) = after.command_of(id).status else return true
      after.is_in_turn(sequence, id, counter)
    })

    tx.guard_rule("a sequence goes out from its start, on consecutive counters", is_unbroken)

    expires_on_time = commands.all_changes(before.commands, (_, was, now) => {
      if was?.status != :queued or now?.status == :queued { return true }
      (now?.status == :expired) == (was?.sequence?.has_ended(tx.now) == true)
    })

    tx.guard_rule(
      "a command leaves the queue as expired just if its time has come",
      expires_on_time,
    )

    // These are proved of every route and job, and never run. Only this file's tests skip them.
    if not tx.skips_proof {
      proved require if before.is_in_step() { after.is_in_step() }
      proved require if before.is_in_step() { moves_forward }
      proved require if before.is_in_step() { is_true_record }
      proved require if before.is_in_step() { is_in_time }
      proved require if before.is_in_step() { is_due }
      proved require if before.is_in_step() {
        after.begun == before.begun or after.has_just_begun()
      }

      proved require after.has_recorded_sends_since(before)
    }
  }
}
