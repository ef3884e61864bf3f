// The stored data. queue.stet and uplink.stet change it, and every change has to pass rules.stet.
part queue, rules, send_specs, uplink

import server/saved_state { Tx }
import server/store
import ./change_log
import ./clocks { Clocks }
import ./command { Command, Send, Sequence, Status, state_name }
import ./window { Frame, Serial, Unsent, Window, WindowSize }

pub const admin_role = 1

// The address of the operator or admin who is making this change, if one is.
pub fn caller_email(tx: Tx) -> Text? { tx.members.get(tx.user_id)?.name }

pub data CommandIndexes { state: store.Index<Text>, sequence: store.Index<Text> }

pub CommandIndexes is store.Indexes<Text, Command> {
  fn add_keys(edit self, _id: Text, command: Command) {
    @state.add(state_name(command.status).name)
    if command.sequence is some(sequence) { @sequence.add(sequence.id) }
  }
}

// What the queue needs to know of a command, so that it needn't read the disk.
pub data Waiting { operator: Text, sequence: Sequence?, is_urgent: Bool = false }

pub Waiting is store.Row {
  version = 2
  fn upgrade(take operator: Text) -> Waiting { Waiting { operator, sequence: none } }
}

fn Waiting.of(command: Command) -> Waiting {
  Waiting { operator: command.operator, sequence: command.sequence, is_urgent: command.is_urgent }
}

fn Waiting.has_ended(self, now: Moment) -> Bool { @sequence?.has_ended(now) == true }

// `State.rules` keeps urgent commands out of sequences, but a fetch's proofs don't rest on that.
fn Waiting.is_urgent_single(self) -> Bool { @is_urgent and @sequence is none }

pub data QueueIndexes {
  operator: store.Index<Text>,
  sequence: store.Index<Text>,
  expiry: store.Due,
  urgent: store.Index<Bool>,
}

pub QueueIndexes is store.Indexes<Text, Waiting> {
  fn add_keys(edit self, _id: Text, waiting: Waiting) {
    @operator.add(waiting.operator)
    if waiting.sequence is some(sequence) { @sequence.add(sequence.id) }
    @expiry.add(waiting.sequence?.expires_at)
    if waiting.is_urgent_single() { @urgent.add(true) }
  }
}

pub data SendIndexes { command: store.Index<Text> }

pub SendIndexes is store.Indexes<(Int, Serial), Send> {
  fn add_keys(edit self, _key: (Int, Serial), send: Send) { @command.add(send.command_id) }
}

// Commands and sends are kept for good, so they're on disk. In memory they would in the end leave
// no room for a fetch.
pub type State {
  // When each address was approved. The addresses are in lower case.
  pub approved: store.Table<Text, Moment> = store.Table(),

  // A hash of each admin's password, by their account's id. server/members doesn't show its own,
  // and a start has to tell whether ADMIN_PASSWORD is a new one.
  pub admin_passwords: store.Table<Text, Text> = store.Table(),

  // The ids come from `tx.new_id()`, so commands are in the order that they were queued.
  pub readonly commands: store.Table<Text, Command, store.OnDisk, CommandIndexes> = store.Table(),

  // The commands that are still queued, by their ids.
  queue: store.Table<Text, Waiting, store.InMemory, QueueIndexes> = store.Table(),
  is_queue_filled: Bool = false,

  // The sequence of the last command that took a counter, if it had one. No other sequence that has
  // begun still has queued commands.
  pub readonly begun: Text? = none,

  // Every send and resend in the order that they went out, which is by batch and then by serial.
  pub readonly sends: store.Table<(Int, Serial), Send, store.OnDisk, SendIndexes> = store.Table(),

  pub window: Window = Window(),

  // A batch is the frames of one fetch. Each that isn't empty gets a higher number, from 1.
  pub readonly last_batch: Size = 0,

  // The highest batch that a fetch has named and the desk doesn't know of, as after a restore from
  // a backup. The link is halted while there is one.
  pub readonly forgotten_batch: Size? = none,

  // How many times the link has been reset. The rules and the log tell a reset by this.
  pub readonly resets: Size = 0,
}

pub State is store.Tables

pub const database = saved_state.Database<State>.new()

pub fn State.new() -> State { State {} }

pub fn State.is_approved(self, email: Str) -> Bool {
  claim result == (@approved.row(email.lower_ascii()) is not none)

  @approved.has(email.lower_ascii())
}

pub fn State.is_halted(self) -> Bool { @forgotten_batch is not none }

pub fn State.command_of(self, id: Str) -> Command {
  claim @commands.row(id) == result

  @commands.get(id) else panic("a command is never removed")
}

pub spec fn State.status_of(self, id: Text) -> Status? { @commands.row(id)?.status }

spec fn State.waiting_for(self, id: Text) -> Waiting? {
  if @commands.row(id) is some(command) and command.status is :queued {
    Waiting { operator: command.operator, sequence: command.sequence, is_urgent: command.is_urgent }
  } else {
    none
  }
}

// Whether the command is queued, and is part of that sequence.
spec fn State.waits_in(self, sequence_id: Text?, id: Text) -> Bool {
  sequence_id is not none and @waiting_for(id)?.sequence?.id == sequence_id
}

// The queue has just the commands whose state is `queued`.
pub spec fn State.has_true_queue(self) -> Bool {
  every id: Text { @queue.row(id) == @waiting_for(id) }
}

// The queue is true, the window's unacknowledged frames are just the commands whose state is
// `sent`, with the same counters and times of expiry, and there are none before the first batch.
// `State.rules` proves that this stays true.
pub spec fn State.is_in_step(self) -> Bool {
  @has_true_queue()
    and (@last_batch > 0 or @window.pending.is_empty())
    and every frame in @window.pending { @status_of(frame.command_id) == :sent(frame.counter()) }
    and every frame in @window.pending {
      frame.expires_at == @commands.row(frame.command_id)?.sequence?.expires_at
    }
    and every id: Text {
      if @status_of(id) is some(:sent(_)) {
        any frame in @window.pending { frame.command_id == id }
      }
    }
}

pub proof fn new_state_is_in_step() { claim State {}.is_in_step() }

// Operators never see more than the window's size of commands as sent and unacknowledged.
pub proof fn sent_commands_fit_window(state: State, ids: [Text]) {
  require state.is_in_step(), ids.all_distinct(id => id)
  require every id in ids { state.status_of(id) is some(:sent(_)) }
  claim ids.size <= state.window.size

  pigeonhole(ids, id => id, state.window.pending.map(frame => frame.command_id))
}
