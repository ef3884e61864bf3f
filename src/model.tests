// Compares the desk's state with a slow, plain model of the spec, over generated passes.
import ./clocks { Clocks }
import ./command { Command, Sequence }
import ./state { GivenUp, State }
import ./window { Window }

// The model has a row for every frame since the last reset, and shares no code with the desk.
data Row { command_id: Text, sent_at: Int, expires_at: Int?, is_acknowledged: Bool = false }

// A sequence's queued commands. One that's queued by itself is a plan with no times.
data Plan {
  ids: List<Text>,
  not_before: Int? = none,
  expires_at: Int? = none,
  has_begun: Bool = false,
  is_urgent: Bool = false,
}

data Model {
  first_counter: Int,
  size: Int,
  plans: List<Plan> = [],
  rows: List<Row> = [],
  now: Int = 0,
  lag: Int = 0,  // how far the machine's clock is behind `now`, which waits for it
  is_halted: Bool = false,
  abandoned: List<(Text, Int)> = [],
  canceled: List<Text> = [],
  expired: List<Text> = [],
}

fn Model.counter(self, row: Int) -> Int { (@first_counter + row).floor_mod(65_536) }

fn Model.window_start(self) -> Int {
  @rows.find_where(row => not row.is_acknowledged) else @rows.size
}

fn Model.waiting(self) -> List<Text> { @plans.flat_map(plan => plan.ids) }

fn Model.clock(self) -> Int { @now - @lag }

fn Model.set_clock(edit self, now: Int) {
  @now = now
  for edit plan in @plans {
    if plan.expires_at is some(end) and end <= now { @expired += replace(edit plan.ids, []) }
  }
}

fn Model.cancel(edit self, id: Text) {
  for edit plan in @plans {
    if plan.ids.has(id) { @canceled += replace(edit plan.ids, []) }
  }
}

fn Model.stale(self) -> List<Int> {
  var counters = List<Int>()
  for i, row in @rows {
    if not row.is_acknowledged and row.expires_at is some(end) and end <= @now {
      counters.push(@counter(i))
    }
  }

  counters
}

fn Model.next_plan(self) -> Int? {
  @plans.find_where(plan => plan.has_begun and not plan.ids.is_empty())
    else @plans.find_where(plan => plan.is_urgent and not plan.ids.is_empty())
    else @plans.find_where(
      plan => not plan.ids.is_empty() and (plan.not_before else @clock()) <= @clock()
    )
}

// Returns each frame's counter, its command and whether it's a resend.
fn Model.fetch(edit self, was_reply_lost: Bool) -> List<(Int, Text, Bool)> {
  var frames = List<(Int, Text, Bool)>()
  if was_reply_lost
      or @rows.any(
        row => not row.is_acknowledged and not (row.sent_at <= @now < row.sent_at + 30)
      ) {
    for i in 0..@rows.size {
      if @rows[i].is_acknowledged { continue }
      @rows[i].sent_at = @now
      frames.push((@counter(i), @rows[i].command_id, true))
    }
  }

  while @rows.size < @window_start() + @size {
    at = @next_plan() else break
    @plans[at].has_begun = true
    command_id = @plans[at].ids.remove(0)
    frames.push((@counter(@rows.size), command_id, false))
    @rows.push(Row { command_id, sent_at: @now, expires_at: @plans[at].expires_at })
  }

  frames
}

fn Model.acknowledge(edit self, counter: Int) -> Bool {
  distance = (counter - @counter(@window_start())).floor_mod(65_536)
  row = @window_start() + distance
  if distance >= @size or row >= @rows.size or @rows[row].is_acknowledged { return false }
  @rows[row].is_acknowledged = true
  true
}

// Returns the commands that it abandons, and those that it cancels.
fn Model.reset(edit self, next_counter: Int) -> (List<Text>, List<Text>) {
  var ids = List<Text>()
  for i in 0..@rows.size {
    if @rows[i].is_acknowledged { continue }
    ids.push(@rows[i].command_id)
    @abandoned.push((@rows[i].command_id, @counter(i)))
  }

  unsent = @plans.filter(plan => plan.has_begun).flat_map(plan => plan.ids)
  for id in unsent { @cancel(id) }

  @rows = []
  @first_counter = next_counter
  @is_halted = false
  (ids, unsent)
}

type Few = Int where 1 <= it <= 5
type Near = Int where -2 <= it <= 5  // a distance from the start of the window

type Step =
  | add(Few)
  | add_urgent(Few)
  | add_sequence(Few, delay: Few?, length: Few?)  // These times are in tens of seconds.
  | cancel_oldest
  | cancel_later(Few)
  | run_expiry_job
  | fetch
  | lose_reply
  | run_ahead(Few)  // A fetch names a later batch, as if the desk had been restored.
  | acknowledge(Near)
  | pause(Few)
  | set_clock_back(Few)
  | slip_clock(Few)  // The desk waits out this step back.
  | resize(Few)
  | reset(Near)

// Each command has an operator of its own, whose name is its id.
fn add_command(edit desk: State, sequence: Sequence?, is_urgent: Bool = false) -> Text {
  id = desk.commands.size().zero_pad(6)
  ping = Command { name: "PING", arguments: [], operator: id, queued_at: Moment.epoch() }
  desk.enqueue(id, Command { ..ping, sequence, is_urgent })
  id
}

fn run_expiry_job(edit desk: State, now: Moment) {
  for command in desk.commands.all().values() { _ = desk.expire(command.sequence?.id, now) }
}

test "the desk agrees with the model, across the wrap" (
  before_wrap: Few,
  size: Few,
  steps: List<Step>,
) {
  var model = Model { first_counter: 65_536 - before_wrap, size }, desk = State()
  desk.window = Window(u16(model.first_counter), size)
  var batch_seen = 0, was_reply_lost = false, on_record = 0, highest_refused = 0

  for step in steps {
    now = Moment.from_seconds(model.now)
    match step {
      :add(count) => for _ in 0..count {
        model.plans.push(Plan { ids: [add_command(edit desk, none)] })
      }
      :add_urgent(count) => for _ in 0..count {
        id = add_command(edit desk, none, is_urgent: true)
        model.plans.push(Plan { ids: [id], is_urgent: true })
      }
      :add_sequence(count, delay, length) => {
        not_before = delay.map(tens => model.now + 10 * tens)
        expires_at = length.map(tens => (not_before else model.now) + 10 * tens)
        sequence = Sequence {
          id: "{model.plans.size}",
          not_before: not_before.map(it => Moment.from_seconds(it)),
          expires_at: expires_at.map(it => Moment.from_seconds(it)),
        }

        ids = List.filled_by(count, _ => add_command(edit desk, sequence))
        model.plans.push(Plan { ids, not_before, expires_at })
      }
      :cancel_oldest | :cancel_later(_) => {
        id = model.waiting().get(if step is :cancel_later(place) { place } else { 0 }) else continue
        expect desk.cancel(id)
        model.cancel(id)
      }
      :run_expiry_job => run_expiry_job(edit desk, now)
      :fetch | :lose_reply => {
        _ = desk.expire(desk.begun, now)
        desk.halt_if_behind(batch_seen)
        expect desk.is_halted() == model.is_halted
        if model.is_halted or not model.stale().is_empty() { continue }

        clocks = Clocks { desk: now, machine: Moment.from_seconds(model.clock()) }
        sends = desk.send_frames(batch_seen, clocks)
        expect sends.map(send => (Int(send.counter), send.command_id, send.is_resend))
          == model.fetch(was_reply_lost)
        expect sends.all(send => send.operator == send.command_id)
        expect desk.sends.all().values()[on_record..] == sends
        on_record += sends.size

        if step is :fetch { batch_seen = desk.last_batch }
        was_reply_lost = step is :lose_reply and (was_reply_lost or not sends.is_empty())
      }
      :run_ahead(batches) => {
        batch_seen = desk.last_batch + batches
        desk.halt_if_behind(batch_seen)
        highest_refused = max(highest_refused, batch_seen)
        model.is_halted = true
      }
      :reset(distance) => {
        counter = model.counter(model.window_start() + distance)
        batch = max(desk.last_batch, highest_refused)
        _ = desk.expire(desk.begun, now)
        GivenUp { abandoned, canceled } = desk.reset(u16(counter))
        expect (abandoned, canceled) == model.reset(counter) and desk.last_batch == batch
      }
      :acknowledge(distance) => {
        counter = model.counter(model.window_start() + distance)
        expect desk.acknowledge(u16(counter), now) == model.acknowledge(counter)
      }
      :pause(tens) => {
        waited_out = min(model.lag, 10 * tens)
        model.lag -= waited_out
        model.set_clock(model.now + 10 * tens - waited_out)
      }
      :slip_clock(tens) => model.lag += 10 * tens
      :set_clock_back(tens) => {
        run_expiry_job(edit desk, now)
        model.set_clock(model.now - 10 * tens)
      }
      :resize(wanted) => {
        fits = model.rows.size - model.window_start() <= wanted
        expect desk.window.configure(wanted, 30s) == fits
        if fits { model.size = wanted }
      }
    }

    later = Moment.from_seconds(model.now)
    expect desk.window.stale_counters(later).map(counter => Int(counter)) == model.stale()
    for (id, command) in desk.commands.all().to_list() {
      expect command.has_expired(later) == model.expired.has(id)
      expect (command.status is :canceled) == model.canceled.has(id)
    }

    expect desk.commands.all().values().count(it => it.status is :sent(_)) <= model.size
    for (id, counter) in model.abandoned {
      expect desk.command_of(id).status == :abandoned(u16(counter))
    }

    for row in model.rows {
      expect (desk.command_of(row.command_id).status is :acknowledged(_, _)) == row.is_acknowledged
    }
  }
}
