// Compares the desk's state with a slow, plain model of the spec, over generated passes.
import ./command { Command }
import ./state { State }
import ./window { Window }

// The model has a row for every frame since the last reset, and shares no code with the desk.
data Row { command_id: Text, sent_at: Int, is_acknowledged: Bool = false }

data Model {
  first_counter: Int,
  size: Int,
  waiting: List<Text> = [],
  rows: List<Row> = [],
  now: Int = 0,
  is_halted: Bool = false,
  abandoned: List<(Text, Int)> = [],
}

fn Model.counter(self, row: Int) -> Int { (@first_counter + row).floor_mod(65_536) }

fn Model.window_start(self) -> Int {
  @rows.find_where(row => not row.is_acknowledged) else @rows.size
}

// Returns each frame's counter, its command and whether it's a resend.
fn Model.fetch(edit self, was_reply_lost: Bool) -> List<(Int, Text, Bool)> {
  var frames = List<(Int, Text, Bool)>()
  if was_reply_lost or @rows.any(row => not row.is_acknowledged and @now >= row.sent_at + 30) {
    for i in 0..@rows.size {
      if @rows[i].is_acknowledged { continue }
      @rows[i].sent_at = @now
      frames.push((@counter(i), @rows[i].command_id, true))
    }
  }

  while not @waiting.is_empty() and @rows.size < @window_start() + @size {
    command_id = @waiting.remove(0)
    frames.push((@counter(@rows.size), command_id, false))
    @rows.push(Row { command_id, sent_at: @now })
  }

  frames
}

fn Model.acknowledge(edit self, counter: Int) -> Bool {
  distance = (counter - @counter(@window_start())).floor_mod(65_536)
  row = @window_start() + distance
  if distance >= @size or row >= @rows.size or @rows[row].is_acknowledged { return false }
  @rows[row].is_acknowledged = true
  true
}

// Returns the commands that it abandons.
fn Model.reset(edit self, next_counter: Int) -> List<Text> {
  var ids = List<Text>()
  for i in 0..@rows.size {
    if @rows[i].is_acknowledged { continue }
    ids.push(@rows[i].command_id)
    @abandoned.push((@rows[i].command_id, @counter(i)))
  }

  @rows = []
  @first_counter = next_counter
  @is_halted = false
  ids
}

type Few = Int where 1 <= it <= 5
type Near = Int where -2 <= it <= 5  // a distance from the start of the window

type Step =
  | add(Few)
  | cancel_oldest
  | fetch
  | lose_reply
  | run_ahead(Few)  // A fetch names a later batch, as if the desk had been restored.
  | acknowledge(Near)
  | pause(Few)
  | resize(Few)
  | reset(Near)

test "the desk agrees with the model, across the wrap" (
  before_wrap: Few,
  size: Few,
  steps: List<Step>,
) {
  var model = Model { first_counter: 65_536 - before_wrap, size }, desk = State()
  desk.window = Window(u16(model.first_counter), size)
  var batch_seen = 0, was_reply_lost = false, on_record = 0, highest_refused = 0

  for step in steps {
    now = Moment.from_seconds(model.now)
    match step {
      :add(count) => for _ in 0..count {
        id = desk.commands.size().zero_pad(6)
        desk.enqueue(id, Command { name: "PING", arguments: [], operator: id, queued_at: now })

        model.waiting.push(id)
      }
      :cancel_oldest => if not model.waiting.is_empty() {
        expect desk.cancel(model.waiting.remove(0))
      }
      :fetch | :lose_reply => {
        desk.halt_if_behind(batch_seen)
        expect desk.is_halted() == model.is_halted
        if model.is_halted { continue }

        sends = desk.send_frames(batch_seen, now)
        expect sends.map(send => (Int(send.counter), send.command_id, send.is_resend))
          == model.fetch(was_reply_lost)
        expect sends.all(send => send.operator == send.command_id)
        expect desk.sends.all().values()[on_record..] == sends
        on_record += sends.size

        if step is :fetch { batch_seen = desk.last_batch }
        was_reply_lost = step is :lose_reply and (was_reply_lost or not sends.is_empty())
      }
      :run_ahead(batches) => {
        batch_seen = desk.last_batch + batches
        desk.halt_if_behind(batch_seen)
        highest_refused = max(highest_refused, batch_seen)
        model.is_halted = true
      }
      :reset(distance) => {
        counter = model.counter(model.window_start() + distance)
        batch = max(desk.last_batch, highest_refused)
        expect desk.reset(u16(counter)).abandoned == model.reset(counter)
          and desk.last_batch == batch
      }
      :acknowledge(distance) => {
        counter = model.counter(model.window_start() + distance)
        expect desk.acknowledge(u16(counter), now) == model.acknowledge(counter)
      }
      :pause(tens) => model.now += 10 * tens
      :resize(wanted) => {
        fits = model.rows.size - model.window_start() <= wanted
        expect desk.window.configure(wanted, 30s) == fits
        if fits { model.size = wanted }
      }
    }

    expect desk.commands.all().values().count(it => it.status is :sent(_)) <= model.size
    for (id, counter) in model.abandoned {
      expect desk.command_of(id).status == :abandoned(u16(counter))
    }

    for row in model.rows {
      expect (desk.command_of(row.command_id).status is :acknowledged(_, _)) == row.is_acknowledged
    }
  }
}
