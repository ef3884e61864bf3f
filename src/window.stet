// The sliding window, which decides what is sent and what an acknowledgement applies to.
//
// Frames are numbered by a serial that never wraps, and a frame's counter is its serial modulo
// 65536. The window begins at the oldest unacknowledged frame. A serial is never used twice, so a
// reset that lowers the counter skips ahead to the next serial that has it.
import server/store

pub type Serial = Int where it >= 0

// This is far below 65536, so a late acknowledgement isn't mistaken for one of a newer frame.
pub type WindowSize = Int where 1 <= it <= 256

// A command that has no frame yet.
pub data Unsent { command_id: Text, expires_at: Moment? = none }

pub data Frame { serial: Serial, command_id: Text, sent_at: Moment, expires_at: Moment? = none }

pub fn counter_of(serial: Serial) -> u16 { u16(serial % 65_536) }

pub fn Frame.counter(self) -> u16 {
  claim result == @serial % 65_536

  counter_of(@serial)
}

pub type Window {
  pub readonly size: WindowSize,
  pub readonly resend_after: Duration,
  pub readonly next_serial: Serial,
  pub readonly pending: List<Frame> = [],  // sent and not yet acknowledged, oldest first
}
  // No more than the window's size of frames are ever unacknowledged.
  claim @pending.size <= @size

  // allow(slow-guard): there are at most 256 frames.
  claim every i in 0..@pending.size {
    every j in 0..i { @pending[j].serial < @pending[i].serial }
  }

  // They're all inside the window.
  claim every i in 0..@pending.size {
    @next_serial - @size <= @pending[i].serial <= @next_serial - (@pending.size - i)
  }

  // A frame that has been acknowledged or abandoned never becomes pending again.
  claim every method {
    @next_serial >= old @next_serial and every frame in @pending {
      frame.serial >= old @next_serial or (old self).is_pending(frame)
    }
  }

spec fn Window.is_pending(self, frame: Frame) -> Bool {
  any other in @pending {
    other.serial == frame.serial and other.command_id == frame.command_id
  }
}

pub spec fn Window.awaits(self, counter: u16) -> Bool {
  any frame in @pending { frame.serial % 65_536 == counter }
}

pub Window is store.Row

pub fn Window.new(
  first_counter: u16 = 0,
  size: WindowSize = 8,
  resend_after: Duration = 30s,
) -> Window {
  Window { size, resend_after, next_serial: first_counter }
}

// How many serials the window covers. That includes frames which were acknowledged out of turn,
// since the window can't slide past an older one.
fn Window.span(self) -> Int {
  oldest = @pending.first() else return 0
  @next_serial - oldest.serial
}

// How many new frames fit.
pub fn Window.room(self) -> Int { @size - @span() }

// Returns false, and changes nothing, if a pending frame would be left outside the window.
pub fn Window.configure(edit self, size: WindowSize, resend_after: Duration) -> Bool {
  claim result == every frame in @pending { frame.serial >= @next_serial - size }
  claim self == if result { Window { ..old self, size, resend_after } } else { old self }

  if size < @span() { return false }
  @size = size
  @resend_after = resend_after
  true
}

// If the clock has been set back to before a send, there's no telling how long the frame has
// waited, and resending it early does less harm than stalling for the rest of the pass.
fn Frame.is_overdue(self, now: Moment, resend_after: Duration) -> Bool {
  now - @sent_at >= resend_after or now < @sent_at
}

// Whether a pending frame is overdue.
pub spec fn Window.is_late(self, now: Moment) -> Bool {
  any frame in @pending { not (0s <= now - frame.sent_at < @resend_after) }
}

// Whether a pending frame is too late to resend.
pub spec fn Window.is_stale(self, now: Moment) -> Bool {
  any frame in @pending { frame.expires_at is some(end) and end <= now }
}

// Returns the counters of the pending frames that are too late to resend, oldest first.
pub fn Window.stale_counters(self, now: Moment) -> List<u16> {
  claim result.is_empty() == not @is_stale(now)

  stale = @pending.filter(frame => frame.expires_at is some(end) and now >= end)
  stale.map(frame => frame.counter())
}

// Returns the frames to transmit now, in order: any resends, and then a new frame for as many of
// the `waiting` commands as fit.
//
// If one frame is overdue, every pending frame is resent, or a later one could overtake its
// elders' resends. The same goes if the antenna missed the last offer, whose frames were never
// transmitted and would be overtaken by the new ones.
pub fn Window.offer(
  edit self,
  waiting: [Unsent],
  now: Moment,
  missed_last_offer: Bool,
) -> List<Frame> {
  spec was = old self
  spec kept = was.pending.size
  spec oldest = if kept == 0 { was.next_serial } else { was.pending[0].serial }
  spec is_late = was.is_late(now)

  // The pending frames stay, and the waiting commands fill the window in order, with no gap.
  claim @size == was.size and @resend_after == was.resend_after
  claim @next_serial == min(was.next_serial + waiting.size, oldest + @size)
  claim @pending.size == kept + @next_serial - was.next_serial
  claim every i in 0..kept {
    @pending[i]
      == if missed_last_offer or is_late {
        Frame { ..was.pending[i], sent_at: now }
      } else {
        was.pending[i]
      }
  }

  claim every i in kept..@pending.size {
    @pending[i].serial == was.next_serial + i - kept
      and @pending[i].command_id == waiting[i - kept].command_id
      and @pending[i].expires_at == waiting[i - kept].expires_at
      and @pending[i].sent_at == now
  }

  // What goes out is either all of them or just the new ones.
  claim result == if missed_last_offer or is_late { @pending } else { @pending[kept..] }

  // Nothing is reordered, and nothing that was acknowledged goes out.
  claim every i in 1..result.size { result[i - 1].serial < result[i].serial }
  claim every frame in result { frame.serial >= was.next_serial or was.is_pending(frame) }

  goes_back = missed_last_offer or @pending.any(frame => frame.is_overdue(now, @resend_after))
  resent = if goes_back { @pending.map(frame => Frame { ..frame, sent_at: now }) } else { [] }
  added = List.filled_by(min(waiting.size, @room()), i => {
    Unsent { command_id, expires_at } = waiting[i]
    Frame { serial: @next_serial + i, command_id, sent_at: now, expires_at }
  })

  if goes_back { @pending = resent }
  @pending += added
  @next_serial += added.size
  resent + added
}

// Returns the frame that `counter` acknowledges, or none if it's outside the window or a repeat.
pub fn Window.acknowledge(edit self, counter: u16) -> Frame? {
  spec was = old self
  claim (result is not none) == any frame in was.pending { frame.serial % 65_536 == counter }
  claim if result is none { self == was }
  claim self == Window { ..was, pending: @pending }

  // The counter is inside the window under wraparound, and only its frame stops being pending.
  claim if result is some(acknowledged) {
    (Int(counter) - was.pending[0].serial).floor_mod(65_536) < @size
      and acknowledged.serial % 65_536 == counter
      and was.pending.has(acknowledged)
  }

  claim every frame in @pending { frame.serial % 65_536 != counter }
  claim every frame in was.pending { frame.serial % 65_536 == counter or @pending.has(frame) }

  at = try @pending.find_where(frame => frame.counter() == counter)
  @pending.remove(at)
}

// Gives up on the pending frames, and returns them. The next frame will have `next_counter`.
pub fn Window.reset(edit self, next_counter: u16) -> List<Frame> {
  claim result == old @pending and @pending.is_empty()
  claim @next_serial % 65_536 == next_counter
  claim @size == old @size and @resend_after == old @resend_after

  @next_serial += (Int(next_counter) - counter_of(@next_serial)).floor_mod(65_536)
  replace(edit @pending, [])
}
