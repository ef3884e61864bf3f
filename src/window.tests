fn at(seconds: Int) -> Moment { Moment.epoch() + 1s * seconds }

// Offers up to `waiting` new commands, and returns the counters that go out.
fn Window.counters(edit self, waiting: Size, seconds: Int, missed: Bool = false) -> List<u16> {
  @offer(List.filled_by(waiting, i => Unsent { command_id: "{i}" }), at(seconds), missed)
    .map(frame => frame.counter())
}

test "the window fills, and slides only when its oldest frame is acknowledged" {
  var window = Window(size: 3)
  expect window.counters(9, 0) == [0, 1, 2]
  expect window.acknowledge(1) is not none
  expect window.counters(9, 1) == []
  expect window.acknowledge(0) is not none
  expect window.counters(9, 2) == [3, 4]
}

test "when the oldest frame is overdue, all unacknowledged ones are resent before any new one" {
  var window = Window()
  expect window.counters(2, 0) == [0, 1] and window.counters(1, 20) == [2]
  _ = window.acknowledge(1)
  expect window.counters(0, 29) == []
  expect window.counters(1, 30) == [0, 2, 3]
  expect window.counters(0, 59) == [] and window.counters(0, 60) == [0, 2, 3]
}

test "new frames don't overtake an offer that the antenna missed" {
  var window = Window()
  expect window.counters(2, 0) == [0, 1]
  expect window.counters(1, 1, missed: true) == [0, 1, 2]
}

test "a clock that's set back doesn't stall the resends" {
  var window = Window()
  expect window.counters(1, 3_600) == [0]
  expect window.counters(0, 0) == [0] and window.counters(0, 1) == []
}

test "counters wrap, and only those inside the window are acknowledged" {
  var window = Window(65_534, size: 4)
  expect window.counters(9, 0) == [65_534, 65_535, 0, 1]
  expect window.acknowledge(65_533) is none and window.acknowledge(2) is none
  expect window.acknowledge(0)?.serial == 65_536 and window.acknowledge(0) is none
  expect window.counters(9, 30) == [65_534, 65_535, 1]
}

test "frames go twice round the counters, and the last one's late acknowledgement never applies" {
  var window = Window(size: 1)
  for serial in 0..140_000 {
    counter = u16(serial % 65_536)
    expect window.counters(1, 0) == [counter]
    expect window.acknowledge(counter -% 1) is none
    expect window.acknowledge(counter)?.serial == serial
  }
}
