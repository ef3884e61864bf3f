// The two clocks that a fetch goes by.
//
// The desk's clock is a change's `tx.now`. It's the machine's, except that it stands still through
// a step back of up to a minute, and so can be ahead. A change does everything by the desk's clock,
// but a sequence doesn't begin until the machine's has reached its `not_before` too.
pub data Clocks { desk: Moment, machine: Moment }
