// A command for the spacecraft. The desk doesn't interpret its name or its arguments.

pub type Name = Text where 1 <= it.size <= 100
pub type Argument = Text where it.size <= 1_024
pub type Arguments = List<Argument> where it.size <= 32

// The CPU time for a request that handles hundreds of commands. The largest come to 50 MB of JSON,
// which can take more than a request's usual 250 ms.
pub const bulk_cpu = 5s

// A command gets its counter when it's first sent, so canceling one leaves no gap in the counters.
pub type Status =
  | queued
  | canceled
  | sent(counter: u16)
  | acknowledged(counter: u16, at: Moment)
  | abandoned(counter: u16)
  | expired

// The states as operators know them, which is by these cases' names.
pub type StateName = queued | canceled | sent | acknowledged | abandoned | expired

pub table state_name(status: Status) -> StateName {
  :queued             => :queued
  :canceled           => :canceled
  :sent(_)            => :sent
  :acknowledged(_, _) => :acknowledged
  :abandoned(_)       => :abandoned
  :expired            => :expired
}

pub fn Status.counter(self) -> u16? {
  match self {
    :queued | :canceled | :expired => none
    :sent(counter) | :acknowledged(counter, _) | :abandoned(counter) => counter
  }
}

// What the commands of one sequence share.
pub data Sequence { id: Text, not_before: Moment? = none, expires_at: Moment? = none }

pub fn Sequence.is_early(self, now: Moment) -> Bool { @not_before is some(time) and now < time }
pub fn Sequence.has_ended(self, now: Moment) -> Bool { @expires_at is some(time) and now >= time }

// `operator` is the address of whoever queued it.
pub data Command {
  name: Name,
  arguments: Arguments,
  operator: Text,
  queued_at: Moment,
  status: Status = :queued,
  sequence: Sequence? = none,
  is_urgent: Bool = false,
}

// This is true from `expires_at`, though the state may take a moment to show it.
pub fn Command.has_expired(self, now: Moment) -> Bool {
  @status is :expired or (@status is :queued and @sequence?.has_ended(now) == true)
}

// The record of one time that a command's frame was handed to the antenna.
pub data Send { command_id: Text, operator: Text, counter: u16, is_resend: Bool, sent_at: Moment }
