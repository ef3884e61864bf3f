// A command for the spacecraft. The desk doesn't interpret its name or its arguments.

pub type Name = Text where 1 <= it.size <= 100
pub type Argument = Text where it.size <= 1_024
pub type Arguments = List<Argument> where it.size <= 32

pub type Status = queued

// `operator` is the address of whoever queued it.
pub data Command {
  name: Name,
  arguments: Arguments,
  operator: Text,
  queued_at: Moment,
  status: Status = :queued,
}
