// The stored data, and the rules that every change to it has to pass.
import server/saved_state { Tx }
import server/store
import ./command { Command }

// Commands are keyed by ids from `tx.new_id()`, so they're in the order that they were queued.
pub type State { pub commands: store.Table<Text, Command> = store.Table() }
pub State is store.Tables

pub const database = saved_state.Database<State>.new()

pub State is saved_state.Stored {
  keeps_members = true

  fn rules(before: State, after: State, edit tx: Tx) {
    // A new table won't compile until it's listed here.
    State { commands } = after

    is_intact = commands.all_changes(before.commands, (_, was, now) => {
      earlier = was else return true
      now is some(later) and later == Command { ..earlier, status: later.status }
    })

    tx.guard_rule("a command is never removed or altered", is_intact)

    author = tx.members.get(tx.user_id)
    is_own = commands.all_new_values(
      before.commands,
      command => command.operator,
      operator => author is some(member) and member.name == operator,
    )

    tx.guard_rule("a command names the operator who queued it", is_own)
  }
}
