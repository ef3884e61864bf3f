// The stored data, and the rules that every change to it has to pass.
import server/saved_state { Tx }
import server/store
import ./command { Command }

pub const admin_role = 1

pub type State {
  // When each address was approved. The addresses are in lower case.
  pub approved: store.Table<Text, Moment> = store.Table(),

  // The ids come from `tx.new_id()`, so commands are in the order that they were queued.
  pub commands: store.Table<Text, Command> = store.Table(),
}

pub State is store.Tables

pub const database = saved_state.Database<State>.new()

pub fn State.is_approved(self, email: Str) -> Bool { @approved.has(email.lower_ascii()) }

pub State is saved_state.Stored {
  keeps_members = true
  keeps_jobs = true

  fn rules(before: State, after: State, edit tx: Tx) {
    // A new table won't compile until it's listed here.
    State { approved, commands } = after

    is_admin = tx.role >= admin_role
    by_admin = approved.all_changes(before.approved, (_, _, _) => is_admin)
    tx.guard_rule("only an admin changes who is approved", by_admin)

    is_intact = commands.all_changes(before.commands, (_, was, now) => {
      earlier = was else return true
      now is some(later) and later == Command { ..earlier, status: later.status }
    })

    tx.guard_rule("a command is never removed or altered", is_intact)

    author = tx.members.get(tx.user_id)
    is_own = commands.all_new_values(
      before.commands,
      command => command.operator,
      operator => author is some(member)
        and member.name == operator
        and (is_admin or before.is_approved(operator)),
    )

    tx.guard_rule("a command names the approved operator who queued it", is_own)
  }
}
