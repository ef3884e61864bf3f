// The lines of the log that say what a change did to the link, the approvals and the queue. They're
// worked out from the tables, so no route or job can leave one out. `log_expired` is the exception.
//
// A restore also uses lines that are written elsewhere: antenna.stet logs the sends, admins.stet an
// admin's removal or new password, and the library each `DELETE /keys/:id`. README.md has them all.
import server/saved_state { Tx }
import ./command { Arguments, Command }
import ./state { State, caller_email }
import ./window { counter_of }

// How much of a command's arguments is logged, in bytes. The log cuts any one text at 1,000 too.
const max_argument_bytes = 1_000

// The lines are written once this change has been saved.
pub fn log_changes(before: State, after: State, edit tx: Tx) {
  log_link(before, after, edit tx)

  // `all_changes` is the store's way to visit just the rows that a change edited. It's meant for
  // rules, so it's only sure to visit each of them once if its function always returns true.
  _ = after.approved.all_changes(before.approved, (email, _, now) => {
    if now is none {
      tx.log_after_commit("operator withdrawn operator={email} admin={author(tx)}")
    }

    true
  })

  var lines = List<(Text, LogLine)>()
  _ = after.commands.all_changes(before.commands, (id, was, now) => {
    if was is none and now is some(command) { lines.push((id, queued_line(id, command))) }
    if was?.status != :canceled and now?.status == :canceled {
      lines.push((id, "command canceled command={id} by={author(tx)}"))
    }

    true
  })

  // They come in the order of the edits, which for a cancel isn't that of its sequence.
  lines.sort_by(it => it.0[..])
  for (_, line) in take lines { tx.log_after_commit(line) }
}

fn log_link(before: State, after: State, edit tx: Tx) {
  if not before.is_halted() and after.forgotten_batch is some(batch) {
    tx.log_after_commit("link halted last_batch={batch} desk_batch={after.last_batch}")
  }

  if after.resets == before.resets { return }
  (from, to) = (counter_of(before.window.next_serial), counter_of(after.window.next_serial))
  tx.log_after_commit("link reset admin={author(tx)} old_next_counter={from} next_counter={to}")
  for frame in before.window.pending {
    tx.log_after_commit("command abandoned command={frame.command_id}")
  }
}

// expiry.stet calls this as it goes, since expiring comes first in a change. From `log_changes`,
// the line would come too late: after the library's for the removal of its operator's account.
pub fn log_expired(id: Str, operator: Str, edit tx: Tx) {
  tx.log_after_commit("command expired command={id} operator={operator}")
}

// An admin's removal is the only change that cancels commands and has no caller.
fn author(tx: Tx) -> Text { caller_email(tx) else "admin_removal" }

fn queued_line(id: Str, command: Command) -> LogLine {
  Command { name, arguments, operator, sequence, is_urgent, .. } = command
  shown = cut_short(arguments)
  var line: LogLine =
    "command queued command={id} operator={operator} name={name} arguments={shown}"
  if shown != arguments { line.add(" arguments_cut=true") }
  line.add(" is_urgent={is_urgent}")
  if sequence?.id is some(sequence_id) { line.add(" sequence={sequence_id}") }
  if sequence?.not_before is some(time) { line.add(" not_before={time}") }
  if sequence?.expires_at is some(time) { line.add(" expires_at={time}") }
  line
}

fn cut_short(arguments: Arguments) -> List<Text> {
  var kept = List<Text>(), room = max_argument_bytes
  for argument in arguments {
    kept.push(argument.first_bytes(room))
    if argument.size > room { break }
    room -= argument.size
  }

  kept
}
