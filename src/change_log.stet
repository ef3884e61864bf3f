// The lines of the log that it takes to put things right after a restore (see README.md).
//
// They're worked out from what a change did to the tables, so no route or job can leave one out.
import server/saved_state { Tx }
import ./command { Arguments, Command }
import ./state { State }

// How much of a command's arguments is logged, in bytes. The log cuts any one text at 1,000 too.
const max_argument_bytes = 1_000

// Logs who was withdrawn, and what was queued or canceled, once this change has been saved.
pub fn log_changes(before: State, after: State, edit tx: Tx) {
  _ = after.approved.all_changes(before.approved, (email, _, now) => {
    if now is none {
      tx.log_after_commit("operator withdrawn operator={email} admin={author(tx)}")
    }

    true
  })

  var lines = List<(Text, LogLine)>()
  _ = after.commands.all_changes(before.commands, (id, was, now) => {
    if was is none and now is some(command) { lines.push((id, queued_line(id, command))) }
    if was?.status != :canceled and now?.status == :canceled {
      lines.push((id, "command canceled command={id} by={author(tx)}"))
    }

    true
  })

  // They come in the order of the edits, which for a cancel isn't that of its sequence.
  lines.sort_by(it => it.0[..])
  for (_, line) in take lines { tx.log_after_commit(line) }
}

// An admin's removal is the only change that cancels commands and has no caller.
fn author(tx: Tx) -> Text { tx.members.get(tx.user_id)?.name else "admin_removal" }

fn queued_line(id: Str, command: Command) -> LogLine {
  Command { name, arguments, operator, sequence, is_urgent, .. } = command
  shown = cut_short(arguments)
  var line: LogLine =
    "command queued command={id} operator={operator} name={name} arguments={shown}"
  if shown != arguments { line.add(" arguments_cut=true") }
  line.add(" is_urgent={is_urgent}")
  if sequence?.id is some(sequence_id) { line.add(" sequence={sequence_id}") }
  if sequence?.not_before is some(time) { line.add(" not_before={time}") }
  if sequence?.expires_at is some(time) { line.add(" expires_at={time}") }
  line
}

fn cut_short(arguments: Arguments) -> List<Text> {
  var kept = List<Text>(), room = max_argument_bytes
  for argument in arguments {
    kept.push(argument.first_bytes(room))
    if argument.size > room { break }
    room -= argument.size
  }

  kept
}
