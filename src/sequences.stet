// The routes for sequences, whose commands are queued together and go out together.
import error
import json { Json }
import time { Timestamp }
import server/http { Created, Reply, Request, Response, SignedIn }
import server/verbs { Verbs }
import ./command { Arguments, Name, Sequence }
import ./commands { CommandView, NewCommand }
import ./state { database }

pub fn add_routes(edit router: http.Router<Text>) {
  router.write("POST /sequences", create)
  router.read("GET /sequences/:id", show)
}

// Unlike a single command, this has no `is_urgent`, so a request that gives one is refused.
data SequenceCommand is Json { name: Name, arguments: Arguments = [] }
type NewCommands = List<SequenceCommand> where 1 <= it.size <= 100

// Unlike a Moment, a Timestamp refuses a time that RFC 3339 can't write in UTC.
data NewSequence is Json { commands: NewCommands, not_before: Timestamp?, expires_at: Timestamp? }
data SequenceView is Json { id: Text, commands: List<CommandView> }

// The commands are queued in one change, so no other's id comes between theirs.
fn create(caller: SignedIn<Text>, request: Request, new: NewSequence) -> Response {
  database.write(request, caller, (state, tx) => {
    sequence = Sequence {
      id: tx.new_id(),
      not_before: new.not_before.map(it => it.moment()),
      expires_at: new.expires_at.map(it => it.moment()),
    }

    // This is inside the write, so that a late retry still gets the first reply.
    if sequence.has_ended(max(tx.now, sequence.not_before else tx.now)) {
      fail error.bad_request("expires_at has to be later than now and than not_before.")
    }

    spec was = state
    views = new.commands.map(wanted => {
      invariant if was.is_in_step() { state.is_in_step() and state.has_only_queued_or_expired(was) }

      command = NewCommand { name: wanted.name, arguments: wanted.arguments }
      commands.add(edit state, edit tx, command, sequence)
    })

    Created(SequenceView { id: sequence.id, commands: views }).respond()
  })
}

fn show(_: SignedIn<Text>, request: Request, id: Str) -> SequenceView {
  database.read(request, state => {
    rows = state.commands.all_with_key(it => it.sequence, id)
    views = rows.map(row => commands.view(row.key(), row.value()))
    if views.is_empty() { fail error.not_found() }
    SequenceView { id, commands: views }
  })
}
