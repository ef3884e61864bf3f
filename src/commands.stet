// The routes by which operators queue commands and follow them.
import json { Json }
import server/http { Created, Reply, Request, Response, SignedIn }
import server/verbs { Verbs }
import ./command { Arguments, Command, Name }
import ./state { database }

pub fn add_routes(edit router: http.Router<Text>) { router.write("POST /commands", queue) }

data CommandView is Json {
  id: Text,
  name: Text,
  arguments: Arguments,
  operator: Text,
  queued_at: Moment,
  state: Text,
}

fn view(id: Str, command: Command) -> CommandView {
  Command { name, arguments, operator, queued_at, status } = command
  CommandView { id, name, arguments, operator, queued_at, state: status.name }
}

data NewCommand is Json { name: Name, arguments: Arguments = [] }

fn queue(caller: SignedIn<Text>, request: Request, new: NewCommand) -> Response {
  database.write(request, caller, (state, tx) => {
    member = tx.members.get(tx.user_id) else panic("the store has checked the caller's session")
    command = Command {
      name: new.name,
      arguments: new.arguments,
      operator: member.name,
      queued_at: tx.now,
    }

    id = tx.new_id()
    state.commands.insert(id, command)
    Created(view(id, command)).respond()
  })
}
