// The routes by which operators queue commands and follow them.
import error
import json { Json }
import server/http { Created, Reply, Request, Response, SignedIn }
import server/saved_state { Tx }
import server/verbs { Verbs }
import ./command { Arguments, Command, Name, Send, Sequence, StateName, bulk_cpu, state_name }
import ./expiry
import ./state { State, admin_role, caller_email, database }

pub fn add_routes(edit router: http.Router<Text>) {
  router.write("POST /commands", create)
  router.with(http.Options { cpu: bulk_cpu }, group => group.read("GET /commands", list))
  router.read("GET /commands/:id", show)
  router.read("GET /commands/:id/sends", list_sends)
  router.write("POST /commands/:id/cancel", cancel)
}

pub data CommandView {
  id: Text,
  name: Text,
  arguments: Arguments,
  operator: Text,
  queued_at: Moment,
  state: StateName,
  counter: u16?,
  acknowledged_at: Moment?,
  sequence_id: Text?,
  not_before: Moment?,
  expires_at: Moment?,
  is_urgent: Bool,
}

pub CommandView is Json { writes_null = true }

pub fn view(id: Str, command: Command) -> CommandView {
  Command { name, arguments, operator, queued_at, status, sequence, is_urgent } = command
  CommandView {
    id,
    name,
    arguments,
    operator,
    queued_at,
    state: state_name(status),
    counter: status.counter(),
    acknowledged_at: if status is :acknowledged(_, at) { at } else { none },
    sequence_id: sequence?.id,
    not_before: sequence?.not_before,
    expires_at: sequence?.expires_at,
    is_urgent,
  }
}

pub data NewCommand is Json { name: Name, arguments: Arguments = [], is_urgent: Bool = false }

// Queues a command in the caller's name.
pub fn add(edit state: State, edit tx: Tx, new: NewCommand, sequence: Sequence?) -> CommandView {
  spec was = old state
  claim if succeeds and was.is_in_step() {
    state.is_in_step() and state.has_only_queued_or_expired(was)
  }

  command = Command {
    name: new.name,
    arguments: new.arguments,
    operator: caller_email(tx) else panic("the store has checked the caller's session"),
    queued_at: tx.now,
    sequence,
    is_urgent: new.is_urgent,
  }

  expiry.make_room_for(edit state, edit tx, command.operator)
  id = tx.new_id()
  state.enqueue(id, command)
  view(id, command)
}

fn create(caller: SignedIn<Text>, request: Request, new: NewCommand) -> Response {
  database.write(request, caller, (state, tx) => {
    Created(add(edit state, edit tx, new, sequence: none)).respond()
  })
}

fn cancel(caller: SignedIn<Text>, request: Request, id: Str) -> Response {
  database.write(request, caller, (state, tx) => {
    command = error.found(state.commands.get(id))
    if command.operator != caller_email(tx) and tx.role < admin_role {
      fail error.forbidden("Another operator queued that command.", code: "not_yours")
    }

    if command.has_expired(tx.now) { fail error.conflict("It has expired.", code: "expired") }
    if not state.cancel(id) {
      fail error.conflict("It has already been sent.", code: "already_sent")
    }

    tx.allow_when_full()
    http.json_of(200, view(id, state.command_of(id)))
  })
}

type PageSize = Int where 1 <= it <= 200
data Paging is http.Query { from: Text = "", limit: PageSize = 50 }

data Filter { state: StateName? }
Filter is http.Query { null_is_none = false }

data CommandPage { commands: List<CommandView>, next: Text? }
CommandPage is Json { writes_null = true }

// The team shares one spacecraft, so every operator sees every command. The newest is first.
fn list(_: SignedIn<Text>, request: Request, filter: Filter, paging: Paging) -> CommandPage {
  database.read(request, state => {
    page = if filter.state is some(wanted) {
      matches = state.commands.all_with_key(it => it.state, wanted.name)
      matches.reversed().page(paging.from, paging.limit, view)
    } else {
      state.commands.all().reversed().page(paging.from, paging.limit, view)
    }

    CommandPage { commands: page.items, next: page.next }
  })
}

fn show(_: SignedIn<Text>, request: Request, id: Str) -> CommandView {
  database.read(request, state => view(id, error.found(state.commands.get(id))))
}

data SendView is Json { batch: Int, counter: u16, operator: Text, is_resend: Bool, sent_at: Moment }

data SendPage { sends: List<SendView>, next: Text? }
SendPage is Json { writes_null = true }

// Lists a command's send and its resends, oldest first.
fn list_sends(_: SignedIn<Text>, request: Request, id: Str, paging: Paging) -> SendPage {
  database.read(request, state => {
    _ = error.found(state.commands.get(id))
    sends = state.sends.all_with_key(it => it.command, id)
    page = sends.page(paging.from, paging.limit, ((batch, _), send) => {
      Send { counter, operator, is_resend, sent_at, .. } = send
      SendView { batch, counter, operator, is_resend, sent_at }
    })

    SendPage { sends: page.items, next: page.next }
  })
}
