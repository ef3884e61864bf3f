# Command Uplink Desk

An HTTP service where a satellite team's approved operators queue commands for the next pass. The
antenna's control machine fetches them as frames with 16-bit counters, and posts the spacecraft's
acknowledgements. Frames that go unacknowledged are offered again, in order, within a sliding
window. NOTES.md has the open questions and the finer rules.

## Running it

    stet build
    ADMIN_EMAIL=admin@example.edu ADMIN_PASSWORD='a long password' \
      MAIL_FROM=desk@example.edu SMTP=log tmp/main

| Setting | Meaning |
|-|-|
| `ADMIN_EMAIL`, `ADMIN_PASSWORD` | Adds an admin, the first time that this address is given |
| `MAIL_FROM` | The address that codes are mailed from |
| `SMTP`, `SMTP_LOGIN` | The mail relay's `host:port`, and `user:password@host` if it needs a login. It has to offer TLS. `SMTP=log` prints mail instead, for trying it out |
| `HOST`, `PORT`, `DATA` | Where it listens and keeps its data: 127.0.0.1, 8080 and data/ by default |

Give it 512 MB of memory, which is enough for the largest requests. Commands and sends are kept on
disk. Back up data/ before upgrading from a release that kept them in memory, since that release
can't open the data afterward.

The admin logs in, approves an operator and creates the antenna's key. `$ADMIN` and `$ANN` stand for
the `token` in a reply, `$KEY` for the `key`, and `$CODE` for the mailed code.

    api() { curl -s "127.0.0.1:8080$2" -H 'Content-Type: application/json' ${1:+-H "Authorization: Bearer $1"} ${3:+-d "$3"}; }
    api "" /login '{"email":"admin@example.edu","password":"a long password"}'
    api $ADMIN /operators '{"email":"ann@example.edu"}'
    api $ADMIN /keys '{"label":"mast","password":"a long password"}'

The operator enrols and queues a command, and the antenna sends it:

    api "" /enrol/code '{"email":"ann@example.edu"}'
    api "" /enrol '{"email":"ann@example.edu","code":"'$CODE'","password":"another long one"}'
    api $ANN /commands '{"name":"SET_MODE","arguments":["safe"]}'
    api $KEY /antenna/fetch '{"last_batch":0}'
    api $KEY /antenna/acknowledge '{"counters":[0]}'
    api $ANN /commands

## Routes

| Who | Route | What it does |
|-|-|-|
| Anyone | `POST /enrol/code`, `POST /enrol`, `POST /login` | As above |
| | `GET /healthz` | Says that the server is up |
| Operator or admin | `POST /commands` | Queues a command. Send an `idempotency-key` header to make a retry safe |
| | `GET /commands`, `GET /commands/:id` | Shows commands, newest first, as `queued`, `sent`, `acknowledged` or `canceled` |
| | `GET /commands/:id/sends` | Lists a command's send and resends, with the counter and who queued it |
| | `POST /commands/:id/cancel` | Cancels a command that hasn't been sent: your own, or anyone's for an admin |
| | `GET /link` | Shows the settings, the next counter and the unacknowledged ones |
| | `POST /logout` | Ends the session |
| Admin | `POST /operators`, `GET /operators`, `DELETE /operators/:email` | Approves, lists and withdraws operators |
| | `POST /keys`, `GET /keys`, `DELETE /keys/:id` | Creates, lists and revokes the antenna's keys |
| | `PATCH /link` | Sets any of `window_size` (8 at first), `resend_after_seconds` (30) and `first_counter` (0) |
| Antenna's key | `POST /antenna/fetch` | Returns a `batch` number and the `frames` to transmit, in order |
| | `POST /antenna/acknowledge` | Takes `counters`, and says which were `applied` and which `ignored` |

The lists of commands and sends take `?limit=` (up to 200) and `?from=`, which is the last page's `next`.

**The control machine** fetches, transmits all of that reply's frames in order, and then fetches
again with the reply's `batch` as `last_batch`. It sends 0 if it doesn't know. If a reply is lost,
it repeats the same request, and the desk offers every unacknowledged frame again, so that no new
frame overtakes one that was never transmitted. Each send and resend is also logged to standard error.

## What's proved, and what isn't

**Proved of the window,** in src/window.stet:
- It never has more than its size of unacknowledged frames.
- Each offer is in counter order. New frames take consecutive counters, modulo 65536, and fill what
  room there is. When a frame is overdue, or an offer was missed, all the unacknowledged frames come
  first, with their original counters and commands.
- An acknowledgement applies exactly when it names an unacknowledged frame, which is inside the
  window under wraparound. It leaves the other frames alone.
- It never offers an acknowledged frame again.

**Proved of a fetch,** in src/uplink.stet and src/antenna.stet:
- Its frames are in counter order, allowing for the wrap. If one is overdue, or `last_batch` isn't
  the desk's, every unacknowledged frame comes first. A new batch never has the number that the
  fetch sent, so repeating a request can't hide a lost reply.
- New frames are the queued commands with the lowest ids, and take the next counters. A command is
  only left waiting if the window is full.
- A canceled or acknowledged command is never sent, and a resent one keeps its counter.
- Each frame has its command's name and arguments. It gets a new record with its command, its
  counter and who queued it, and nothing else is recorded.

**Proved of acknowledgements,** in the same files: a request acknowledges just the commands that
are waiting for one of its counters, and its outcome says which counters those were.

**Proved of every route and job,** in src/state.stet:
- The window's unacknowledged frames are just the commands whose state is `sent`, with the same
  counters. So no more commands are `sent` than the window's size.
- The queue has just the commands whose state is `queued`.
- No command is removed, or altered in anything but its state. That only goes from `queued` to
  `canceled`, or to `sent` and then `acknowledged`.
- No frame enters the window or has its time of sending renewed without a record. A record is of a
  sent and unacknowledged command, names its operator, and never changes.
- The numbering of frames never goes back once one has been sent.
- Only an admin changes who is approved.

It's also proved that enrolling takes an approved address, that canceling works just on an unsent
command, and that a withdrawal cancels its operator's queued commands and no others.

**Where the proofs stop.** They assume that the library's store works as it says, and don't rule out
a request that panics and saves nothing. The window, the queue and the commands are proved to agree
on a new desk and to go on agreeing, and several of the proofs above rest on that, but nothing
checks it of data that's loaded. The proofs of a fetch and of acknowledgements cover `next_batch`
and `apply`, and not the lines that call those or write the JSON. They say nothing of what the
control machine transmits, or of what a restored backup has forgotten.

**Checked on every write, and not proved:** a new command names the approved operator or admin who
queued it, and an operator has at most 1,000 commands waiting.

**Only tested:** that ids are in the order that commands were queued, what the other routes reply,
the log, the mailed codes, who may call each route, that a withdrawal removes the right account, and
that signing in, enrolling and asking for a code don't show whether an address is approved or
enrolled. How long those take isn't compared. The tests include a plain model of the spec, generated
requests before and during a pass, simulated crashes and races, and the built server at its largest
sizes and with a history that's larger than its memory.
