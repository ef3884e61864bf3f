# Command Uplink Desk

An HTTP service where a satellite team's approved operators queue commands for the next pass. The
antenna's control machine fetches them as frames with 16-bit counters, and posts the spacecraft's
acknowledgements. Frames that go unacknowledged are offered again, in order, within a sliding
window. NOTES.md has the open questions and the finer rules.

## Running it

    stet build
    ADMIN_EMAIL=admin@example.edu ADMIN_PASSWORD='a long password' \
      MAIL_FROM=desk@example.edu SMTP=log tmp/main

| Setting | Meaning |
|-|-|
| `ADMIN_EMAIL`, `ADMIN_PASSWORD` | Adds an admin, the first time that this address is given |
| `MAIL_FROM` | The address that codes are mailed from |
| `SMTP`, `SMTP_LOGIN` | The mail relay's `host:port`, and `user:password@host` if it needs a login. `SMTP=log` prints mail instead, for trying it out |
| `HOST`, `PORT`, `DATA` | Where it listens and keeps its data: 127.0.0.1, 8080 and data/ by default |

The admin logs in, approves an operator and creates the antenna's key. `$ADMIN` and `$ANN` stand for
the `token` in a reply, `$KEY` for the `key`, and `$CODE` for the mailed code.

    api() { curl -s "127.0.0.1:8080$2" -H 'Content-Type: application/json' ${1:+-H "Authorization: Bearer $1"} ${3:+-d "$3"}; }
    api "" /login '{"email":"admin@example.edu","password":"a long password"}'
    api $ADMIN /operators '{"email":"ann@example.edu"}'
    api $ADMIN /keys '{"label":"mast","password":"a long password"}'

The operator enrols and queues a command, and the antenna sends it:

    api "" /enrol/code '{"email":"ann@example.edu"}'
    api "" /enrol '{"email":"ann@example.edu","code":"'$CODE'","password":"another long one"}'
    api $ANN /commands '{"name":"SET_MODE","arguments":["safe"]}'
    api $KEY /antenna/fetch '{"last_batch":0}'
    api $KEY /antenna/acknowledge '{"counters":[0]}'
    api $ANN /commands

## Routes

| Who | Route | What it does |
|-|-|-|
| Anyone | `POST /enrol/code`, `POST /enrol`, `POST /login` | As above |
| | `GET /healthz` | Says that the server is up |
| Operator or admin | `POST /commands` | Queues a command. Send an `idempotency-key` header to make a retry safe |
| | `GET /commands`, `GET /commands/:id` | Shows commands, newest first, as `queued`, `sent`, `acknowledged` or `canceled` |
| | `GET /commands/:id/sends` | Lists a command's send and resends, with the counter and who queued it |
| | `POST /commands/:id/cancel` | Cancels a command that hasn't been sent: your own, or anyone's for an admin |
| | `GET /link` | Shows the settings, the next counter and the unacknowledged ones |
| | `POST /logout` | Ends the session |
| Admin | `POST /operators`, `GET /operators`, `DELETE /operators/:email` | Approves, lists and withdraws operators |
| | `POST /keys`, `GET /keys`, `DELETE /keys/:id` | Creates, lists and revokes the antenna's keys |
| | `PATCH /link` | Sets any of `window_size` (8 at first), `resend_after_seconds` (30) and `first_counter` (0) |
| Antenna's key | `POST /antenna/fetch` | Returns a `batch` number and the `frames` to transmit, in order |
| | `POST /antenna/acknowledge` | Takes `counters`, and says which were `applied` and which `ignored` |

The lists of commands and sends take `?limit=` (up to 200) and `?from=`, which is the last page's `next`.

**The control machine** fetches, transmits all of that reply's frames in order, and then fetches
again with the reply's `batch` as `last_batch`. It sends 0 if it doesn't know. If a reply is lost,
it repeats the same request, and the desk offers every unacknowledged frame again, so that no new
frame overtakes one that was never transmitted. Each send and resend is also logged to standard error.

## What's proved, and what isn't

**Proved of the window,** in src/window.stet:
- It never has more than its size of unacknowledged frames.
- Each offer is in counter order. New frames take consecutive counters, modulo 65536, and fill what
  room there is. When a frame is overdue, or an offer was missed, all the unacknowledged frames come
  first, with their original counters and commands.
- An acknowledgement applies exactly when it names an unacknowledged frame, which is inside the
  window under wraparound. It leaves the other frames alone.
- It never offers an acknowledged frame again.

**Proved of the stored data:** no route removes a command or alters anything but its state, the
numbering of frames never restarts once one has been sent, and each send that a fetch is given is
on record with its counter. This assumes that the library's store works as it says.

**Checked on every write:** a command's state only moves forward, a recorded send is of a sent and
unacknowledged command and names its operator, those records never change, a new command names the
approved operator or admin who queued it, and only an admin changes who is approved.

**Only tested:** finding the queued commands in order, noticing a lost reply, keeping each command's
state in step with the window, the replies and the log, enrolment, and who may call each route.
The tests include a plain model of the spec, simulated crashes and races, and the built server at
its largest sizes.
