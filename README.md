# Command Uplink Desk

The desk is an HTTP service for a satellite team that shares one ground antenna. Approved operators
queue commands for the next pass. During the pass, the antenna's control machine fetches them,
transmits them, and posts the spacecraft's acknowledgements. The desk offers whatever goes
unacknowledged again, in the same order, and records every send with who queued it.

The rules about what goes out, and in what order, are mostly proved. Signing in, mail and the log
are only tested. The last section says exactly which is which.

## How commands go out

- A **frame** is a command that has been given a **counter**, which happens when it's first sent.
  Counters run from 0 to 65535, and then wrap round.
- A **batch** is the frames that one fetch returns. Batches are numbered, so that the desk can tell
  when a reply was lost.
- The **window** is the run of counters that may be in use at once, which is 8 at first. It begins
  at the oldest unacknowledged frame, so acknowledging a later one frees no room. Commands wait in
  the queue until the window has room, and each operator may have 1,000 waiting.
- A frame is **overdue** once it has gone unacknowledged for too long, which is 30 seconds at first.
  The next fetch then resends all the unacknowledged frames, ahead of any new ones.
- The **link** is the window together with its settings and its next counter.

## Sending a first command

Run this in a shell, from the project's top. It needs `curl`. It starts a trial desk, which keeps
its data in a temporary folder, and writes its mail to desk.log instead of sending it.

```sh
stet build
ADMIN_EMAIL=admin@example.edu ADMIN_PASSWORD='a long password' MAIL_FROM=desk@example.edu \
  SMTP=log DATA=$(mktemp -d) tmp/main 2> desk.log &
DESK=$!

# api TOKEN PATH [BODY] calls the desk, and field NAME picks a text out of its reply.
api() {
  curl -s -w '\n' "127.0.0.1:${PORT:-8080}$2" -H 'Content-Type: application/json' \
    ${1:+"-HAuthorization: Bearer $1"} ${3:+"-d$3"}
}
field() { sed "s/.*\"$1\":\"\([^\"]*\)\".*/\1/"; }
until api "" /healthz > /dev/null; do sleep 1; done

# The admin logs in, approves an operator and creates the antenna's key.
ADMIN=$(api "" /login '{"email":"admin@example.edu","password":"a long password"}' | field token)
api "$ADMIN" /operators '{"email":"ann@example.edu"}'
KEY=$(api "$ADMIN" /keys '{"label":"mast","password":"a long password"}' | field key)

# The operator enrols with the mailed code, and queues a command.
api "" /enrol/code '{"email":"ann@example.edu"}'
until CODE=$(grep ' mail: ' desk.log | grep -oE '[a-z0-9]{4}(-[a-z0-9]{4}){2}$'); do sleep 1; done
ENROLMENT='{"email":"ann@example.edu","code":"'$CODE'","password":"another long one"}'
ANN=$(api "" /enrol "$ENROLMENT" | field token)
api "$ANN" /commands '{"name":"SET_MODE","arguments":["safe"]}'

# The control machine fetches its frame, and posts the spacecraft's acknowledgement.
api "$KEY" /antenna/fetch '{"last_batch":0}'
api "$KEY" /antenna/acknowledge '{"counters":[0]}'
api "$ANN" /commands | field state
```

The last line prints `acknowledged`. The later examples on this page work in the same shell. When
you've finished, stop the desk with `kill $DESK`.

**In a real pass, the control machine** fetches, transmits all of that reply's frames in order, and
then fetches again with the reply's `batch` as `last_batch`. It sends 0 if it doesn't know. If a
reply is lost, it repeats the same request, and the desk offers every unacknowledged frame again, so
that no new frame overtakes one that was never transmitted.

## Routes

| Who | Route | What it does |
|-|-|-|
| Anyone | `POST /enrol/code`, `POST /enrol`, `POST /login` | Mails a code, enrols with it, and logs in, as in the example |
| | `GET /healthz` | Says that the server is up |
| Operator or admin | `POST /commands` | Queues a command, which may have `is_urgent`. Send an `idempotency-key` header to make a retry safe for 24 hours |
| | `GET /commands`, `GET /commands/:id` | Shows commands, newest first, as `queued`, `sent`, `acknowledged`, `canceled`, `expired` or `abandoned`. `?state=` lists just one of those |
| | `POST /sequences`, `GET /sequences/:id` | Queues 1 to 100 commands together, and shows them in order. It takes an `idempotency-key` too |
| | `GET /commands/:id/sends` | Lists a command's send and resends, with the counter and who queued it |
| | `POST /commands/:id/cancel` | Cancels a queued command, and all the queued ones of its sequence: your own, or anyone's for an admin |
| | `GET /link` | Shows the settings, the next counter, the `unacknowledged` and `stale` ones, and `is_halted` |
| | `POST /logout` | Ends the session |
| Admin | `POST /operators`, `GET /operators`, `DELETE /operators/:email` | Approves, lists and withdraws operators |
| | `POST /keys`, `GET /keys`, `DELETE /keys/:id` | Creates, lists and revokes the antenna's keys |
| | `PATCH /link` | Sets any of `window_size` (8 at first), `resend_after_seconds` (30) and `first_counter` (0) |
| | `POST /link/reset` | Takes `next_counter`, abandons the sent commands, cancels the rest of a sequence that has begun, and ends any halt |
| Antenna's key | `POST /antenna/fetch` | Returns a `batch` number and the `frames` to transmit, in order |
| | `POST /antenna/acknowledge` | Takes `counters`, and says which were `applied` and which `ignored` |

The lists of commands and sends take `?limit=`, which is from 1 to 200 and is 50 by default, and
`?from=`, which is the last page's `next`.

**A request may have 256 KiB,** so a sequence of large commands can get 413, and then none of it is
queued. For example, seven commands that each have 32 arguments of 1,024 letters fit, but not eight.

**An `idempotency-key` lasts 24 hours** from the request that was carried out, and repeats don't
extend that. Until then, a repeat gets the first reply and does nothing. Afterward it's a new
request: a command or a sequence is queued again with new ids, and a reset is done again, which
abandons whatever has been sent since and is unacknowledged. So before a later retry, check
`GET /commands` or `GET /link`.

## Urgent commands

An urgent command goes ahead of the queue.

    api "$ANN" /commands '{"name":"SAFE_MODE","is_urgent":true}'

Anyone who may queue a command may make it urgent, and every command shows its `is_urgent`. It goes
out in the next fetch that has room in the window, ahead of the queued commands that aren't urgent,
which keep their order. Several urgent ones go in the order that they were queued.

- **It waits for the rest of a sequence that has begun,** which may be 99 commands, since a sequence
  is never split. To send it sooner, have that sequence's operator or an admin cancel one of its
  queued commands, which cancels them all. It does go ahead of a sequence that hasn't begun.
- Frames that are being resent still come first in a batch, and a fetch that would get `halted` or
  `stale` still does.
- It counts toward its operator's 1,000 waiting, and is canceled, resent, acknowledged and abandoned
  like any other.
- Only a single command can be urgent. `POST /sequences` answers `is_urgent` with 400.

## Sequences

A sequence keeps several commands together, and can be timed for one pass.

    api "$ANN" /sequences '{"commands":[{"name":"SLEW","arguments":["10","20"]},{"name":"SHOOT"}],
      "not_before":"2030-05-01T14:00:00Z","expires_at":"2030-05-01T16:12:00+02:00"}'

Both times are optional, and need `Z` or an offset. Every command shows its `sequence_id`,
`not_before` and `expires_at`, in UTC, or null. Each counts toward its operator's 1,000 waiting.

- **Order.** Commands that aren't urgent go in the order that they were queued, but a sequence waits
  for its `not_before`, and holds nothing up meanwhile. Once its first command is sent, the rest
  take the next counters, ahead of everything else, even an urgent command.
- **Expiry.** At `expires_at`, its queued commands become `expired` for good, and are never sent.
  Canceling one gets 409 `expired`. The state shows and is logged within 2 seconds. It can take
  longer if several operators' full queues expire at once, but nothing is sent meanwhile that
  shouldn't be.
- **Stale commands.** One that's `sent` can't be resent from its `expires_at`, nor its counter
  skipped. So **every fetch gets 409 `stale`** until it's acknowledged or an admin resets the link.
  `GET /link` lists those counters. It isn't a halt, and a halted link still answers `halted`.

**The times go by the desk's clock at the fetch,** since the desk can't know when a frame is
transmitted. One that's fetched just before `expires_at` may reach the spacecraft after it. **Allow
time for resends** when you choose `expires_at`, such as a few times `resend_after_seconds`, since a
frame that's lost near the end stops the link for everyone.

The desk's clock is the machine's, except that it stands still through a step back of up to a
minute. A sequence doesn't begin until both have reached its `not_before`.

## Halts and resets

A fetch whose `last_batch` is above the desk's shows that the desk has forgotten a batch, and halts
the link. That's logged, and lasts through a restart. Every fetch then gets 409 `halted` until an
admin resets the link, and the other routes work as usual.

A reset is also the way out of a frame that's never acknowledged, or a reboot of the spacecraft:

    api "$ADMIN" /link/reset '{"next_counter":0}'

Every `sent` command becomes `abandoned`, and is never sent again. If a sequence has begun, its
queued commands are canceled. The other queued ones take counters from `next_counter`. The desk's
batch number rises to the highest `last_batch` that got `halted`, so the control machine carries on
unchanged. The reply is that of `GET /link`, plus the ids of the `abandoned` and the `canceled`
commands. The log has those too, with the admin and the old and new next counter.

There are two limits:
- **A fetch with 0, or any `last_batch` that isn't above the desk's, can't reveal a restore.** The
  desk then carries on from the backup, and may repeat a command that was acknowledged since.
- **A late acknowledgement from before a reset applies to a new frame that has the same counter,**
  since the two can't be told apart.

## Running a real desk

Start tmp/main as the example does, but with a mail relay, and a folder for its data that will last.

| Setting | Meaning |
|-|-|
| `ADMIN_EMAIL`, `ADMIN_PASSWORD` | These add an admin, the first time that this address is given. After that they set the password (see Changing an admin's password). |
| `REMOVE_ADMIN` | The admin who has this address is removed at startup (see Removing an admin). |
| `MAIL_FROM` | Codes are mailed from this address. |
| `SMTP`, `SMTP_LOGIN` | These give the mail relay's `host:port`, and `user:password@host` if it needs a login. It has to offer TLS. `SMTP=log` writes mail to the log instead. |
| `HOST`, `PORT`, `DATA` | These say where it listens and keeps its data. The defaults are 127.0.0.1, 8080 and data/. |

Give it 512 MB of memory, which is enough for the largest requests. Commands and sends are kept on
disk for good, so watch the disk: once it's full, fetches are refused until there's room.

## The log

The log goes to standard error. Keep it in a file outside data/, since a restore needs it. These are
all the lines that the steps for a restore use. Each begins with the time, unless it's written while
the desk is starting.

    command queued command=ID operator="ann@example.edu" name=SLEW arguments=["10", "20"] is_urgent=true
    command canceled command=ID by="ann@example.edu"
    command expired command=ID operator="ann@example.edu"
    info: frame sent operator="ann@example.edu" command="ID" counter=0 batch=1
    operator withdrawn operator="ann@example.edu" admin="admin@example.edu"
    info: admin removed admin="admin@example.edu"
    info: admin password set, and sessions ended admin="admin@example.edu"
    audit: attempt NUMBER DELETE /keys/:id caller ACCOUNT on KEY_ID

It also has these lines about the link:

    info: frame resent operator="ann@example.edu" command="ID" counter=0 batch=2
    link halted last_batch=9 desk_batch=2
    link reset admin="admin@example.edu" old_next_counter=1 next_counter=0
    command abandoned command=ID

- A command of a sequence also has `sequence=ID`, and any `not_before` and `expires_at`.
- **Only the first 1,000 bytes of a command's arguments are logged,** counting them all together. If
  there were more, the line has `arguments_cut=true`, and its operator has to supply the rest.
  Quotes, backslashes and control characters are escaped, as in `\x0a` for a newline.
- Each canceled command gets one line. `by` is whoever canceled it, withdrew its operator or reset
  the link, or else `admin_removal`.
- The `audit` line only shows an attempt to revoke a key. If that was refused, `audit: not done`
  follows with the same number.
- The other lines are written once their change has been saved. A request that saves nothing logs
  none of them, and nor does a repeat that gets its first reply again.
- **A line can be lost,** if the desk crashes or its disk fails just as it saves, or if the log's
  disk is full or whatever reads it stalls.

## Making a backup

**A copy of a running desk can't be relied on.** Its files change as they're copied, so the desk may
refuse the copy as damaged or incomplete, even if the copying reported no error. Between passes:
1. Stop the desk with SIGTERM or Ctrl-C, and wait until its process has exited.
2. Copy all of data/, or the folder that `DATA` names, to a folder that doesn't exist yet:
   `cp -RLp data backup && sync`. Check that this succeeded.
3. Start the desk again, and note the time, since a restore needs the log from then on.
4. Keep the copy on another machine, and as private as data/, since it has the hashes of passwords.

## Restoring a backup

Don't count on the halt. Follow these steps, with the log from the time of the backup on:
1. Stop the control machine's fetches and the desk, replace data/ with the backup, and start the
   desk. The admins are as they were, with their old passwords and sessions. So for each
   `admin removed` line, restart with that `REMOVE_ADMIN` again, and for each `admin password set`
   line, with that admin's new password.
2. Withdraw the operator of each `operator withdrawn` line again. Revoke the key whose id ends each
   `DELETE /keys/:id` line. Then check `GET /operators` and `GET /keys`.
3. Cancel each command in `GET /commands?state=queued` that has a `frame sent` or `command canceled`
   line, which cancels the rest of its sequence too.
4. Each `command queued` line since the backup is a command that's now missing. Queue it again if
   it's still wanted, and has no `frame sent`, `command canceled` or `command expired` line. Those
   that share a `sequence` go in one request, in the log's order.
5. Reset the link, to the counter that the spacecraft expects next.
6. Let the control machine fetch. If its `last_batch` is ahead, that halts the link, so reset it
   once more, to the same counter.

**A start doesn't check the stored commands,** so a damaged backup may start as usual. A request
that reads the damaged part then gets 500 `damaged`.

## Changing an admin's password

Restart with `ADMIN_EMAIL` set to their address, in which the case of ASCII letters doesn't matter,
and `ADMIN_PASSWORD` set to the new password. The old one stops working and their sessions end, and
the log has `admin password set, and sessions ended`. **Commands, approvals and the antenna's keys
stay, so after a leak check all three.**

- The same password, or an empty or missing one, changes nothing. The one exception is
  described under Upgrading.
- A password that a new admin couldn't have, such as a common one or one of under 8 characters,
  stops the start, and the old one stays.
- If the address isn't an admin's and can't be added as one, the desk logs a warning and changes no
  account. So this never affects an operator, or brings back a removed admin.

## Removing an admin

Restart with `REMOVE_ADMIN` set to their address, in which the case of ASCII letters doesn't matter.
Their account and sessions go, and their queued commands are canceled, due or not. Those already
sent are still resent, unless you reset the link. **The antenna's keys and all approvals stay, so
check both,** with `GET /keys` and `GET /operators`, since whoever had the password could have added
to them.

The desk won't start if that's its only admin, so give a new `ADMIN_EMAIL` and `ADMIN_PASSWORD` in
the same start. If the address isn't an admin's, it logs a warning and removes nobody.

## Upgrading

Stop the desk, make a backup, and start the new release on the same data.

- An earlier release may not open the data afterward, so going back takes that backup.
- The first start on data from before there were sequences takes longer, as it indexes every
  command.
- An admin who was added by a release that couldn't change passwords loses their sessions at the
  first start that gives their `ADMIN_PASSWORD`, even if it's the same password.

## What's proved, and what isn't

**Proved of the window,** in src/window.stet:
- It never has more than its size of unacknowledged frames.
- Each offer is in counter order. New frames take consecutive counters, modulo 65536, and fill what
  room there is. When a frame is overdue, or an offer was missed, all the unacknowledged frames come
  first, with their original counters and commands.
- An acknowledgement applies exactly when it names an unacknowledged frame, which is inside the
  window under wraparound. It leaves the other frames alone.
- It never offers an acknowledged or abandoned frame again.

**Proved of a fetch,** in src/uplink.stet and src/antenna.stet:
- It halts the link exactly when its `last_batch` is above the desk's. It gets `halted` exactly when
  the link is halted, and otherwise `stale` exactly when a command is stale.
- Its frames are in counter order, allowing for the wrap. If one is overdue, or `last_batch` is
  below the desk's, every unacknowledged frame comes first. A new batch never has the number that
  the fetch sent, so repeating a request can't hide a lost reply.
- New frames take the next counters. First comes the rest of the sequence that has begun, then the
  urgent commands, and then the others that are due. In each group the oldest is first. So only that
  sequence or an older urgent command can take a counter ahead of a queued urgent one.
- No sequence begins while the machine's clock, as the fetch read it, is before its `not_before`.
- A queued command that's due and hasn't expired is left waiting only if the window is full.
- A canceled, expired, acknowledged or abandoned command is never sent, and a resent one keeps its
  counter.
- Each frame has its command's name and arguments. It gets a new record with its command, its
  counter and who queued it, and nothing else is recorded.

**Proved of acknowledgements,** in the same files: a request acknowledges just the commands that
are waiting for one of its counters, and its outcome says which counters those were.

**Proved of a reset,** in src/uplink.stet: it abandons just the sent commands, which keep their
counters and sends, and lists them in the window's order. It cancels and lists just the queued
commands of the sequence that has begun. It sets the next counter, keeps the settings, ends any
halt, and raises the batch number to the highest that the halt recorded.

**Proved of every route and job,** in src/rules.stet:
- The window's unacknowledged frames are just the commands whose state is `sent`, with the same
  counters. So no more commands are `sent` than the window's size.
- The queue has just the commands whose state is `queued`.
- No command is removed, or altered in anything but its state. That only goes from `queued` to
  `canceled` or `expired`, or to `sent` and then `acknowledged` or `abandoned`.
- No command of a sequence is queued as urgent.
- No frame enters the window or has its time of sending renewed without a record. A record is of a
  sent and unacknowledged command, names its operator, and never changes.
- Nothing is recorded as sent while the link is halted.
- Nothing is sent or resent at or after its `expires_at`. Nothing is sent before its `not_before`,
  unless a command of its sequence already has been.
- Only a reset ends a halt, abandons a command, or skips a counter once a frame has
  been sent. Only an admin resets the link.
- Only an admin changes who is approved.

**Also proved:**
- Only an approved address can enrol.
- Canceling a queued command cancels just it and the queued ones of its sequence.
- Canceling an address's commands, for a withdrawal or an admin's removal, cancels its queued ones
  and no others.
- Expiring a sequence expires just its queued commands, and only once its time has come.

**Where the proofs stop:**
- They cover the functions that fetch, acknowledge, reset, cancel and expire. That a route or a job
  calls those with the right values, and writes their answers as JSON, is only tested. The rules for
  every route and job don't have this gap.
- They don't promise that a request succeeds. It may still save nothing and get an error, because of
  a full disk, a panic or one of the checks below.
- "Oldest" means the lowest id. That ids follow the order of queuing is only tested.
- "The sequence that has begun" is that of the last command to take a counter. That no earlier
  sequence is left part sent and part queued is only tested.
- Times go by the desk's clock. If that's set back, a stale command can be resent.
- Several proofs rest on the window, the queue and the commands' states agreeing. That's proved of a
  new desk and of every change, but nothing checks it of data that's loaded.
- They assume that the library's store works as it says. They say nothing of what the control
  machine transmits, or of a restore that no fetch has revealed.

**Checked on every write, and not proved:**
- A new command names the approved operator or admin who queued it.
- An operator has at most 1,000 commands waiting.
- No sequence begins early by the machine's clock, which is read again for this check. A step back
  between that and the reply can't be seen.
- A sequence goes out from its first command, on consecutive counters, and doesn't go on after an
  abandoned one.
- A queued command can't become `expired` before its `expires_at`, or anything else from then on.

**Only tested:**
- A command is stored with the name, arguments and `is_urgent` that its request gave. A sequence is
  queued whole, with the times that were given.
- Who may call each route, and who may cancel whose command.
- That a queued command isn't canceled unless a cancel, a reset, a withdrawal or an admin's removal
  calls for it, and that it outlasts an upgrade.
- That a withdrawal or `REMOVE_ADMIN` removes the right account, and a removed admin stays out.
- That `ADMIN_PASSWORD` changes just that admin's password and ends their sessions, and that no
  password is logged.
- The mailed codes. Signing in, enrolling and asking for a code don't show whether an address is
  approved or enrolled, though how long they take isn't compared.
- That a `last_batch` that's too far ahead gets 400 and halts nothing.
- How soon an expiry shows, retries with an `idempotency-key`, what the other routes reply, and the
  log.

The tests include a plain model of the spec, generated requests before and during a pass, generated
passes around a restore, and simulated crashes and races. They also run the built server
through this page's first example, at its largest sizes, on old releases' data, on a backup, and
with a history that's larger than its memory.
