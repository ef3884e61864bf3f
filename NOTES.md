# Notes

## Open questions for the owner
None.

## What must always hold
1. No more than the window's size of frames are ever unacknowledged at once.
2. Between resets, no frame goes out ahead of one with a lower counter. A resent frame keeps its
   counter.
3. An acknowledgement applies only to the frame that it names inside the current window, with
   counters wrapping modulo 65536.
4. An acknowledged frame is never sent again.
5. A command that I queued is never lost or altered. Unless it's canceled or expires before it's
   sent, it's offered until it's acknowledged or abandoned, except while any command is stale. That
   goes for one from before an upgrade too.
6. Every send and resend is recorded, with its counter and who queued it.
7. Only admins, and approved operators who confirmed their address, queue commands. Only the
   antenna's key fetches frames or acknowledges them.
8. The unacknowledged frames are just the commands whose state is `sent`, with the same counters,
   and the queue is just those whose state is `queued`.
9. However long the history of commands and sends grows, it doesn't fill the memory.
10. Once a fetch shows that the desk is behind, nothing goes out until an admin resets the link.
11. Only an admin's reset abandons a command or breaks the sequence of counters, and an abandoned
    command is never sent again.
12. A removed admin's account can never be used again.
13. A sequence never begins before its `not_before` by the machine's clock, however little that has
    been set back. None of its commands is sent or resent at or after its `expires_at`.
14. A sequence is queued whole or not at all. Those of its commands that go out are its first ones,
    in order, on consecutive counters. Not even an urgent command interrupts one that has begun.
15. A command that has expired stays expired.
16. Urgent commands go out in the order that they were queued.
17. No command is lost, and no counter that has been given out changes, because an urgent one went
    ahead.
18. Once an admin's password is changed, neither the old one nor a session from before works.
19. No password is ever logged.
20. Each queued command, canceled command and withdrawal is logged once, after it's saved.

## Other rules
- An acknowledgement covers only the frame that it names. If the spacecraft acknowledges
  cumulatively, the control machine posts each counter that's covered.
- The window begins at the oldest unacknowledged frame, so acknowledging a later one frees no room.
- When one frame is overdue, all unacknowledged frames are resent, even those that aren't yet due.
- A frame counts as sent once a fetch has been given it, even if that reply is lost.
- A fetch whose `last_batch` is below the desk's gets every unacknowledged frame. One that's above
  halts the link. One that's more than 1,000,000,000 above gets 400, even during a halt.
- A halt is logged once, as it begins. If it can't be saved, that fetch gets a 5xx and no frames,
  and the link halts when the control machine repeats it.
- `first_counter` can be set only while the batch number is 0, so not once a frame has been sent or
  a reset has ended a halt.
- An `idempotency-key` lasts 24 hours from the request that was carried out. In that time a repeat,
  even of a reset, gets the first reply and isn't done again. Afterward it's carried out as a new
  request, so a command or a sequence is queued again, and a reset is done again.
- The desk has no schedule of passes. Unacknowledged frames wait for the next fetch, however late,
  unless their sequence has an `expires_at`.
- A fetch's 400 comes before `halted`, and `halted` before `stale`.
- Once its `expires_at` has come, a queued command counts as expired, even in the moment before its
  state shows it. So a cancel gets `expired`, and a reset, a withdrawal or an admin's removal leaves
  it `expired` and not `canceled`.
- Setting the clock back neither revives an expired command nor pauses a sequence that has begun.
  But a sent command is stale only while the clock is at or after its `expires_at`. While
  the desk waits out a step back, fetches may get `stale` for a command that `GET /link` doesn't
  list.
- A sequence's times may be null, and its `not_before` may have passed. They're kept to the
  microsecond. A space for the `T`, and an offset such as `+02` or `+0200`, are accepted too.
- A sequence that repeats an `idempotency-key` within its 24 hours gets the first reply, even after
  its `expires_at`.
- If the clock is set back to before a frame's last send, the frame counts as overdue. But a running
  desk waits out a step of up to a minute, which delays resends by that much.
- A fetch ignores the `idempotency-key` header, so it never replays frames that have since been
  acknowledged.
- An acknowledgement that's outside the window, or a repeat, is ignored. A counter that isn't from 0
  to 65535 gets the whole request refused.
- The window's size is from 1 to 256, and can't shrink past an unacknowledged frame. The time before
  a resend is from a second to a day.
- A command has a name of up to 100 bytes, and up to 32 text arguments of up to 1,024 bytes each.
  The desk doesn't check that the spacecraft knows them.
- An urgent command goes ahead of every queued command that isn't urgent, except the rest of a
  sequence that has begun. The others wait for as long as urgent ones keep coming, even if a
  sequence expires meanwhile.
- An `is_urgent` of null gets 400. So does one in a sequence, even if it's false.
- A repeated `idempotency-key` gets the first reply as it was, so one from before the upgrade to
  urgent commands has no `is_urgent`.
- An operator may have 1,000 commands waiting. Commands and their sends are kept for good.
- Every operator sees every command. An empty `?state=` is an unknown state.
- Only approved addresses are mailed a code, though any address gets the same reply. A code lasts an
  hour, and ends when its address enrols or is withdrawn.
- An address gets five codes at once, and then one every 12 minutes. Requests from before its
  approval count too, and one that's over the limit gets the usual reply and no mail.
- A session lasts 30 days. An account keeps 20, and a further login ends the least recently used.
- The case of ASCII letters in an address doesn't matter, but that of others does. So élise@ and
  Élise@ are approved and withdrawn separately, though only one of them can have an account.
- Withdrawing an operator removes their account and cancels their queued commands, due or not.
  Those already sent are still resent. An admin can't be withdrawn, only removed by `REMOVE_ADMIN`.
- `ADMIN_EMAIL` never adds a removed admin's address again, though restoring an older backup brings
  their account back. If the address is approved, its owner can still enrol with a mailed code,
  which makes a new account that's only an operator's.
- An operator has no password reset. One who forgets theirs is withdrawn and approved again, and
  enrols with a new code.
- The antenna's keys work until they're revoked, and only on the antenna's routes.
