# Notes

## Open questions for the owner
None.

## What must always hold
1. No more than the window's size of frames are ever unacknowledged at once.
2. Between resets, no frame goes out ahead of one with a lower counter.
3. An acknowledgement applies only to the frame that it names inside the current window, with
   counters wrapping modulo 65536.
4. An acknowledged or abandoned command is never sent again, and an expired one stays expired.
5. A command is never lost or altered, and its counter never changes, even after an upgrade or when
   an urgent one goes ahead. Unless it's canceled or expires before it's sent, it's offered until
   it's acknowledged or abandoned, except while any command is stale.
6. Every send and resend is recorded, with its counter and who queued it.
7. Only admins, and approved operators who confirmed their address, queue commands. Only the
   antenna's key fetches frames or acknowledges them.
8. The unacknowledged frames are just the commands whose state is `sent`, with the same counters,
   and the queue is just those whose state is `queued`.
9. However long the history of commands and sends grows, it doesn't fill the memory.
10. Once a fetch shows that the desk is behind, nothing goes out until an admin resets the link.
11. Only an admin's reset abandons a command or breaks the run of consecutive counters.
12. A sequence never begins before its `not_before` by the machine's clock, however little that has
    been set back. None of its commands is sent or resent at or after its `expires_at`.
13. A sequence is queued whole or not at all. Those of its commands that go out are its first ones,
    in order, on consecutive counters. Not even an urgent command interrupts one that has begun.
14. Urgent commands go out in the order that they were queued.
15. A removed admin's account can never be used again.
16. Once an admin's password is changed, neither the old one nor a session from before works.
17. No password is ever logged.
18. Each queued command, canceled command and withdrawal is logged once, after it's saved.

## Other rules
### The link
- The window's size is from 1 to 256, and can't shrink past an unacknowledged frame. The time before
  a resend is from a second to a day.
- `first_counter` can be set only while the batch number is 0, so not once a frame has been sent or
  a reset has ended a halt.
- A frame counts as sent once a fetch has been given it, even if that reply is lost.
- The desk has no schedule of passes. Unacknowledged frames wait for the next fetch, however late,
  unless their sequence has an `expires_at`.
- A fetch whose `last_batch` is more than 1,000,000,000 above the desk's gets 400, even if the link
  is halted or a command is stale.
- A halt is logged once, as it begins. If it can't be saved, that fetch gets a 5xx and no frames,
  and the link halts when the control machine repeats it.
- An acknowledgement that's outside the window, or a repeat, is ignored. A counter that isn't from 0
  to 65535 gets the whole request refused. If the spacecraft acknowledges cumulatively, the control
  machine has to post each counter that's covered.

### Commands and sequences
- A command has a name of up to 100 bytes, and up to 32 text arguments of up to 1,024 bytes each.
  The desk doesn't check that the spacecraft knows them.
- Every operator sees every command. An empty `?state=` is an unknown state.
- Other commands wait for as long as urgent ones keep coming, even if a sequence expires meanwhile.
- An `is_urgent` of null gets 400. So does one in a sequence, even if it's false.
- A sequence's times may be null, and its `not_before` may have passed. They're kept to the
  microsecond. A space for the `T`, and an offset such as `+02` or `+0200`, are accepted too.
- Once its `expires_at` has come, a queued command counts as expired, even in the moment before its
  state shows it. So a cancel gets `expired`, and a reset, a withdrawal or an admin's removal leaves
  it `expired` and not `canceled`.
- A repeat within an `idempotency-key`'s 24 hours gets the first reply exactly as it was, even after
  its sequence's `expires_at`, or an upgrade that adds a field such as `is_urgent`. But a fetch
  ignores the header, so it never replays frames that have since been acknowledged.
- Setting the clock back doesn't pause a sequence that has begun. By the desk's clock, a frame is
  overdue if its last send is in the future, and a sent command is stale only from its `expires_at`.
  While that clock waits out a step of up to a minute, resends are delayed by as much, and fetches
  may get `stale` for a command that `GET /link` doesn't list.

### Accounts and keys
- Only approved addresses are mailed a code, though any address gets the same reply. A code lasts an
  hour, and ends when its address enrols or is withdrawn.
- An address gets five codes at once, and then one every 12 minutes. Requests from before its
  approval count too, and one that's over the limit gets the usual reply and no mail.
- A session lasts 30 days. An account keeps 20, and a further login ends the least recently used.
- The case of ASCII letters in an address doesn't matter, but that of others does. So élise@ and
  Élise@ are approved and withdrawn separately, though only one of them can have an account.
- Withdrawing an operator removes their account and cancels their queued commands, due or not.
  Those already sent are still resent. An admin can't be withdrawn, only removed by `REMOVE_ADMIN`.
- If a removed admin's address is approved, its owner can still enrol with a mailed code, which
  makes a new account that's only an operator's.
- An operator has no password reset. One who forgets theirs is withdrawn and approved again, and
  enrols with a new code.
- The antenna's keys work until they're revoked, and only on the antenna's routes.
