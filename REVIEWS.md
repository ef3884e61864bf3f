# Reviews

## 2027-01-07, of 28d230a (urgent commands)
**No bug found.** I tried these on the built server:
- 16,000 random steps against a model of my own: urgent commands, sequences, lost replies, halts,
  resets, cancels, changes of the window's size, the wrap and kills.
- Two control machines and three operators at once, and one `idempotency-key` eight times at once.
- Odd JSON, times, cursors and addresses, and codes used for an address that looks alike.
- 1,000 of the largest commands in 512 MB, with twelve fetches and lists at once, and with readers
  who stall. A full queue of them expired in under half a second. 67,000 commands in a row.
- Each data file cut short, restores, and an upgrade from 99ddfd2 in the middle of a sequence.

I tried a day's wait and a clock set back only in a simulated scene. I didn't try a full disk or a
real mail relay.

### For the owner to decide
I saw each of these. None is clearly a bug, but each could hurt. The worst is first.

1. **An urgent command waits behind a sequence that has begun.** Ann queues three sequences of 100,
   and the first fetch goes out. Bo queues an urgent SAFE_MODE. It goes out 12 fetches later, on
   counter 100, and Bo gets 403 if he tries to cancel her sequence. The ticket promises it the next
   counter, and rule 14 promises the sequence consecutive ones. It's the open question in NOTES.md.
2. **One lost frame can hold back SAFE_MODE until an admin comes.** Ann's sequence expires while its
   frame is unacknowledged. Her urgent command gets 201, but every fetch gets 409 `stale`, and she
   gets 403 for a reset. The ticket asks for this. Should a pass be run with no admin at hand?
3. **A late acknowledgement after a reset can lose a command.** A goes out on 0, the link is reset
   to 0, and SAFE_MODE goes out on 0. A's acknowledgement marks SAFE_MODE `acknowledged`, and it's
   never resent. README.md gives this limit.
4. **A restore that no fetch reveals repeats a command.** Queue DEPLOY, back up, send and
   acknowledge it, and restore. A fetch with `last_batch` 0 sends it again. README.md gives this too.
5. **The log isn't enough for README.md's steps after a restore.** Ann queues DEPLOY. Back up,
   withdraw her, and restore. The log shows that someone was withdrawn, but neither her address nor
   the command that was canceled. Unless the admin remembers who it was, her session works again and
   DEPLOY goes out after the reset. Should a withdrawal log both?
6. **An `idempotency-key` lasts a day, which neither README.md nor NOTES.md says.** A command that's
   repeated after 23 hours isn't queued again. After 25 it is, and so is a sequence, and a repeated
   reset abandons what has been sent since. NOTES.md says without a limit that such a reset isn't
   done again. Either say that it's a day, or keep the keys longer.
7. **Setting the clock back resends a stale command.** A fetch gets `stale` a minute after
   `expires_at`. Set the clock back ten minutes, and the next one resends it. NOTES.md allows this.
8. **Urgent commands can make a sequence miss its pass.** While they filled the window, an older
   sequence expired unsent. NOTES.md allows this.
9. **A request may have 256 KiB, which neither page says.** So a sequence of just eight commands,
   each with 32 arguments of 1,024 bytes, gets 413.

## 2027-01-07, a second review of the same code (fb6d7b9)
**No bug found.** I looked where the first review didn't, all on the built server:
- A full disk, faked at the system calls. It filled and cleared during a pass of 4,200 commands, with
  15 restarts and 520 fetches that hung up. Nothing was lost, doubled or reordered, and the replies,
  the records and the log agreed. It also started with no space free.
- The clock, faked in the same way, stepped forward and back by anything from 50 seconds to a year.
- A mail relay of my own with TLS and a login. It refused, deferred, hung, dropped TLS and was down
  across a kill. Good addresses still got their codes, and one that was withdrawn meanwhile didn't.
- Upgrades from 0095f62 and 8ef8904 in the middle of a pass, with up to 100,000 commands and ten
  kills while starting. Data that had filled 0095f62's 512 MB. Going back, which is refused.
- A backup copied over newer data, data replaced while in use or reached by a link, a second desk on
  the same data, and each data file removed or with a bit flipped. No command was lost silently.
- 60 odd addresses from approval to withdrawal, odd settings for admins, the largest requests
  repeated with an `idempotency-key`, and a history of 400,000 commands.

I didn't try a full disk on a real file system, a hosted relay or a power cut.

### For the owner to decide
I saw each of these, and neither README.md nor NOTES.md mentions them. The worst is first. The first
review's nine still stand.

1. **A sequence can begin early just after the clock is set back.** Send a frame, and set the clock
   back 50 seconds. Queue BURN with a `not_before` 40 seconds ahead, and fetch. It goes out at once:
   the log has it at 17:46:51, its `not_before` is 17:47:31, and its `sent_at` says 17:47:40. Rule 13
   rules that out if "the desk's clock" is the machine's. I don't call it a bug, since NOTES.md says
   that the desk waits out a step of up to a minute, and the clock had already passed that time once.
   But it names only late resends and `stale` as the cost. Is a minute early acceptable?
2. **A backup that's copied from a busy desk may not start.** README.md says to back up data/, but
   not to stop the desk first. I copied it slowly, a file at a time, while large commands were queued
   and sent. The desk refused 20 of 24 such copies, and `cp` had reported nothing wrong with 10 of
   them. All 25 quick copies of a smaller store worked. Should README.md say to stop it?
3. **After a restore, the log doesn't say what to queue again.** Back up, queue DEPLOY with an
   argument, and restore. Step 3 in README.md says to compare with the log, and queue what's missing.
   The log has only an attempt at `POST /commands`, with an account's id. It never has a command's
   name or arguments, even once that's sent. So the operators need their own record.
4. **A damaged file of commands doesn't show at startup.** With a bit flipped in a `.table` file
   under data/store/, the desk starts as usual. Listing the commands then gets 500 `damaged`. So a
   restored backup that starts may still be bad.
5. **The log drops sends if whatever reads it stalls.** With standard error on a pipe that wasn't
   being read, 8,254 of 25,600 sends were logged, and then a line that said how many lines were lost.
   Fetches went on, and the command that I checked had all its records. That's the library's way,
   but the steps after a restore rely on the log. Written to a file, all 25,600 were there.
6. **An admin can't change their password.** Restart with a new `ADMIN_PASSWORD`, and the old one
   still works, and the new one gets 401. Someone who does that after a leak isn't safe. It takes a
   new address and `REMOVE_ADMIN`, and NOTES.md covers only an operator's password.
7. **A session can end before its 30 days.** After 21 more logins to Ann's account, her first session
   got 401. The library keeps 20, so a script that logs in each time can sign her out.
