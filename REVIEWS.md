# Reviews

## 2027-01-07, of 28d230a (urgent commands)
**No bug found.** I tried these on the built server:
- 16,000 random steps against a model of my own: urgent commands, sequences, lost replies, halts,
  resets, cancels, changes of the window's size, the wrap and kills.
- Two control machines and three operators at once, and one `idempotency-key` eight times at once.
- Odd JSON, times, cursors and addresses, and codes used for an address that looks alike.
- 1,000 of the largest commands in 512 MB, with twelve fetches and lists at once, and with readers
  who stall. A full queue of them expired in under half a second. 67,000 commands in a row.
- Each data file cut short, restores, and an upgrade from 99ddfd2 in the middle of a sequence.

I tried a day's wait and a clock set back only in a simulated scene. I didn't try a full disk or a
real mail relay.

### For the owner to decide
I saw each of these. None is clearly a bug, but each could hurt. The worst is first.

1. **An urgent command waits behind a sequence that has begun.** Ann queues three sequences of 100,
   and the first fetch goes out. Bo queues an urgent SAFE_MODE. It goes out 12 fetches later, on
   counter 100, and Bo gets 403 if he tries to cancel her sequence. The ticket promises it the next
   counter, and rule 14 promises the sequence consecutive ones. It's the open question in NOTES.md.
2. **One lost frame can hold back SAFE_MODE until an admin comes.** Ann's sequence expires while its
   frame is unacknowledged. Her urgent command gets 201, but every fetch gets 409 `stale`, and she
   gets 403 for a reset. The ticket asks for this. Should a pass be run with no admin at hand?
3. **A late acknowledgement after a reset can lose a command.** A goes out on 0, the link is reset
   to 0, and SAFE_MODE goes out on 0. A's acknowledgement marks SAFE_MODE `acknowledged`, and it's
   never resent. README.md gives this limit.
4. **A restore that no fetch reveals repeats a command.** Queue DEPLOY, back up, send and
   acknowledge it, and restore. A fetch with `last_batch` 0 sends it again. README.md gives this too.
5. **The log isn't enough for README.md's steps after a restore.** Ann queues DEPLOY. Back up,
   withdraw her, and restore. The log shows that someone was withdrawn, but neither her address nor
   the command that was canceled. Unless the admin remembers who it was, her session works again and
   DEPLOY goes out after the reset. Should a withdrawal log both?
6. **An `idempotency-key` lasts a day, which neither README.md nor NOTES.md says.** A command that's
   repeated after 23 hours isn't queued again. After 25 it is, and so is a sequence, and a repeated
   reset abandons what has been sent since. NOTES.md says without a limit that such a reset isn't
   done again. Either say that it's a day, or keep the keys longer.
7. **Setting the clock back resends a stale command.** A fetch gets `stale` a minute after
   `expires_at`. Set the clock back ten minutes, and the next one resends it. NOTES.md allows this.
8. **Urgent commands can make a sequence miss its pass.** While they filled the window, an older
   sequence expired unsent. NOTES.md allows this.
9. **A request may have 256 KiB, which neither page says.** So a sequence of just eight commands,
   each with 32 arguments of 1,024 bytes, gets 413.
