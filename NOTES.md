# Notes

## Open questions for the owner
- **Does an acknowledgement cover earlier frames too?** The spec doesn't say. Here it covers only
  the frame that it names, since guessing otherwise could show a lost command as received. If the
  spacecraft acknowledges cumulatively, the control machine posts each counter that's covered.
- **Should the desk ever give up on a frame?** Here it never does, because the spacecraft would be
  left with a gap in its counters. A frame that's never acknowledged is offered on every pass, and
  holds up the queue once the window has filled behind it.
- **Who approves an operator?** Here an admin approves an address, before its owner enrols.

## What must always hold
1. No more than the window's size of frames are ever unacknowledged at once.
2. No frame goes out ahead of one with a lower counter, and a resent frame keeps its counter.
3. An acknowledgement applies only to the frame that it names inside the current window, with
   counters wrapping modulo 65536.
4. An acknowledged frame is never sent again.
5. A command that I queued is never lost or altered. Unless it's canceled before it's sent, it's
   offered until it's acknowledged.
6. Every send and resend is recorded, with its counter and who queued it.
7. Only approved operators who confirmed their address queue commands, and only the antenna's key
   fetches frames or acknowledges them.
