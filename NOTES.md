# Notes

## Rules that must always hold
1. I'm never told that the water is off unless the valve reads closed, and its own meter shows zero
   flow in a reading taken after that. A valve that has since been cut off for what it sent no
   longer reads closed.
2. Each `confirmed` rests on its own request's evidence alone. An old or repeated reply never
   confirms my request, even after a reconnection or a restart.
3. My answer is sent within 90 seconds, and if the shutoff failed it says why: the water kept
   running, the valve refused or didn't close, the valve went quiet or the meter went quiet. A
   device is never called quiet before it has had its time to answer, and `valve_not_closed` never
   blames a valve that has read closed for the last 10 s.
4. Once I've been told how a request ended, that never changes.
5. Only an operator can shut off my water, and no device can speak for another. The server never
   starts a request by itself for a valve that isn't held.
6. However one valve or meter behaves, I can still sign in and shut off another pipe, and its news
   doesn't crowd out my other shutoffs. A valve's draining time affects that valve alone.
7. Once I'm told `held`, only an operator's `release` ends the hold, even across a crash. While the
   server runs, that valve, if it's in the pairs file, never goes more than 60 s (and the timer's
   100 ms) without a request running.
8. While the server runs, no shutoff is delayed or prevented by the saving of a hold, however slow
   or bad the disk is, and my unread news never delays a shutoff's commands and measurements.
9. A server that starts has room for every device and 16 more connections, and can save a hold
   while it's full.

## Other rules
These are the ones that neither SPEC.md nor README.md gives.

### Requests
- Any operator may shut off or watch any valve.
- A valve has one request running at a time. A second is rejected, and its operator can watch the
  first. Only a valve's latest request is remembered.
- A shutoff goes on if its operator disconnects.
- The valve and meter aren't watched after a request has ended, unless the valve is held. The server
  never opens a valve.
- Stopping the server drops the shutoffs that are running, with no final status.

### What devices say
- A position report that comes before `accept` is ignored, and so is a held valve's `closed` after
  `confirmed`. Later reports still need a higher sequence than those.
- A valve may refuse even after it has accepted. A reason of over 500 bytes is a bad message, so
  that refusal is lost, and the valve counts as quiet.
- Backward flow, which is negative, counts as running water.

### Time and blame
- A device that isn't connected counts as quiet, and gets its message if it connects in time.
  Connecting gives it no more time, unless it's a valve that had already read closed.
- A valve with no hold that comes back after `valve_silent` isn't sent the command. But one that's
  already on its way can't be called back, so that valve may yet close.
- A closed valve that reconnects, or is cut off for what it sent, too late to show again that it's
  closed gives `valve_not_closed`. The 10 s to come back don't extend the draining time.
- Any other device that's cut off counts as one whose connection dropped. So does a closed valve
  that gets `too_slow`, as for half a frame, and it still counts as closed until it reconnects.
- A device's time runs even while the server is held up, so a long stall can get it called quiet.
- A status doesn't say whether the 90 s cut a draining time short, so a pipe that would have drained
  may be called `still_flowing`.

### Holds
- `keep_off` and `release` are saved and answered in the order they came. Other messages, including
  `holds`, don't wait for them, and `holds` lists a hold only once it's saved.
- The server may start requests for a hold that then gets `not_saved`, and a hold goes on starting
  them until its release is saved.
- A `keep_off` or `release` that has had no reply when the server stops may or may not have been
  saved.
- A device that connects while a request is running belongs to that request, and doesn't bring a
  hold's next one forward.
- A hold doesn't keep a draining time. Its requests use the one in the pairs file at startup.
- Listing the holds doesn't follow them, and nor does `shut_off`.
- `watch` and `shut_off` get `unknown_valve` for a held valve that has left the pairs file.

### Signing in
- A name may have several tokens. One whose role isn't 1, 2 or 3 gets `bad_token`, and if a name has
  no other, the server won't start.
- A public address may try 30 wrong tokens, and then one every 2 s. Beyond that it gets `try_later`.
  A token of 16 bytes or more is always checked, and private addresses aren't limited.
- An operator may have any number of connections at once. A device's new connection replaces its old
  one, which gives up its place at once, but a full server turns the new one away.

### Slow clients, and how a connection ends
- A client that's silent for 10 s before signing in, or takes 10 s over a frame, is disconnected.
  Once signed in, it may stay silent for as long as it likes.
- A device that leaves its buffers full of unread messages isn't heard until it reads.
- A client that reads nothing for a minute or two while its buffers are full is reset, with no
  goodbye, even if it's far fewer than 100,000 messages behind.
- Replies count toward an operator's 100,000 as soon as her commands arrive, so many `holds` at once
  can pass it on any link. She then gets only what was already on its way, and `too_slow`.
- An operator who closes only her sending side gets the replies that are ready by then. She gets no
  later outcome or `held`, though the shutoff and the hold go ahead.
- A client that's at fault, or replaced, is cut off straight after its goodbye, so one that's still
  sending may see only a reset. The server doesn't wait to say it to a device, so one that has left
  its buffers full of unread messages misses it.

### Starting
- The server starts even if the tokens file has no operator, and then nobody can shut anything off.
- An entry in the pairs file that repeats a field is refused, like one with a third.
- The check for room counts every place, though one public address can't have them all.

### The data folder
- A second server waits 5 s for a folder that's in use, before it gives up.
- A full disk keeps the server from starting, even though its holds can be read.
- A save that finds no free file descriptor, as when a crowd is being turned away, waits up to 5 s
  for one before it gives `not_saved`.
- The server doesn't notice if its data is changed under it. If `holds.json` is deleted, a repeated
  `keep_off` still gets `held`, and a restart before the next save has no holds. If the folder is
  replaced by a copy, a second server can start on that, and save over the first one's holds.
