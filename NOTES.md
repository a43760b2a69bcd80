# Notes

## Open questions about the spec
- **Does a valve still read closed once its connection has gone?** We say yes, until it reconnects,
  even if we cut it off for a bad message. So a shutoff can be confirmed on a report that's as much
  as 30 s old. The other way is to have a closed valve keep reporting, and say `valve_silent` if it
  stops, which would fail some shutoffs that worked.
- **What failed, if a closed valve reconnects just before the 30 s are up, or after?** We say
  `valve_not_closed`, with any last flow, though it may have had only a moment to show that it's
  closed. Giving it 10 s, and then the meter 10 s more, would put some answers off to 110 s.
- **How much may one signed-in client cost?** There's no quota. An operator may open any number of
  connections, and a device that stops reading keeps a replaced connection for a minute. Either can
  fill the server, as can a site that's too big for `ulimit -n`, or a flood of new connections. An
  operator who isn't yet connected then gets `try_later`. The other way is to keep places for
  operators, on a port of their own.
- **Is a zero reading enough if it's taken after the command, but before the valve has closed?** We
  say no, since a pipe can be still for a moment with its valve open. The meter is asked only once
  the valve reads closed.
- **Should a shutoff outlast a restart of the server?** The spec doesn't ask for a record, so nothing
  is saved. After a restart the operator asks again, and earlier replies count for nothing.
- **Should a valve that comes back after it was reported silent still be closed?** We say no. The
  operator has been told that the shutoff failed, and decides whether to ask again. But a
  command that's already on its way can't be called back, so a `valve_silent` valve may yet close.

## Rules that must always hold
1. I'm never told that the water is off unless the valve reads closed, and its own meter shows zero
   flow in a reading taken after that.
2. An old or repeated reply never confirms my request, even after a reconnection or a restart.
3. I always get an answer in good time, and if the shutoff failed it says why: the water kept
   running, the valve refused or didn't close, the valve went quiet or the meter went quiet. A
   device is never called quiet before it has had its time to answer.
4. Once I've been told how a request ended, that never changes.
5. Only an operator can shut off my water, and no device can speak for another.
6. However much one valve says, its news doesn't crowd out my other shutoffs.

## Other rules
- Any operator may shut off or watch any valve, and may have several connections at once.
- A valve has one request running at a time. A second is rejected, and its operator can watch the
  first.
- A shutoff goes on if its operator disconnects. Only a valve's latest request is remembered.
- A final status says how that request ended. The valve and meter aren't watched afterward, and the
  server never opens a valve.
- A device that isn't connected counts as quiet, and gets its message if it connects in time.
  Connecting gives it no more time, unless it's a valve that had already read closed.
- A device's time runs even while the server is held up, so a long stall can get it called quiet.
- A position report that comes before `accept` is ignored, but later ones still need a higher
  sequence.
- A valve may refuse even after it has accepted.
- Backward flow, which is negative, counts as running water.
- A name may have several tokens. One whose role isn't 1, 2 or 3 gets `bad_token`, and if a name has
  no other, the server won't start.
- A device's new connection replaces its old one.
- A client that's silent for 10 s before signing in, takes 10 s over a frame, or falls 100,000
  messages behind is disconnected. Once signed in, it may stay silent for as long as it likes.
- A client that's at fault, or replaced, is cut off straight after its goodbye, so one that's still
  sending may see only a reset.
- Stopping the server drops the shutoffs that are running, with no final status.
