# Leak valve server

When a pipe bursts, this TCP server lets a building manager shut off the water from afar, and know
whether that worked. She signs in as an *operator* and asks for a shutoff. The server commands the
*valve*, and once that reads closed, it asks a separate *meter* on the same pipe whether water is
still flowing. She can also place a *hold*, and the server then keeps asking until it's released.

## What you can rely on

- **You're told that the water is off only on fresh evidence.** The valve has to read closed, and
  then its own meter has to show zero flow. An old or repeated reply doesn't count.
- **While the server runs, every shutoff ends within 90 seconds, and a failure says why.** You learn
  whether the water kept running, the valve refused or didn't close, or a device went quiet.
- **Only an operator can ask for a shutoff,** and no device can speak for another.
- **Once you're told `held`, the hold lasts until an operator releases it,** even if the server
  crashes or loses power.

The server's rules for these are proved. Checking tokens, running the timer, delivering messages and
saving to the disk are only tested, and the server can't tell if a device lies.
[What's proved](#whats-proved) and [What's only tested](#whats-only-tested) give the details.

## Try a shutoff

Build the server, and start it on the demo's site, which has one valve. It prints
`listening on 127.0.0.1:7400`, and runs until you stop it.

    stet build
    tmp/main --listen 127.0.0.1:7400 --tokens demo/tokens --pairs demo/pairs.json --data data

In another terminal, run this script. It plays the operator ann, the valve riser and its meter.

    python3 demo/play.py 7400 works

It prints what each of them sends (`->`) and is sent (`<-`). Here `R` stands for the request's
random id, `T` for its time, and `C1` to `C4` for the random *challenges* that replies have to echo.

```
        ann -> {"type":"hello","token":"demo-token-for-ann"}
        ann <- {"type":"welcome","name":"ann","role":"operator"}
      riser -> {"type":"hello","token":"demo-token-for-riser"}
      riser <- {"type":"welcome","name":"riser","role":"valve"}
riser-meter -> {"type":"hello","token":"demo-token-for-riser-meter"}
riser-meter <- {"type":"welcome","name":"riser-meter","role":"meter"}
        ann -> {"type":"shut_off","valve":"riser"}
        ann <- {"type":"started","valve":"riser","request":"R"}
        ann <- {"type":"status","valve":"riser","request":"R","requested_at":"T","state":"commanded","final":false}
      riser <- {"type":"close","challenge":"C1"}
      riser -> {"type":"accept","challenge":"C1"}
        ann <- {"type":"status","valve":"riser","request":"R","requested_at":"T","state":"accepted","final":false}
      riser -> {"type":"position","challenge":"C1","sequence":0,"position":"closing"}
        ann <- {"type":"status","valve":"riser","request":"R","requested_at":"T","state":"closing","final":false}
      riser -> {"type":"position","challenge":"C1","sequence":1,"position":"closed"}
riser-meter <- {"type":"measure","challenge":"C2"}
riser-meter -> {"type":"reading","challenge":"C2","flow":9000}
        ann <- {"type":"status","valve":"riser","request":"R","requested_at":"T","state":"measuring","final":false}
        ann <- {"type":"status","valve":"riser","request":"R","requested_at":"T","state":"measuring","final":false,"flow":9000}
riser-meter <- {"type":"measure","challenge":"C3"}
riser-meter -> {"type":"reading","challenge":"C3","flow":400}
        ann <- {"type":"status","valve":"riser","request":"R","requested_at":"T","state":"measuring","final":false,"flow":400}
riser-meter <- {"type":"measure","challenge":"C4"}
riser-meter -> {"type":"reading","challenge":"C4","flow":0}
        ann <- {"type":"status","valve":"riser","request":"R","requested_at":"T","state":"confirmed","final":true,"flow":0}
```

The meter is asked once a second while the pipe drains, and its zero confirms the shutoff. To see
one fail, try `refuses`, `leaks`, `valve-quiet` or `meter-quiet` in place of `works`. The last three
take between 10 s and a little over 30 s.

## Setting up your own site

The server reads two files and a folder, and only as it starts.

**The tokens file** has a line for each client, with its name (up to 64 bytes), its role (1
operator, 2 valve, 3 meter) and its token. This is the demo's:

    ann 1 demo-token-for-ann
    riser 2 demo-token-for-riser
    riser-meter 3 demo-token-for-riser-meter

Make each real token from 16 random bytes. In place of the token, a line may have `sha256:` and the
token's hash in hex.

**The pairs file** is a JSON object that gives each valve's meter, for up to 10,000 valves. Every
valve and meter has to be in exactly one pair, or the server won't start. In place of the meter's
name, a valve may have an object that also gives its *draining time*, which is how long the water
may go on flowing once the valve has closed:

    {"v1": {"meter": "m1", "drain_seconds": 60}, "v2": "m2"}

Both fields are required, and no others are allowed. `drain_seconds` is a whole number from 5 to 80,
with no point or exponent, and a plain name means 30. For any other entry, the server exits with 2
and gives the valve's whole name in plain UTF-8, however the file spells it.

**The data folder** has the holds, in `holds.json`, and is made if it's missing. Nothing else is
saved, so a restart forgets every request. The server exits with 2 if it can't read that file or
save it, or if another server is using the folder.

Before you depend on the server, read [Running it for real](#running-it-for-real).

## The protocol

A frame is a four-byte big-endian size, and then that many bytes of JSON, 4,096 at most. Its `type`
names the message. Every field below is required, and no others are allowed.

| From | Message | Meaning |
|-|-|-|
| anyone | `hello` token | Comes first. The reply is `welcome` with a name and a role. |
| anyone | `ping` | The reply is `pong`. Use it to notice a dead connection. |
| operator | `shut_off` valve | The reply is `started` with the valve and a request id. A `status` follows for each step. |
| operator | `watch` valve | The reply is the `status` of the valve's latest request, and more follow until it ends. |
| operator | `keep_off` valve | Places a hold. The reply is `held` with `valve`, `by` and `since`, and a repeat keeps the first of those. It also acts as `shut_off`, or as `watch` if a request is running, and those replies come first. |
| operator | `release` valve | Ends a hold, whoever placed it. The reply is `released` with `valve` and `by`. A running request goes on, and the valve isn't opened. |
| operator | `holds` | The reply is a `held` for each, in byte order of valve, followed by the `status` of that valve's latest request if it has one. Last comes `end_of_holds` with `count`. |
| server | `close` challenge | Tells a valve to close, or to report that it already has. |
| valve | `accept` challenge | The valve will close. |
| valve | `refuse` challenge, reason | It won't. The reason is text of up to 500 bytes. |
| valve | `position` challenge, sequence, position | Follows `accept`. The position is `open`, `closing` or `closed`. The sequence is an integer, higher than in any earlier report for that challenge. |
| server | `measure` challenge | Asks a meter for one reading, which it has to take after this arrives. |
| meter | `reading` challenge, flow | The flow is in whole milliliters a minute. Round away from zero, since only 0 confirms. |
| server | `ignored` challenge | A device's reply was old, repeated, late or out of turn. |
| server | `rejected` valve, reason | The reason is `unknown_valve`, `already_running`, `no_request`, `not_held` or `not_saved`. |
| server | `goodbye` reason | The connection is closing: `bad_message`, `too_long`, `too_slow`, `not_signed_in`, `bad_token`, `not_allowed`, `replaced`, `try_later` or `shutting_down`. |

### How a shutoff goes

A `status` has `valve`, `request`, `requested_at`, `state` and `final`. It also has `flow` once the
meter has answered, and `reason` if the valve refused. The state goes through `commanded`,
`accepted`, any `open` or `closing`, and `measuring`. If it changes more than 20 times in a burst,
watchers get only the latest, once a second. The final one is sent at once, and is among these:

| State | Meaning |
|-|-|
| `confirmed` | The valve read closed, and then its meter showed zero flow. |
| `still_flowing` | Water was still running when the draining time was up, by a reading from the last 11 s, or by the last one at 90 s (see below). |
| `refused` | The valve refused. |
| `valve_not_closed` | The valve didn't read closed within 60 s of the request, no longer did when the draining time was up, or closed again too late to be measured. It's never said of one that has read closed for the last 10 s. |
| `valve_silent` | The valve owed a reply for 10 s. It has to report at least that often until it's closed. |
| `meter_silent` | The meter owed a reading for 10 s. |

### Time limits

The draining time counts from when the valve first reads closed. **It's up 90 s after the request at
the latest,** so a valve with 80 s gets all of them only if it closes within 10 s.

If it's up with the valve closed but no reading from the last 11 s, the meter still has the rest of
its 10 s, and its answer decides. A valve that reopens or reconnects in that time ends the shutoff
as `valve_not_closed`. If the meter still has time left 90 s after the request, it isn't called
silent:
- If the valve has read closed without a break since 80 s, the shutoff ends as `still_flowing`, on
  the meter's last reading. Unless the server was held up, that's at most 11.1 s old.
- Otherwise it ends as `valve_not_closed`, since the valve didn't stay closed long enough to be
  measured.

The timer looks at these limits every 100 ms, so the news may follow one by that much.

### Challenges

A challenge is a random UUID. The meter gets its own, only once the valve reads closed, and a new
one a second after each reading that shows flow. A device that connects during a shutoff gets a new
challenge, which voids its old one, and a valve then starts again from `accept`. Only a meter's
newest challenge counts, and a valve that bounces can bring several at once, so a slow meter should
skip to the last.

A valve that reads closed and is cut off with `bad_message`, `too_long` or `not_allowed` may have
been trying to say that it had reopened. So its shutoff goes on as if it had reconnected: the state
is `commanded` again, neither its word nor the meter's challenge counts, and it has 10 s to come
back and accept. A valve whose connection just drops still counts as closed, and a request that has
ended isn't affected.

### Slow links

An operator's commands are carried out as they reach the server, in order, however far behind her
news is. The news itself can lag, so **a slow link can deliver an outcome after the 90 seconds.** A
connection that falls 100,000 messages behind gets `too_slow`, and nothing more that it sends is
carried out. **If you hang up, or are cut off, a command with no reply yet may or may not have been
carried out.** Check with `watch` or `holds`, or send it again.

## Holds

When a held valve has no request running, the server starts an ordinary one at the first of these:
- 30 s after the last one failed, or 60 s after it was confirmed.
- The valve or its meter connects.
- After `confirmed`, the valve reports `open` or `closing`, with its newest challenge and a higher
  sequence.

But it waits until 5 s after the last one began. The timer starts these, so they may be 100 ms late.
An operator's request never waits, and takes the place of the one that was due. At startup, each
held valve gets a request at once. A hold whose valve has left the pairs file is logged, listed and
can be released, but starts nothing.

A connection that sends `keep_off`, or `watch` for a held valve, gets the statuses of all of that
valve's requests until it's sent `released`. Only an operator who asked for a request gets
`started`.

`held` and `released` are sent once the change would survive a crash. No shutoff waits for that,
whichever step of the save is slow, and a hold is already in force while it's being saved. **After
`not_saved`:**
- The running server is as it was before the change. A rejected `keep_off` has its shutoff, but
  leaves no new hold, so nobody will ask again. After a rejected `release`, a hold goes on.
- The disk may have the change or not, so a restart could bring it into effect. The server tries
  every second to put the disk right, and the doubt ends with its first good save.
- To be sure, send the message again until the reply is something else, and check `holds` after a
  restart.

## Running it for real

**Nothing is encrypted,** so keep the server on a private network or behind a TLS tunnel.

**Send the log through a pipe.** It goes to standard error, and has each request, who or which hold
started it and its outcome, and who placed and released each hold. The server waits for each write
to a file, so a log file on a slow disk holds up every shutoff. It never waits for a pipe:

    tmp/main --listen 127.0.0.1:7400 --tokens demo/tokens --pairs demo/pairs.json --data data 2>&1 |
      cat >> server.log

If the pipe's reader falls about 1 MB behind, lines are dropped, and the log says how many.

**Allow enough file descriptors.** The server needs room for a connection from every valve and
meter, and 16 more. Otherwise it exits with 1 before it listens, and says how to get more. Set the
hard limit (`ulimit -Hn`) to twice the connections that you need, and at least 36. Make that three
times if they all come from one public address, which is never allowed to fill the server.

Connections can have up to three quarters of that limit, whatever the soft limit is, and always
leave 18 for saving and the server's other work. The check doesn't count any descriptors that the
server inherits, beyond the standard three, so even two of those can keep a full server from saving
a hold. No places are kept for operators, so a flood of connections from the network can still get
an operator `try_later`.

## What's proved

`stet prove` shows that these hold whatever the clients send, and in whatever order. The claims
about one request are in src/request.stet and src/shutoff.stet, in the words of src/history.stet.
Those about the server around it are in src/hub.stet, src/talk.stet and src/site.stet.

**`confirmed` rests on fresh evidence.**
- It takes a zero reading, the first to answer its challenge. From the making of that challenge
  until the reading, the valve's newest report for its latest command said closed, neither device
  reconnected, and the valve wasn't cut off for what it sent. The valve needn't still be connected.
- Each challenge is newly drawn from the random source, and a new request starts with no evidence
  from the last, whoever started it.
- While a device still has time to answer, a reply with any other challenge changes nothing at all,
  and nor does a position report that's no newer than the last.

**A request ends on time, and you're given its true outcome.**
- It ends with the one outcome that the rules above give, including the draining time and the 10, 60
  and 90 second limits. A timely zero does confirm it, and a timely refusal does end it.
- It's over by the first event or timer that comes after a limit has run out, and so by the first
  that comes 90 seconds after the request. Its outcome never changes.
- The rules of a shutoff (src/shutoff.stet) never panic.
- When it ends, its status is handed to the outgoing queue of each of its watchers.
- Each status that's queued names a valve's latest request. It's final only once that has ended, and
  then gives that request's outcome.

**Nothing is blamed unfairly.**
- No device is called silent until a reply has been due from it for 10 seconds, counting any time
  that it wasn't connected. A reading is due a second after the last one, even if the timer hasn't
  yet asked for it.
- A valve that has read closed for the last 10 seconds is never called `valve_not_closed`. If the
  timer comes after the 90 seconds, those are the last 10 of the 90.
- Water is `still_flowing` only once the whole draining time has passed since the valve first read
  closed. The 90 seconds can cut that time short, but only if it's over 30 seconds.
- `still_flowing` rests on a reading that wasn't zero, and came at most 11 seconds before the
  draining time was up. With a short draining time, that may be the very first reading. An older one
  counts only at 90 seconds, if the valve has been closed for 10 and the meter still has time.

**Each client acts only for itself.**
- A client acts only under the name and role that the token check gave for it, and only once the
  throttle on guesses has let it in.
- The only messages that start a request are an operator's `shut_off` and `keep_off`. They do start
  one if the connection isn't over, and the valve is known and has none running.
- Each valve keeps the meter and the draining time that were read for it at startup. All of its
  requests have that time, including a hold's.
- A device's replies reach its own valve's shutoff and no other. So does the news that it has
  connected, or that a valve is being cut off for what it sent.
- Nothing that a connection says affects a request once the server has marked it as over.

**A hold lasts, and keeps asking.**
- Only an operator's own `keep_off` or `release` is queued to be saved. While the server runs, a
  saved hold stays as it is until a release of its valve is reported as saved.
- If a change is reported as not saved, the only reply that it can get is `rejected`.
- A held valve's next request is due no later than 30 seconds after the last one fails or 60 seconds
  after it's confirmed, and never within 5 seconds of its start. What the devices do in between
  never changes the last one's status.
- The server starts a request by itself only for a valve that's in the pairs file, has none running,
  and has a hold that's saved or marked as being saved. When the timer gets to a valve with a saved
  hold 60 seconds after its last request ended, it does start one.

**Where the proofs stop.** They start once the files have been read, a message parsed and a token
checked, and they stop at a client's outgoing queue. They don't cover the disk, or that the timer
runs. A panic outside the rules of a shutoff isn't ruled out: it drops its change and ends that
connection, or the whole server if it's in the timer or the task that saves. That no challenge is
used twice rests on 122 random bits. The server can't tell if a device lies, or answers a new
challenge with an old measurement.

## What's only tested

`stet test --scripts` checks the rest by example. Most tests run the real server on a simulated
network, disk and clock (src/main.tests and src/scenarios), and the scripts in test/ run the built
program.

**Starting and signing in.** Tests show that the two files and the data folder are read correctly,
and that a client's token is found in them. They show that no token is sent back or logged, and that
the throttle slows an address's guesses. They also show that the server starts only on a site that
it has room for, and that the limit it advises works.

**Messages.** Tests cover the frames and their JSON, and which messages get a client cut off. They
show that the timers run, that each challenge is sent to the right device, and that queued messages
reach the right connection in order. They also check who counts as a watcher, the states before the
final one, and how fast those are sent.

**Connections.** Tests show that the server marks the right connections as over, such as one that's
been replaced, and that it behaves as described across a restart. A client that's told goodbye gives
up its place, and so does a device's replaced connection, even if it isn't reading. An operator's
commands don't wait for her unread news, and that news has its limit. slow/slow_link.py, which is
run by hand, tries this with 2,000 leaking valves at 1 Mbit/s.

**Holds.** Tests show that the timer finds each hold that's due, and that the server notices what a
held valve's devices do after its request has ended. They check which of those connections and
reports bring the next request forward, who follows a hold, and that a rejected `keep_off` leaves no
hold behind.

**The disk.** Tests show that each change is saved and truly reported, so that holds outlast
crashes, power cuts and a bad disk. A full server can save a hold, even with a crowd being turned
away. To show that no shutoff waits for a save, scripts hang each of its system calls in turn with
strace. Those are skipped where strace can't run.

**Large sites.** One test runs 10,000 shutoffs at once. A script holds every valve of a large site
at once, with a third as many valves as the machine has file descriptors, up to 10,000.

**Generated events.** Two kinds of test play generated events against the whole server. One
(src/scenarios/witness.tests) knows only what would be false comfort. The other
(src/scenarios/against_model.tests) has two operators and two pairs, with refusals, watchers, holds,
draining times, bad messages, disconnections and restarts. In each turn of 0.9 s, it compares every
message with what a plain model says (src/model.tests).

The size of each frame that the server sends is checked at run time.
