# Reviews

## 2027-01-07, of 568aa24
I found two bugs. Neither says that water is off when it isn't, or loses a hold.

### Bugs
**1. A valve that has been closed for 70 s is reported as `valve_not_closed`.**
- *Input:* `{"v1": {"meter": "m1", "drain_seconds": 80}}`. ann shuts off v1, which accepts, reports
  `closing` every 5 s, and reads closed at 20 s for good. m1 answers each `measure` at once with 400
  until 76 s, answers the next one with 400 at 78.99 s, and then says nothing.
- *Right answer:* one that points at the meter or the water, and not at the valve. By rule 3 of
  NOTES.md a failure says why, and none of the three meanings that README.md's table gives
  `valve_not_closed` fits. Nor does its "didn't stay closed long enough to be measured", since this
  valve was measured about 50 times. With the last reading at 78.5 s the answer is `meter_silent`,
  and at 79.2 s it's `still_flowing`.
- *What it did:* `valve_not_closed` with `flow` 400 at 90 s, in 19 of 20 runs. It did the same in 10
  of 10 with a draining time of 60, a valve that closes at 40 s, and a meter that takes 9.98 s over
  that last question. The reading has to fall within about 0.1 s before 79 s, so this is rare.

**2. The complaint about a bad entry garbles or cuts off a valve's name if it isn't ASCII.**
- *Input:* `{"стояк-холодной-воды-1": {"meter": "m1", "drain_seconds": 4}}`, with tokens for both.
- *Right answer:* exit with 2 and name the valve, as TICKET.md and README.md say. The name is
  allowed, and the log and the complaints about pairing print it as it's written.
- *What it did:* it exited with 2, and said

      error: --pairs: "p", at "\x5cu0441\x5cu0442\x5cu043e\x5cu044f\x5cu043a-\x5cu0445\x5cu043e\x5cu043b\x5cu043e\x5cu0434\x5cu043d\x5cu043e\x5cu0439-\x5cu0432\x5cu043e\x5cu0434\x5cu....drain_seconds": must be 5 to 80

  It says exactly the same for `стояк-холодной-воды-2`, so even decoding it doesn't tell which
  valve is meant. `Küche` comes out as `K\x5cu00fcche`, and `厨房` as `\x5cu53a8\x5cu623f`.

### For the owner to decide
I saw each of these. README.md or NOTES.md names all but the last.
- **The 90 s cut a draining time short.** With 60, a valve that closes at 50 s on a pipe that takes
  45 s to drain ends as `still_flowing`. The status doesn't say that the pipe had only 40 s. This is
  the open question in NOTES.md.
- **A short draining time can rest on a reading from its very start.** With 5, a meter that read 400
  as the valve closed and then died gave `still_flowing`. So did a meter that takes 3 s to answer,
  on a pipe that was dry after 1 s.
- **`confirmed` can rest on an old word from the valve.** One that read closed at 2 s and
  disconnected at 3 s was confirmed by a zero at 55 s. A longer draining time widens this gap.
- **A valve that connects late has almost no time.** One that connected 9.7 s after the request was
  sent `close`, and was called `valve_silent` 0.3 s later.
- **Inherited descriptors can stop a save.** Under a limit of 36, with 5 inherited, a one-pair site
  starts, and when it's full `keep_off` gets `not_saved`. With 4 it gets `held`.
- **No place is kept for an operator or a device.** Under 36, with both devices in, 16 silent
  strangers got ann `try_later`, though she got in 2 s later. A server that's full of operators also
  turns away a valve that's trying to replace its own connection.
- **The server doesn't notice if its data is changed under it.** After `holds.json` was deleted, a
  repeated `keep_off` got `held`, and a restart had no holds. After the folder was moved aside and a
  copy put in its place, a second server started on it, and saved over a hold that the first had
  just answered with `held`.

### What I tried
All of it was against the built server, in real time. Apart from the above, it did as it should.
- The ticket's cases 1 to 6, valves that bounce or close late, and slow or dead meters.
- About 50 odd pairs files, and flows such as `0.4`, `1e-400`, 2^64 and a repeated field.
- A reply from before a restart, frames that straddle packets, half a frame, a valve that floods
  the server, and two operators racing `keep_off` against `release`.
- A holds file that's empty, cut short or doubled, links to the file and the folder, a second
  server, and 60 kills while holds were being saved.
- The advised limit on descriptors for 44 sizes of site, and saving on a full server under a steady
  crowd.
- 7,460 connected pairs, the most that there was room for here, all held at once with mixed draining
  times, and then a restart. The counts of holds, outcomes and log lines were all right.

I didn't try 10,000 real pairs, callers from a public address, or a real power cut.

## 2027-01-07, a second review, of 3930634
I looked where the review above didn't, and found two more bugs. Both can leave water running that
an operator asked to shut off. Neither gives a false `confirmed`, or loses a hold after `held`. The
code hasn't changed, so the two above are still open.

### Bugs
**3. A slow disk holds up every shutoff, and gets sound devices called silent.**
- *Input:* a disk that's slow to rename a file. I made one with the line below, which spares the
  save at startup. The devices answer at once. ann sends `keep_off` for v0, and half a second later
  bob sends `shut_off` for v1, whose meter reads zero.

      strace -f -o /dev/null -e inject=renameat,renameat2:delay_enter=40s:when=2+ tmp/main ...

- *Right answer:* v1 is `confirmed` at once, and only ann's `held` waits. Rule 11 of NOTES.md says
  that a slow or failing disk never delays or prevents a shutoff, and README.md says the same. That
  is what happened when I delayed each sync by 10 s instead.
- *What it did:* bob waited for the disk. With delays of 3, 12, 40 and 100 s, his answer took 2.5,
  11.5, 39.5 and 99.5 s, and the last also breaks the 90 s of rule 3. With 40 and 100, a shutoff of
  v2 that was already running ended as `meter_silent`, though its meter had answered every question
  and its pipe was dry after 5 s.
- *With a disk that fails slowly* (`error=EIO:delay_enter=12s`), one `keep_off` did lasting harm.
  After its `not_saved`, bob asked four times in a row to shut off a sound valve that takes 2 s to
  close. Each ended as `valve_silent` after 13 s.

**4. On a slow link, an operator's commands wait for minutes behind her own news, with no warning.**
- *Input:* 2,000 connected pairs with plain meter names. Each valve closes at once, and each meter
  reads between 380 and 420, differently each time. ann sends `keep_off` for all of them at once on
  one connection, and reads without a pause at 125,000 bytes a second (1 Mbit/s).
- *Right answer:* every valve is sent `close` and held, even if her news lags. Her commands had all
  reached the server's machine, and she broke no limit in README.md or NOTES.md. Rule 3 promises an
  answer within 90 s. When she read at full speed, all 2,000 were commanded in 0.1 s.
- *What it did:* it commanded 1,606 valves in 2 s, and only 9 more in the next five minutes. The
  other 385 had no `close`, hold, `rejected` or line in the log, and she got no `goodbye`. In another
  run, her `ping` had no `pong` after 60 s. She hung up then, and the 410 commands that were left
  were never carried out.
- *Other ways to see it:*
  - With `shut_off`, and pipes that all drain in 20 s, a third of the valves waited over 30 s for
    their `close`, and the last 48 s. With 7,000 such pairs at 10 Mbit/s, the last waited 12 s.
  - One later command waits too. ann held 500 leaking valves that have 80 s to drain, read at 16,000
    bytes a second, and 45 s later sent `shut_off` for another valve. It got its `close` after
    173 s. One that bob asked for at the same moment got it at once.

### For the owner to decide
I saw each of these. README.md or NOTES.md names the first four.
- **A valve that tries to say it has reopened can still be `confirmed`.** It read closed, and then
  reported `opening`, or `open` with an extra field, and was cut off. A later zero confirmed the
  shutoff, and the log said nothing of the bad message.
- **A full disk keeps the server from starting,** so nothing can be shut off, though its holds can
  be read. I stood in for one with a limit of 0 on the size of files.
- **A refusal with a reason of over 500 bytes ends as `valve_silent`.** 251 Russian letters do it.
- **A stalled server blames a meter that it never asked.** Stopping it for 35 s between two readings
  gave `meter_silent`.
- **A log on a slow disk holds up shutoffs too.** With standard error in a file, one write of 12 s
  delayed bob's by 11.7 s. That's the library's way of logging, but rule 11 makes no exception.
- **An operator who stops reading can be cut off long before she's 100,000 messages behind.** With
  about 50,000 due, she lost nothing in a pause of 30 s, but was reset with no `goodbye` in 135 s.
- **An operator who doesn't wait for replies isn't always served.** One who closes only her sending
  side gets no outcome and no `held`, though the hold is placed. One who sent 3,000 `shut_off`s and
  hung up had 363 carried out. With 200, all were.
- **The server starts with no operator in the tokens file,** and then nobody can shut anything off.

### What I tried
All of it was against the built server. Apart from the above, it did as it should.
- 23 odd tokens files, including shared tokens, hashes, Windows line ends and names that aren't
  ASCII, with a restart after each hold. A hash doesn't work as a token.
- Saves that fail and then recover, slow syncs, and a log that's full or that nobody reads.
- SIGTERM, SIGINT and SIGHUP during a run of `keep_off`s. Each hold that got `held` was on the disk.
- Files for 10,000 pairs with 64-byte names, which are read in 0.1 s. With 10,000 such holds,
  listing takes 0.1 s and a save 8 ms. Holds files that repeat a valve or have no list.
- 30,000 connections that sign in and reset, which left no descriptors open and under 5 MB in use.

The slow disk and the slow link were both simulated, the link by pacing a client's reads on the
loopback address. I didn't try 10,000 connected pairs, a public address or a real power cut.
