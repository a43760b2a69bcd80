# Reviews

## 2027-01-07, of 568aa24
I found two bugs. Neither says that water is off when it isn't, or loses a hold.

### Bugs
**1. A valve that has been closed for 70 s is reported as `valve_not_closed`.**
- *Input:* `{"v1": {"meter": "m1", "drain_seconds": 80}}`. ann shuts off v1, which accepts, reports
  `closing` every 5 s, and reads closed at 20 s for good. m1 answers each `measure` at once with 400
  until 76 s, answers the next one with 400 at 78.99 s, and then says nothing.
- *Right answer:* one that points at the meter or the water, and not at the valve. By rule 3 of
  NOTES.md a failure says why, and none of the three meanings that README.md's table gives
  `valve_not_closed` fits. Nor does its "didn't stay closed long enough to be measured", since this
  valve was measured about 50 times. With the last reading at 78.5 s the answer is `meter_silent`,
  and at 79.2 s it's `still_flowing`.
- *What it did:* `valve_not_closed` with `flow` 400 at 90 s, in 19 of 20 runs. It did the same in 10
  of 10 with a draining time of 60, a valve that closes at 40 s, and a meter that takes 9.98 s over
  that last question. The reading has to fall within about 0.1 s before 79 s, so this is rare.

**2. The complaint about a bad entry garbles or cuts off a valve's name if it isn't ASCII.**
- *Input:* `{"стояк-холодной-воды-1": {"meter": "m1", "drain_seconds": 4}}`, with tokens for both.
- *Right answer:* exit with 2 and name the valve, as TICKET.md and README.md say. The name is
  allowed, and the log and the complaints about pairing print it as it's written.
- *What it did:* it exited with 2, and said

      error: --pairs: "p", at "\x5cu0441\x5cu0442\x5cu043e\x5cu044f\x5cu043a-\x5cu0445\x5cu043e\x5cu043b\x5cu043e\x5cu0434\x5cu043d\x5cu043e\x5cu0439-\x5cu0432\x5cu043e\x5cu0434\x5cu....drain_seconds": must be 5 to 80

  It says exactly the same for `стояк-холодной-воды-2`, so even decoding it doesn't tell which
  valve is meant. `Küche` comes out as `K\x5cu00fcche`, and `厨房` as `\x5cu53a8\x5cu623f`.

### For the owner to decide
I saw each of these. README.md or NOTES.md names all but the last.
- **The 90 s cut a draining time short.** With 60, a valve that closes at 50 s on a pipe that takes
  45 s to drain ends as `still_flowing`. The status doesn't say that the pipe had only 40 s. This is
  the open question in NOTES.md.
- **A short draining time can rest on a reading from its very start.** With 5, a meter that read 400
  as the valve closed and then died gave `still_flowing`. So did a meter that takes 3 s to answer,
  on a pipe that was dry after 1 s.
- **`confirmed` can rest on an old word from the valve.** One that read closed at 2 s and
  disconnected at 3 s was confirmed by a zero at 55 s. A longer draining time widens this gap.
- **A valve that connects late has almost no time.** One that connected 9.7 s after the request was
  sent `close`, and was called `valve_silent` 0.3 s later.
- **Inherited descriptors can stop a save.** Under a limit of 36, with 5 inherited, a one-pair site
  starts, and when it's full `keep_off` gets `not_saved`. With 4 it gets `held`.
- **No place is kept for an operator or a device.** Under 36, with both devices in, 16 silent
  strangers got ann `try_later`, though she got in 2 s later. A server that's full of operators also
  turns away a valve that's trying to replace its own connection.
- **The server doesn't notice if its data is changed under it.** After `holds.json` was deleted, a
  repeated `keep_off` got `held`, and a restart had no holds. After the folder was moved aside and a
  copy put in its place, a second server started on it, and saved over a hold that the first had
  just answered with `held`.

### What I tried
All of it was against the built server, in real time. Apart from the above, it did as it should.
- The ticket's cases 1 to 6, valves that bounce or close late, and slow or dead meters.
- About 50 odd pairs files, and flows such as `0.4`, `1e-400`, 2^64 and a repeated field.
- A reply from before a restart, frames that straddle packets, half a frame, a valve that floods
  the server, and two operators racing `keep_off` against `release`.
- A holds file that's empty, cut short or doubled, links to the file and the folder, a second
  server, and 60 kills while holds were being saved.
- The advised limit on descriptors for 44 sizes of site, and saving on a full server under a steady
  crowd.
- 7,460 connected pairs, the most that there was room for here, all held at once with mixed draining
  times, and then a restart. The counts of holds, outcomes and log lines were all right.

I didn't try 10,000 real pairs, callers from a public address, or a real power cut.
