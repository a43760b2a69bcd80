// A shutoff with a clock, and a supply of challenges that never repeats.
type Bench { shutoff: Shutoff, now: MonotonicTime, issued: Int = 0 }

fn challenge(number: Int) -> Challenge { uuid.Uuid { high: 0, low: u64(number) } }

fn Bench.new(draining_time: Duration = 30s) -> Bench {
  now = Clock.monotonic()
  Bench { shutoff: Shutoff(challenge(0), draining_time, now), now }
}

fn Bench.apply(edit self, event: Event) -> Bool {
  @issued += 1
  @shutoff.apply(event, @now, challenge(@issued))
}

fn Bench.wait(edit self, time: Duration) {
  @now += time
  _ = @apply(:time_passed)
}

fn Bench.reply(edit self, reply: ValveReply) -> Bool {
  @apply(:valve_replied(@shutoff.command, reply))
}

fn Bench.probe(self) -> Challenge {
  :measuring(probe) = @shutoff.stage else panic("the meter hasn't been asked")
  probe
}

fn Bench.measure(edit self, flow: Flow) -> Bool { @apply(:meter_replied(@probe(), flow)) }

fn Bench.outcome(self) -> Outcome? {
  if @shutoff.stage is :ended(outcome) { outcome } else { none }
}

// The valve has just accepted and read closed.
fn Bench.closed(draining_time: Duration = 30s) -> Bench {
  var bench = Bench(draining_time)
  expect bench.reply(:accept) and bench.reply(:position(1, :closed))
  bench
}

test "a closed valve and then zero flow confirm a shutoff" {
  var bench = Bench.closed()
  expect bench.outcome() is none
  expect bench.measure(0) and bench.outcome() == :confirmed
}

test "an acknowledgment proves nothing, and a repeat of it buys no time" {
  var bench = Bench()
  bench.wait(9s)
  expect bench.reply(:accept)
  bench.wait(9_999ms)
  expect not bench.reply(:accept) and bench.outcome() is none
  bench.wait(1ms)
  expect bench.outcome() == :valve_silent
}

test "a position doesn't count before the valve accepts, or with another challenge" {
  var bench = Bench()
  expect not bench.reply(:position(1, :closed))
  expect bench.reply(:accept)
  expect not bench.apply(:valve_replied(challenge(99), :position(1, :closed)))
  expect bench.shutoff.stage is :accepted
}

test "an old report can't close a valve whose newer one came before it accepted" {
  var bench = Bench()
  expect not bench.reply(:position(1, :closed)) and not bench.reply(:position(2, :open))
  expect bench.reply(:accept)
  expect not bench.reply(:position(1, :closed))
  expect bench.reply(:position(3, :closed))
}

test "a valve may refuse, even after it has accepted" {
  var bench = each(Bench(), Bench.closed())
  expect bench.reply(:refuse("jammed")) and bench.outcome() == :refused("jammed")
  expect not bench.reply(:accept) and bench.outcome() == :refused("jammed")
}

test "a valve that keeps reporting has a minute to close" {
  var bench = Bench()
  expect bench.reply(:accept)
  for sequence in 0..12 {
    expect bench.reply(:position(sequence, :closing))
    bench.wait(5s)
  }

  expect bench.outcome() == :valve_not_closed
}

test "a valve that reopens voids the meter's challenge, and its old report can't close it" {
  var bench = Bench.closed()
  probe = bench.probe()
  expect bench.reply(:position(2, :open))
  expect not bench.reply(:position(each(1, 2), :closed))
  expect not bench.apply(:meter_replied(probe, 0))

  expect bench.reply(:position(3, :closed))
  expect not bench.apply(:meter_replied(probe, 0))
  expect bench.measure(0) and bench.outcome() == :confirmed
}

test "a meter's challenge is good for one reading, and the valve's is good for none" {
  var bench = Bench.closed()
  probe = bench.probe()
  expect not bench.apply(:meter_replied(bench.shutoff.command, 0))
  expect bench.measure(500)
  expect not bench.apply(:meter_replied(probe, 0))
  bench.wait(1s)
  expect not bench.apply(:meter_replied(probe, 0))
  expect bench.measure(0) and bench.outcome() == :confirmed
}

test "any flow, in either direction, has thirty seconds to stop" {
  var bench = Bench.closed()
  flow = each(1, -1, Int.max_value(), Int.min_value())
  for _ in 0..30 {
    expect bench.measure(flow)
    bench.wait(1s)
  }

  expect bench.outcome() == :still_flowing(flow)
}

test "a valve's reports buy no time for a quiet meter" {
  var bench = Bench.closed()
  bench.wait(9s)
  expect bench.reply(:position(2, :closed))
  bench.wait(1s)
  expect bench.outcome() == :meter_silent
}

test "a late reading doesn't count, even if it comes before the timer" {
  var bench = Bench.closed()
  bench.now += each(10s, 1h)
  expect not bench.measure(0) and bench.outcome() == :meter_silent
}

test "reconnecting buys no time for a device that owes a reply" {
  (start, event, outcome) = each(
    (Bench(), Event.valve_connected, Outcome.valve_silent),
    (Bench.closed(), Event.meter_connected, Outcome.meter_silent),
  )
  var bench = start
  bench.wait(9s)
  expect bench.apply(event)
  bench.wait(1s)
  expect bench.outcome() == outcome
}

test "a valve that keeps reconnecting and closing can't put off the outcome" {
  var bench = Bench.closed()
  for _ in 0..6 {
    expect bench.apply(:valve_connected)
    expect bench.reply(:accept) and bench.reply(:position(1, :closed)) and bench.measure(70)
    bench.wait(5s)
  }

  expect bench.outcome() == :still_flowing(70)
}

// 27 of the 30 seconds have passed, with no reading.
fn Bench.reopened() -> Bench {
  var bench = Bench.closed()
  for sequence in 2..5 {
    expect bench.reply(:position(sequence, :open))
    bench.wait(9s)
  }

  bench
}

test "a valve that has reopened has until the thirty seconds are up, and then the meter has ten" {
  var bench = Bench.reopened()
  (last_position, time, outcome) = each(
    (Position.open, 3s, Outcome.valve_not_closed),
    (Position.closed, 10s, Outcome.meter_silent),
  )
  expect bench.reply(:position(5, last_position))
  bench.wait(time - 1ms)
  expect bench.outcome() is none
  bench.wait(1ms)
  expect bench.outcome() == outcome
}

test "after the thirty seconds, a valve that reopens or reconnects gets no other try" {
  var bench = Bench.reopened()
  expect bench.reply(:position(5, :closed))
  bench.wait(3s)
  probe = bench.probe()
  reopens = Event.valve_replied(bench.shutoff.command, :position(6, :open))
  expect bench.apply(each(reopens, Event.valve_connected))
  expect not bench.apply(:meter_replied(probe, 0)) and bench.outcome() == :valve_not_closed
}

// The valve first reads closed at 55 s, reopens at once, and has just read closed again.
fn Bench.closed_again_at(time: Duration) -> Bench {
  var bench = Bench()
  expect bench.reply(:accept)
  for second in 0..75 by 5 {
    if second == 55 { expect bench.reply(:position(second, :closed)) }
    expect bench.reply(:position(second + 1, :open))
    bench.wait(5s)
  }

  expect bench.reply(:position(75, :open))
  bench.wait(time - 75s)
  expect bench.reply(:position(76, :closed))
  bench
}

test "at ninety seconds the meter is blamed only if it has had its ten, however late the timer" {
  (closed_at, outcome) = each(
    (80s, Outcome.meter_silent),
    (80_001ms, Outcome.valve_not_closed),
    (84_999ms, Outcome.valve_not_closed),
  )
  var bench = Bench.closed_again_at(closed_at)
  bench.wait(90s - closed_at - 1ms)
  expect bench.outcome() is none
  bench.wait(each(1ms, 1h))
  expect bench.outcome() == outcome
}

test "a reading decides until ninety seconds, and not then, even if it comes before the timer" {
  (time, flow, outcome) = each(
    (89_999ms, 0, Outcome.confirmed),
    (89_999ms, 70, Outcome.still_flowing(70)),
    (90s, 0, Outcome.valve_not_closed),
    (90s, 70, Outcome.valve_not_closed),
  )
  var bench = Bench.closed_again_at(84s)
  bench.now += time - 84s
  expect bench.measure(flow) == (time < 90s)
  bench.wait(0s)
  expect bench.outcome() == outcome
}

test "a meter that has died isn't hidden by a valve that keeps reconnecting" {
  var bench = Bench.closed()
  expect bench.measure(70)
  for _ in 0..3 {
    bench.wait(9s)
    expect bench.apply(:valve_connected)
    expect bench.reply(:accept) and bench.reply(:position(1, :closed))
  }

  bench.wait(10s)
  expect bench.outcome() == :meter_silent
}

test "water is said to be running only on a reading from the last eleven seconds" {
  age = each(11s, 11_001ms)
  var bench = Bench.closed()
  for sequence in 2..4 {
    expect bench.reply(:position(sequence, :open))
    bench.wait(9s)
  }

  expect bench.reply(:position(4, :closed))
  bench.wait(12s - age)
  expect bench.measure(70)

  // The valve reopens for a moment, so the meter is never ten seconds late with a reading.
  bench.wait(6s)
  expect bench.reply(:position(5, :open)) and bench.reply(:position(6, :closed))
  bench.wait(age - 6s)
  if age == 11s {
    expect bench.outcome() == :still_flowing(70)
  } else {
    expect bench.outcome() is none
    bench.wait(16s - age)
    expect bench.outcome() == :meter_silent
  }
}

// ## Draining times

// The valve reports every second, and has just read closed for the first time.
fn Bench.first_closed_at(second: Int, draining_time: Duration) -> Bench {
  var bench = Bench(draining_time)
  expect bench.reply(:accept)
  for sequence in 0..second {
    expect bench.reply(:position(sequence, :closing))
    bench.wait(1s)
  }

  expect bench.reply(:position(second, :closed))
  bench
}

test "a pipe gets all of its draining time that comes within ninety seconds of the request" {
  (closed_at, draining_time, end) = each(
    (0, 5s, 5),
    (59, 5s, 64),
    (59, 30s, 89),
    (59, 32s, 90),
    (9, 80s, 89),
    (10, 80s, 90),
    (11, 80s, 90),
    (59, 80s, 90),
  )
  var bench = Bench.first_closed_at(closed_at, draining_time)
  for _ in closed_at..end - 1 {
    expect bench.measure(400)
    bench.wait(1s)
  }

  is_drained = each(true, false)
  bench.wait(999ms)
  if is_drained { expect bench.measure(0) }
  bench.wait(1ms)
  expect bench.outcome() == if is_drained { Outcome.confirmed } else { Outcome.still_flowing(400) }
}

test "a meter has its ten seconds, even if the pipe has less time to drain" {
  var bench = Bench.closed(each(5s, 9s, 10s))
  (flow, outcome) =
    each<(Flow?, Outcome)>((0, :confirmed), (400, :still_flowing(400)), (none, :meter_silent))
  bench.wait(9_999ms)
  expect bench.outcome() is none
  if flow is some(it) { expect bench.measure(it) }
  bench.wait(1ms)
  expect bench.outcome() == outcome
}

test "a valve that closes late and reopens for good is given up on at ninety seconds" {
  var bench = Bench.first_closed_at(55, 80s)
  for second in 55..90 {
    expect bench.reply(:position(second + 1, :open))
    bench.wait(1s)
  }

  expect bench.outcome() == :valve_not_closed
}

// The valve has 80 s to drain, and has read closed since 20 s. Its meter has just read 400.
fn Bench.last_read_at(time: Duration) -> Bench {
  var bench = Bench.first_closed_at(20, 80s)
  for _ in 20..76 {
    expect bench.measure(400)
    bench.wait(1s)
  }

  bench.wait(time - 76s)
  expect bench.measure(400)
  bench
}

test "a valve that has long been closed isn't blamed if the meter still has time at ninety seconds" {
  (read_at, timer_delay, end, outcome) = each(
    (78_500ms, 100ms, 89_600ms, Outcome.meter_silent),
    (78_980ms, 20ms, 90s, Outcome.meter_silent),
    (78_980ms, 21ms, 90s, Outcome.still_flowing(400)),
    (78_999ms, 100ms, 90s, Outcome.still_flowing(400)),
    (77s, 8s, 90s, Outcome.still_flowing(400)),
    (79_200ms, 100ms, 90s, Outcome.still_flowing(400)),
  )
  var bench = Bench.last_read_at(read_at)
  bench.wait(1s + timer_delay)
  bench.wait(end - read_at - 1s - timer_delay - 1ms)
  expect bench.outcome() is none
  bench.wait(1ms)
  expect bench.outcome() == outcome
}
