// The time that the pairs file gives each pipe to drain.
import tasks
import server/scenarios { close, kill, start }
import ../clients {
  accept, challenge_in, field, frame, position, reading, receive, send, send_bytes, shut_off,
  sign_in, sign_in_on, story, watch,
}
import ../setup { set_draining_time, with_server }
import ../steps { command_at, expect_ending_at, hold_riser, play_meter, wait_until }

with scenarios

fn restart_with_draining_time(seconds: Int) {
  kill()
  set_draining_time(seconds)
  start([])
}

// Has ann shut off a riser with this draining time. The scenario gets the time that she asked.
fn with_draining_time(seconds: Int, scenario: fn(MonotonicTime)) {
  with_server(() => {
    restart_with_draining_time(seconds)
    sign_in(["ann", "riser", "riser-meter"])
    began = Clock.monotonic()
    expect story(send("ann", shut_off("riser"))) == "started, commanded"
    scenario(began)
  })
}

// Has a valve accept its command, and report each position at its second.
fn play_valve(valve: Str, began: MonotonicTime, reports: [(Int, Str)]) {
  command = challenge_in(receive(valve), "close")
  expect send(valve, accept(command)) == []
  for (second, reads) in reports {
    wait_until(began + 1s * second)
    expect send(valve, position(command, second, reads)) == []
  }
}

// Has the riser make these reports while its meter reads 400, until it ends at this second.
fn expect_leak(began: MonotonicTime, reports: [(Int, Str)], end: Int, ending: Str) {
  _ = tasks.all(
    () => play_valve("riser", began, reports),
    () => play_meter("riser-meter", "400", until: began + 1s * end),
    () => expect_ending_at(began + 1s * end, ending),
  )
}

fn every_five_seconds(from: Int, until: Int, reads: Str) -> List<(Int, Str)> {
  List.filled_by((until - from).ceil_div(5), i => (from + 5 * i, reads))
}

test "a valve's draining time is its own, and a plain name's is thirty seconds" {
  with_draining_time(60, began => {
    sign_in(["garden", "garden-meter"])
    expect story(send("ann", shut_off("garden"))) == "started, commanded"
    _ = tasks.all(
      () => tasks.map(["riser", "garden"], valve => {
        play_valve(valve, began, [(2, "closed")])
        play_meter("{valve}-meter", "400", until: began + 47s)
        play_meter("{valve}-meter", "0", until: began + 48300ms)
      }),
      () => {
        expect_ending_at(began + 32s, "still_flowing 400!")
        wait_until(began + 46900ms)
        expect receive("ann") == []
      },
    )

    ending = receive("ann")
    expect story(ending) == "confirmed 0!" and field(ending[0], "valve") == "riser"
  })
}

test "water is said to keep running when its valve's draining time is up" {
  (seconds, end) = each((5, 7), (30, 32), (60, 62), (80, 82))
  with_draining_time(
    seconds,
    began => expect_leak(began, [(2, "closed")], end, "still_flowing 400!"),
  )
}

test "a draining time counts from when the valve first reads closed" {
  with_draining_time(60, began => {
    (later, ending) = each<(List<(Int, Str)>, Str)>(
      ([(40, "open"), (45, "closed")], "still_flowing 400!"),
      (every_five_seconds(40, 62, "open"), "valve_not_closed 400!"),
    )
    expect_leak(began, [(2, "closed")] + later, 62, ending)
  })
}

test "a zero confirms at once, however long the draining time" {
  with_draining_time(80, began => {
    play_valve("riser", began, [(2, "closed")])
    probe = challenge_in(receive("riser-meter"), "measure")
    expect send("riser-meter", reading(probe, "0")) == []
    expect story(receive("ann")) == "accepted, measuring, confirmed 0!"
  })
}

test "a long draining time buys no time for a quiet meter" {
  with_draining_time(80, began => {
    play_valve("riser", began, [(2, "closed")])
    play_meter("riser-meter", "400", until: began + 38s)
    wait_until(began + 39800ms)
    probe = challenge_in(receive("riser-meter"), "measure")
    wait_until(began + 40s)
    expect send("riser-meter", reading(probe, "400")) == []
    expect_ending_at(began + 51s, "meter_silent 400!")
  })
}

test "a long draining time gives a valve no longer to close, and the answer no longer to come" {
  with_draining_time(80, began => {
    (reports, end, ending) = each<(List<(Int, Str)>, Int, Str)>(
      (every_five_seconds(5, 60, "closing"), 60, "valve_not_closed!"),
      (every_five_seconds(5, 20, "closing") + [(20, "closed")], 90, "still_flowing 400!"),
    )
    expect_leak(began, reports, end, ending)
  })
}

test "a valve that has been closed for seventy seconds isn't blamed, whenever its meter stops" {
  with_draining_time(80, began => {
    // Just before 79 s, it depends on whether the timer asks the meter again by 80 s.
    (read_at, endings) = each<(Duration, List<Str>)>(
      (78_500ms, ["meter_silent 400!"]),
      (78_940ms, ["meter_silent 400!", "still_flowing 400!"]),
      (78_980ms, ["meter_silent 400!", "still_flowing 400!"]),
      (79_200ms, ["still_flowing 400!"]),
    )
    play_valve("riser", began, every_five_seconds(5, 20, "closing") + [(20, "closed")])
    play_meter("riser-meter", "400", until: began + 76s)
    wait_until(began + 78s)
    probe = challenge_in(receive("riser-meter"), "measure")
    _ = receive("ann")
    wait_until(began + read_at)
    expect send("riser-meter", reading(probe, "400")) == []
    wait_until(began + 90010ms)
    expect endings.has(story(receive("ann")))
  })
}

test "a valve that closes again only at 85 s is blamed if its meter doesn't answer after that" {
  with_draining_time(80, began => {
    reports = every_five_seconds(5, 20, "closing")
      + [(20, "closed")]
      + every_five_seconds(60, 85, "open")
      + [(85, "closed")]
    _ = tasks.all(
      () => play_valve("riser", began, reports),
      () => play_meter("riser-meter", "400", until: began + 70s),
      () => expect_ending_at(began + 90s, "valve_not_closed 400!"),
    )
  })
}

// Has the riser close as soon as it has this command, and leak until this many seconds later.
fn leak_for(seconds: Int, command: Str) -> MonotonicTime {
  end = Clock.monotonic() + 1s * seconds
  closing = concat([frame(accept(command)), frame(position(command, 1, "closed"))])
  expect send_bytes("riser", closing) == []
  _ = tasks.all(
    () => play_meter("riser-meter", "400", until: end),
    () => expect_ending_at(end, "still_flowing 400!"),
  )
  end
}

test "a hold's requests get the draining time that the server was started with" {
  with_server(() => {
    restart_with_draining_time(10)
    sign_in(["ann", "riser", "riser-meter"])
    ended = leak_for(10, hold_riser())
    _ = leak_for(10, command_at(ended + 30s))

    restart_with_draining_time(20)
    for name in ["ann", "riser", "riser-meter"] { close(name) }
    sign_in(["ann", "riser-meter"])
    expect story(send("ann", watch("riser"))) == "commanded"
    _ = leak_for(20, challenge_in(sign_in_on("riser", "riser"), "close"))
  })
}
