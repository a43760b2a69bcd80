// When a shutoff ends, and who is blamed. src/shutoff.tests tries the same limits on an exact
// clock.
import server/scenarios { move_clock, wait }
import ../clients {
  accept, challenge_in, frame, ignored, ping, position, reading, receive, send, send_bytes, story,
}
import ../steps { close_riser, command_riser, wait_until, with_riser }

with scenarios

test "the operator is told after ten seconds that a valve is quiet" {
  with_riser(() => {
    command = command_riser()
    wait(9500ms)
    expect receive("ann") == []
    wait(500ms)
    expect story(receive("ann")) == "valve_silent!"
    expect send("riser", accept(command)) == ignored(command)
  })
}

test "the operator is told that a meter is quiet, and a late reading changes nothing" {
  with_riser(() => {
    probe = close_riser(command_riser())
    wait(10s)
    expect story(receive("ann")) == "meter_silent!"
    expect send("riser-meter", reading(probe, "0")) == ignored(probe)
    expect receive("ann") == []
  })
}

test "the operator is told that a valve is stuck" {
  with_riser(() => {
    command = command_riser()
    expect send("riser", accept(command)) == []
    for sequence in 0..12 {
      expect send("riser", position(command, sequence, "closing")) == []
      wait(5s)
    }

    expect story(receive("ann")) == "accepted, closing, valve_not_closed!"
  })
}

test "the meter is asked again, with a new challenge, until the pipe has drained" {
  with_riser(() => {
    var probe = close_riser(command_riser())
    for flow in ["900", "40"] {
      expect send("riser-meter", reading(probe, flow)) == []
      wait(1s)
      next = challenge_in(receive("riser-meter"), "measure")
      expect send("riser-meter", reading(probe, "0")) == ignored(probe)
      probe = next
    }

    expect send("riser-meter", reading(probe, "0")) == []
    expect story(receive("ann")) == "measuring 900, measuring 40, confirmed 0!"
  })
}

test "the operator is told that water keeps running" {
  with_riser(() => {
    var probe = close_riser(command_riser())
    for _ in 0..5 {
      expect send("riser-meter", reading(probe, "900")) == []
      wait(5s)
      probe = challenge_in(receive("riser-meter"), "measure")
    }

    expect story(receive("ann")) == "measuring 900"
    wait(4s)
    expect story(receive("ann")) == "still_flowing 900!"
  })
}

test "a meter has its ten seconds, even if the valve closes again at the last moment" {
  with_riser(() => {
    command = command_riser()
    _ = close_riser(command)
    for sequence in 2..6 {
      expect send("riser", position(command, sequence, "open")) == []
      wait(7s)
    }

    expect send("riser", position(command, 6, "closed")) == []
    probe = challenge_in(receive("riser-meter"), "measure")
    wait(9s)
    expect story(receive("ann")) == "open, measuring"

    (flow, ending) = each(("0", "confirmed 0!"), ("900", "measuring 900, still_flowing 900!"))
    expect send("riser-meter", reading(probe, flow)) == []
    expect story(receive("ann")) == ending
  })
}

// Has ann shut off a riser that reports every second, and reads closed only at these two. Returns
// the meter's newest challenge.
fn close_riser_twice(first: Int, again: Int) -> Text {
  began = Clock.monotonic()
  command = command_riser()
  expect send("riser", accept(command)) == []
  for second in 1..=again {
    wait_until(began + 1s * second)
    reads = if second == first or second == again { "closed" } else { "open" }
    expect send("riser", position(command, second, reads)) == []
  }

  expect story(receive("ann")) == "accepted, open, measuring, open, measuring"
  challenge_in(receive("riser-meter")[1..], "measure")
}

test "a zero confirms after the thirty seconds, within the meter's ten and the request's ninety" {
  with_riser(() => {
    (first, again, zero_at) = each((55, 84, 88s), (5, 34, 43s))
    began = Clock.monotonic()
    probe = close_riser_twice(first, again)
    wait_until(began + zero_at)
    expect send("riser-meter", reading(probe, "0")) == []
    expect story(receive("ann")) == "confirmed 0!"
  })
}

test "with no reading, a shutoff ends with the meter's ten seconds or the request's ninety" {
  with_riser(() => {
    (first, again, end, ending) =
      each((55, 84, 90s, "valve_not_closed!"), (5, 34, 44s, "meter_silent!"))
    began = Clock.monotonic()
    probe = close_riser_twice(first, again)
    wait_until(began + end - 150ms)
    expect receive("ann") == []
    wait_until(began + end + 50ms)
    expect story(receive("ann")) == ending
    wait_until(began + end + 2s)
    expect send("riser-meter", reading(probe, "0")) == ignored(probe)
    expect receive("ann") == []
  })
}

test "changing the date neither ends a shutoff nor extends it" {
  with_riser(() => {
    _ = command_riser()
    move_clock(each(-1h, 1h))
    wait(5s)
    expect receive("ann") == []
    wait(5s)
    expect story(receive("ann")) == "valve_silent!"
  })
}

test "half a frame from an operator doesn't hold up its news" {
  with_riser(() => {
    command = command_riser()
    expect send_bytes("ann", frame(ping)[..6]) == []
    _ = close_riser(command)
  })
}
