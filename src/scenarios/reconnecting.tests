// Devices that lose their connections during a shutoff, or come late to one.
import tasks
import server/scenarios { close, kill, start, wait }
import ../clients {
  Offense, accept, challenge_in, frame, goodbye, ignored, offend, position, reading, receive,
  refuse, send, send_bytes, shut_off, sign_in, sign_in_on, story, watch,
}
import ../setup { with_server }
import ../steps {
  close_riser, command_riser, expect_ending_at, play_meter, receive_around, wait_until,
  with_confirmed_hold, with_riser,
}

with scenarios

// ## Reconnecting

test "devices that connect during a shutoff are sent what they missed" {
  with_server(() => {
    sign_in(["ann"])
    expect story(send("ann", shut_off("riser"))) == "started, commanded"
    command = challenge_in(sign_in_on("riser", "riser"), "close")
    expect send("riser", accept(command)) + send("riser", position(command, 1, "closed")) == []
    probe = challenge_in(sign_in_on("riser-meter", "riser-meter"), "measure")
    expect send("riser-meter", reading(probe, "0")) == []
    expect story(receive("ann")) == "accepted, measuring, confirmed 0!"
  })
}

test "a valve that connects after it was reported silent isn't sent the command" {
  with_server(() => {
    sign_in(["ann"])
    expect story(send("ann", shut_off("riser"))) == "started, commanded"
    wait(10s)
    expect story(receive("ann")) == "valve_silent!"
    expect sign_in_on("riser", "riser") == []
  })
}

test "a valve that reconnects has to show again that it's closed" {
  with_riser(() => {
    old_command = command_riser()
    old_probe = close_riser(old_command)
    close("riser")
    command = challenge_in(sign_in_on("riser", "riser"), "close")
    expect send("riser", accept(old_command)) == ignored(old_command)
    expect send("riser", position(old_command, 2, "closed")) == ignored(old_command)
    expect send("riser-meter", reading(old_probe, "0")) == ignored(old_probe)
    expect story(receive("ann")) == "commanded"

    expect send("riser-meter", reading(close_riser(command), "0")) == []
    expect story(receive("ann")) == "confirmed 0!"
  })
}

test "a valve that has read closed needn't stay connected" {
  with_riser(() => {
    probe = close_riser(command_riser())
    close("riser")
    expect send("riser-meter", reading(probe, "0")) == []
    expect story(receive("ann")) == "confirmed 0!"
  })
}

test "a meter that reconnects gets a new challenge, even after its old connection ends" {
  with_riser(() => {
    old_probe = close_riser(command_riser())
    probe = challenge_in(sign_in_on("again", "riser-meter"), "measure")
    expect receive("riser-meter") == goodbye("replaced")
    expect send("again", reading(old_probe, "0")) == ignored(old_probe)
    expect send("again", reading(probe, "8")) == []
    wait(1s)
    expect send("again", reading(challenge_in(receive("again"), "measure"), "0")) == []
    expect story(receive("ann")) == "measuring 8, confirmed 0!"
  })
}

test "replies from before a restart do nothing after it" {
  with_riser(() => {
    old_command = command_riser()
    old_probe = close_riser(old_command)
    kill()
    start([])
    for name in ["ann", "riser", "riser-meter"] { close(name) }
    sign_in(["ann", "riser", "riser-meter"])
    expect send("riser-meter", reading(old_probe, "0")) == ignored(old_probe)

    command = command_riser()
    expect send("riser", accept(old_command)) == ignored(old_command)
    _ = close_riser(command)
    expect send("riser-meter", reading(old_probe, "0")) == ignored(old_probe)
    expect receive("ann") == []
  })
}

test "when a reading races with the valve's reconnection, everyone is told the same winner" {
  with_riser(() => {
    probe = close_riser(command_riser())
    (to_meter, to_valve) = simulate(
      only: [],
      () => tasks.all(
        () => send("riser-meter", reading(probe, "0")),
        () => sign_in_on("again", "riser"),
      ),
    )

    if to_meter == [] {
      expect story(receive("ann")) == "confirmed 0!" and to_valve == []
    } else {
      expect story(receive("ann")) == "commanded" and to_meter == ignored(probe)
      _ = challenge_in(to_valve, "close")
    }
  })
}

// ## Valves that are cut off

// Has ann shut off a riser that reads closed at 2 s. The scenario begins at 3 s, and gets the time
// that she asked, the valve's challenge, and the meter's, which hasn't been answered.
fn with_closed_riser(scenario: fn(MonotonicTime, Str, Str)) {
  with_riser(() => {
    began = Clock.monotonic()
    command = command_riser()
    wait_until(began + 1900ms)
    probe = close_riser(command)
    wait_until(began + 3s)
    scenario(began, command, probe)
  })
}

test "a closed valve that's cut off has ten seconds to come back, and no zero counts till then" {
  with_closed_riser((began, command, probe) => {
    expect offend("riser", each(Offense.all), command) == []
    expect story(receive("ann")) == "commanded"
    wait_until(began + 4s)
    expect send("riser-meter", reading(probe, "0")) == ignored(probe)
    if each(true, false) { return expect_ending_at(began + 13s, "valve_silent!") }

    wait_until(began + 8s)
    again = challenge_in(sign_in_on("riser", "riser"), "close")
    expect send("riser", accept(command)) == ignored(command)
    expect send("riser-meter", reading(close_riser(again), "0")) == []
    expect story(receive("ann")) == "confirmed 0!"
  })
}

test "a pipe that drains after its valve is cut off is confirmed only if the valve just hung up" {
  with_closed_riser((began, command, probe) => {
    expect send("riser-meter", reading(probe, "400")) == []
    offense = each<Offense?>(Offense.odd_position, none)
    if offense is some(it) { _ = offend("riser", it, command) } else { close("riser") }
    play_meter("riser-meter", "400", until: began + 5s)
    play_meter("riser-meter", "0", until: began + 7s)
    if offense is none {
      expect story(receive("ann")) == "measuring 400, confirmed 0!"
    } else {
      expect_ending_at(began + 13100ms, "valve_silent 400!")
    }
  })
}

test "a closed valve that's too slow over a frame still counts as closed" {
  with_riser(() => {
    began = Clock.monotonic()
    command = command_riser()
    expect send("riser-meter", reading(close_riser(command), "400")) == []
    _ = tasks.all(
      () => play_meter("riser-meter", "400", until: began + 15s),
      () => {
        wait_until(began + 1s)
        expect send_bytes("riser", frame(position(command, 2, "open"))[..6]) == []
        expect receive_around("riser", began + 11s) == ([], goodbye("too_slow"))
      },
    )

    expect story(receive("ann")) == "measuring 400"
    wait_until(began + 16100ms)
    probe = challenge_in(receive("riser-meter"), "measure")
    expect send("riser-meter", reading(probe, "0")) == []
    expect story(receive("ann")) == "confirmed 0!"
  })
}

test "a refusal whose reason is too long is lost, and its valve counts as quiet" {
  with_riser(() => {
    began = Clock.monotonic()
    expect send("riser", refuse(command_riser(), "x".repeat(501))) == goodbye("bad_message")
    expect_ending_at(began + 10s, "valve_silent!")
  })
}

test "a held valve that's cut off after it was confirmed stays so, and isn't asked any sooner" {
  with_confirmed_hold((began, command) => {
    expect offend("riser", :odd_position, command) == []
    wait_until(began + 60s)
    expect story(send("ann", watch("riser"))) == "confirmed 0!"
  })
}
