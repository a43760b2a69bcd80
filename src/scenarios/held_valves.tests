// When the server asks a held valve again.
import time
import server/scenarios { checkpoint, close, kill, move_clock, power_loss, set_disk_fault, wait }
import ../clients {
  accept, challenge_in, field, ignored, keep_off, list_holds, position, reading, receive, refuse,
  release, send, shut_off, sign_in, sign_in_on, story, watch,
}
import ../setup { start_again, start_with_valves, with_server }
import ../steps {
  close_riser, command_at, hold_riser, refuse_bo, wait_until, with_confirmed_hold, with_riser,
}

with scenarios

test "a held valve is asked again 30 s after a failure, and 60 s after it's confirmed" {
  with_riser(() => {
    began = Clock.monotonic()
    since = checkpoint()
    first = hold_riser()
    wait_until(began + 1s)
    expect send("riser", refuse(first, "jammed")) == []

    second = command_at(began + 31s)
    heard = receive("ann")
    expect story(heard) == "refused!, commanded"
    expect since.was_logged("{field(heard[1], "request")}: started by the hold on riser")
    old_probe = close_riser(second)
    wait_until(began + 33s)
    expect send("riser-meter", reading(old_probe, "0")) == []

    third = command_at(began + 93s)
    expect send("riser", accept(third)) == []
    wait_until(began + 94s)
    expect send("riser", position(third, 1, "closed")) == []
    var asked = receive("riser-meter")
    expect send("riser-meter", reading(old_probe, "0")) == ignored(old_probe)
    while Clock.monotonic() < began + 123500ms {
      for it in asked {
        expect send("riser-meter", reading(field(it, "challenge"), "400")) == []
      }

      asked = receive("riser-meter")
    }

    expect story(receive("ann")) == "confirmed 0!, commanded, accepted, measuring, measuring 400"
    wait_until(began + 124010ms)
    expect story(receive("ann")) == "still_flowing 400!"
    expect Set.of([first, second, third, command_at(began + 154s)]).size == 4
  })
}

test "a valve that comes back late is told to close if it's held, and not otherwise" {
  with_server(() => {
    sign_in(["ann", "bo", "riser-meter"])
    began = Clock.monotonic()
    opening = send("ann", keep_off("riser"))
    expect story(opening) == "started, commanded, held riser by ann"
    _ = send("bo", shut_off("garden"))
    wait_until(began + 10010ms)
    expect story(receive("ann")) == "valve_silent!"

    wait_until(began + 12s)
    command = challenge_in(sign_in_on("riser", "riser"), "close")
    expect sign_in_on("garden", "garden") == []
    renewal = receive("ann")
    expect story(renewal) == "commanded"
    expect field(renewal[0], "request") != field(opening[0], "request")
    expect send("riser-meter", reading(close_riser(command), "0")) == []
    expect story(receive("ann")) == "confirmed 0!" and receive("riser") == []
  })
}

test "a held valve is told to close, however near the end of its ten seconds it connects" {
  with_server(() => {
    sign_in(["ann"])
    wait(20ms)
    began = Clock.monotonic()
    _ = send("ann", keep_off("riser"))
    wait_until(began + 9980ms + 20ms * each(0..8))
    _ = challenge_in(sign_in_on("riser", "riser") + receive("riser"), "close")
  })
}

test "a held valve is asked again when its meter connects, unless a request was running then" {
  with_riser(() => {
    began = Clock.monotonic()
    command = hold_riser()
    expect sign_in_on("early", "riser-meter") == []
    expect send("riser", refuse(command, "jammed")) == []
    expect send("riser", position(command, 1, "open")) == ignored(command)
    sign_in(["garden", "garden-meter"])
    wait_until(began + 8s)
    expect receive("riser") == []
    expect sign_in_on("late", "riser-meter") == []
    _ = challenge_in(receive("riser"), "close")
  })
}

test "a held valve that reopens is asked again, no sooner than 5 s after its last request began" {
  with_confirmed_hold((began, command) => {
    report = position(command, 6, each("open", "closing"))
    if each(true, false) {
      wait_until(began + 3s)
      expect send("riser", report) == []
      expect send("riser", report) == ignored(command)
      expect story(send("ann", watch("riser"))) == "confirmed 0!"
      _ = command_at(began + 5s)
    } else {
      wait_until(began + 20s)
      _ = challenge_in(send("riser", report), "close")
    }

    expect story(receive("ann")) == "commanded"
  })
}

test "a report that's old, or says closed, doesn't bring a hold's next request forward" {
  with_confirmed_hold((began, command) => {
    expect send("riser", position(command, 7, "closed")) == ignored(command)
    expect send("riser", position(command, 6, "open")) == ignored(command)
    _ = command_at(began + 61s)
  })
}

test "a release calls off the request that was due, and the valve may then reopen" {
  with_confirmed_hold((_, command) => {
    expect send("riser", position(command, 6, "open")) == []
    expect story(send("ann", release("riser"))) == "released riser by ann"
    expect send("riser", position(command, 7, "open")) == ignored(command)
    wait(2m)
    expect receive("riser") == []
  })
}

test "a held valve that keeps reconnecting is asked every 5 s, but an operator never waits" {
  with_riser(() => {
    sign_in(["bo"])
    began = Clock.monotonic()
    expect send("riser", refuse(hold_riser(), "jammed")) == []
    for turn in 1..36 {
      wait_until(began + 500ms * turn)
      close("riser")
      for it in sign_in_on("riser", "riser") + receive("riser") {
        expect send("riser", refuse(field(it, "challenge"), "jammed")) == []
      }
    }

    endings = receive("ann").filter(status => story([status]).ends_with("!"))
    expect story(endings) == "refused!, refused!, refused!, refused!"
    times = endings.filter_map(ending => time.parse(field(ending, "requested_at")))
    for i in 1..4 { expect 5s <= times[i] - times[i - 1] <= 5100ms }
    wait_until(began + 18s)
    refuse_bo()
    expect story(receive("ann")) == "commanded, refused!"
  })
}

test "an operator's request takes the place of the one that was due, whatever the date does" {
  with_riser(() => {
    sign_in(["bo"])
    expect send("riser", refuse(hold_riser(), "jammed")) == []
    wait(20s)
    expect story(send("bo", shut_off("riser"))) == "started, commanded"
    command = challenge_in(receive("riser"), "close")
    refused_at = Clock.monotonic()
    expect send("riser", refuse(command, "jammed")) == []
    move_clock(each(-1h, 1h))
    _ = command_at(refused_at + 30s)
  })
}

test "a hold goes on asking while the disk hangs, whether on the hold or on its release" {
  with_riser(() => {
    is_saved = each(true, false)
    if not is_saved { set_disk_fault(:stalled("data")) }
    _ = send("ann", keep_off("riser"))
    command = challenge_in(receive("riser"), "close")
    if is_saved { set_disk_fault(:stalled("data")) }
    expect send("ann", release("riser")) == []
    refused_at = Clock.monotonic()
    expect send("riser", refuse(command, "jammed")) == []
    _ = command_at(refused_at + 30s)
  })
}

test "a hold outlasts a crash and gets a new request, and a released one doesn't" {
  with_riser(() => {
    opening = send("ann", keep_off("riser"))
    old_command = challenge_in(receive("riser"), "close")
    old_probe = close_riser(old_command)
    _ = send("ann", keep_off("garden"))
    expect story(send("ann", release("garden"))) == "released garden by ann"
    if each(true, false) { kill() } else { power_loss() }
    start_again()

    listing = send("ann", list_holds)
    expect story(listing) == "held riser by ann, commanded, end_of_holds 1"
    expect listing[0] == opening[2] and field(listing[1], "request") != field(opening[0], "request")
    sign_in(["garden"])
    command = challenge_in(sign_in_on("valve", "riser"), "close")
    expect send("valve", accept(old_command)) == ignored(old_command)
    expect send("valve", accept(command)) + send("valve", position(command, 1, "closed")) == []
    _ = challenge_in(sign_in_on("meter", "riser-meter"), "measure")
    expect send("meter", reading(old_probe, "0")) == ignored(old_probe)
  })
}

test "a hold whose valve has left the site is kept, and starts nothing until the valve is back" {
  with_riser(() => {
    _ = hold_riser()
    kill()
    since = checkpoint()
    start_with_valves(["garden"])
    expect since.was_logged("hold on riser: it starts nothing")
    sign_in(["bo"])
    wait(2m)
    expect story(send("bo", list_holds)) == "held riser by ann, end_of_holds 1"
    for message in [keep_off("riser"), watch("riser"), shut_off("riser")] {
      expect story(send("bo", message)) == "unknown_valve"
    }

    is_released = each(true, false)
    if is_released {
      expect story(send("bo", release("riser"))) == "released riser by bo"
    }

    _ = send("bo", keep_off("garden"))
    kill()
    start_with_valves(["riser", "garden"])
    expect story(sign_in_on("again", "riser")) == if is_released { "" } else { "close" }
  })
}
