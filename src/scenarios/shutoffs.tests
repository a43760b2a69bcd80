// A shutoff's messages, and who may send them.
import tasks
import server/scenarios { checkpoint }
import ../clients {
  accept, challenge_in, field, goodbye, hello, hello_with, ignored, position, reading, receive,
  refuse, send, shut_off, sign_in, story, token_of,
}
import ../setup { with_server }
import ../steps { close_riser, command_riser, with_riser }

with scenarios

test "an operator watches a shutoff from its command to its confirmation" {
  with_riser(() => {
    opening = send("ann", shut_off("riser"))
    expect story(opening) == "started, commanded"
    command = challenge_in(receive("riser"), "close")
    expect send("riser", accept(command)) == []
    for sequence, reads in ["open", "closing", "closing"] {
      expect send("riser", position(command, sequence, reads)) == []
    }

    expect story(receive("ann")) == "accepted, open, closing"
    expect receive("riser-meter") == []

    expect send("riser", position(command, 3, "closed")) == []
    expect story(receive("ann")) == "measuring"
    probe = challenge_in(receive("riser-meter"), "measure")
    expect send("riser-meter", reading(probe, "0")) == []

    ending = receive("ann")
    expect story(ending) == "confirmed 0!"
    expect field(ending[0], "request") == field(opening[0], "request")
    expect field(ending[0], "valve") == "riser"
    expect Set.of([command, probe, field(opening[0], "request")]).size == 3
  })
}

test "the operator is told why a valve refused, even in the longest words" {
  with_riser(() => {
    reason = each("manual override", "\u{1}".repeat(500))
    expect send("riser", refuse(command_riser(), reason)) == []
    ending = receive("ann")
    expect story(ending) == "refused!" and field(ending[0], "reason") == reason
  })
}

test "a request has to name a valve" {
  with_riser(() => {
    name = each("cellar", "riser-meter", "", "\u{1}".repeat(64))
    expect story(send("ann", shut_off(name))) == "unknown_valve"
    expect send("ann", shut_off("x".repeat(65))) == goodbye("bad_message")
  })
}

test "a flow that isn't a whole number is never taken for zero" {
  with_riser(() => {
    probe = close_riser(command_riser())
    flow =
      each("0.4", "1e-400", "null", `"0"`, `7,"flow":0`, `0,"fault":true`, "18446744073709551616")
    expect send("riser-meter", reading(probe, flow)) == goodbye("bad_message")
    expect receive("ann") == []
  })
}

test "the replies that confirmed one request do nothing for the next" {
  with_riser(() => {
    old_command = command_riser()
    old_probe = close_riser(old_command)
    expect send("riser-meter", reading(old_probe, "0")) == []
    expect story(receive("ann")) == "confirmed 0!"

    command = command_riser()
    expect send("riser", accept(old_command)) == ignored(old_command)
    expect send("riser", position(old_command, 2, "closed")) == ignored(old_command)
    _ = close_riser(command)
    expect send("riser-meter", reading(old_probe, "0")) == ignored(old_probe)
    expect receive("ann") == []
  })
}

test "knowing a challenge doesn't let a client speak for another" {
  with_riser(() => {
    sign_in(["bo", "garden", "garden-meter"])
    command = command_riser()
    expect send("garden", accept(command)) == ignored(command)
    probe = close_riser(command)
    expect send("garden-meter", reading(probe, "0")) == ignored(probe)

    expect send("bo", reading(probe, "0")) == goodbye("not_allowed")
    expect send("riser-meter", position(command, 2, "open")) == goodbye("not_allowed")
    expect send("garden", shut_off("garden")) == goodbye("not_allowed")
    expect receive("ann") == []
    expect send("riser", reading(probe, "0")) == goodbye("not_allowed")
    expect story(receive("ann")) == "commanded"
  })
}

test "when operators ask at once, the valve gets one command" {
  with_riser(() => {
    sign_in(["bo"])
    stories = simulate(only: [], () => {
      tasks.map(["ann", "bo"], operator => story(send(operator, shut_off("riser"))))
    })

    expect stories.sorted() == ["already_running", "started, commanded"]
    _ = challenge_in(receive("riser"), "close")
  })
}

test "no token is sent back or logged, and a refusal doesn't say how near a guess came" {
  with_server(() => {
    since = checkpoint()
    token = token_of("ann")
    for at, guess in ["ann", token[..token.size - 1], "{token}0", token.upper_ascii()] {
      expect send("guess {at}", hello_with(guess)) == goodbye("bad_token")
    }

    sign_in(["ann", "riser", "riser-meter"])
    expect send("riser-meter", reading(close_riser(command_riser()), "0")) == []
    expect send("riser", hello("ann")) == goodbye("not_allowed")
    expect since.was_logged("ann asks to shut off riser")
    expect since.was_logged("riser ended as confirmed")
    expect not since.was_logged(token[4..token.size - 1])
  })
}
