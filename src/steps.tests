// The steps that scenes on several subjects take. ann and bo are the operators, and the riser is
// the valve that most of them shut off. A function named `with_…` runs a scenario.
import server/scenarios { wait }
import ./clients {
  accept, challenge_in, field, ignored, keep_off, of_type, position, reading, receive, refuse, send,
  shut_off, sign_in, story,
}
import ./setup { with_server }

pub fn wait_until(time: MonotonicTime) { wait(time - Clock.monotonic()) }

pub fn with_riser(scenario: fn()) {
  with_server(() => {
    sign_in(["ann", "riser", "riser-meter"])
    scenario()
  })
}

// ## Shutoffs

// Has ann ask to shut off the riser, and returns the valve's challenge.
pub fn command_riser() -> Text {
  expect story(send("ann", shut_off("riser"))) == "started, commanded"
  challenge_in(receive("riser"), "close")
}

// Has the riser accept and close, and returns the meter's challenge.
pub fn close_riser(command: Str) -> Text {
  expect send("riser", accept(command)) + send("riser", position(command, 1, "closed")) == []
  expect story(receive("ann")) == "accepted, measuring"
  challenge_in(receive("riser-meter"), "measure")
}

// Has bo shut off the riser, which refuses.
pub fn refuse_bo() {
  expect story(send("bo", shut_off("riser"))) == "started, commanded"
  expect send("riser", refuse(challenge_in(receive("riser"), "close"), "jammed")) == []
  expect story(receive("bo")) == "refused!"
}

// Has a meter answer each challenge with this flow, until the time comes.
pub fn play_meter(meter: Str, flow: Str, until: MonotonicTime) {
  var asked = List<Text>()
  while Clock.monotonic() < until or asked != [] {
    heard = if asked.last() is some(newest) {
      send(meter, reading(field(newest, "challenge"), flow))
    } else {
      receive(meter)
    }

    asked = of_type(heard, "measure")
  }
}

// ## Holds

// Has ann hold the riser, and returns the valve's challenge.
pub fn hold_riser() -> Text {
  expect story(send("ann", keep_off("riser"))) == "started, commanded, held riser by ann"
  challenge_in(receive("riser"), "close")
}

// Holds a riser that reads closed with sequence 5 and is confirmed at 1 s, and has it send two old
// reports at 2 s. The scenario gets the time that this began, and the valve's challenge.
pub fn with_confirmed_hold(scenario: fn(MonotonicTime, Str)) {
  with_riser(() => {
    began = Clock.monotonic()
    command = hold_riser()
    expect send("riser", accept(command)) + send("riser", position(command, 5, "closed")) == []
    probe = challenge_in(receive("riser-meter"), "measure")
    wait_until(began + 1s)
    expect send("riser-meter", reading(probe, "0")) == []
    expect story(receive("ann")) == "accepted, measuring, confirmed 0!"
    wait_until(began + 2s)
    expect send("riser", position(command, 5, "open")) == ignored(command)
    expect send("riser", position(probe, 6, "open")) == ignored(probe)
    scenario(began, command)
  })
}

// ## What comes when

// Returns what a client is sent before this time, and then what it's sent at this time, give or
// take the timer's delay.
pub fn receive_around(connection: Str, time: MonotonicTime) -> (List<Text>, List<Text>) {
  wait_until(time - 110ms)
  early = receive(connection)
  wait_until(time + 10ms)
  (early, receive(connection))
}

// Returns the challenge of the riser's next command, which has to come at this time.
pub fn command_at(time: MonotonicTime) -> Text {
  (early, timely) = receive_around("riser", time)
  expect early == []
  challenge_in(timely, "close")
}

// Expects ann to be told this ending at this time, and none before.
pub fn expect_ending_at(time: MonotonicTime, ending: Str) {
  (early, timely) = receive_around("ann", time)
  expect not story(early).contains("!")
  expect story(timely) == ending
}
