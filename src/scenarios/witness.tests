// Plays generated events against the server, and knows only what would be false comfort. The
// Witness restates those rules on purpose, so it shares no code with the server or with the model.
import server/scenarios { close, wait }
import ../clients {
  Offense, accept, field, offend, position, reading, receive, send, shut_off, sign_in_on, story,
}
import ../steps { with_riser }

with scenarios

type Age = Int where 0 <= it <= 2  // 0 is the newest challenge that the device has had.
type Sequence = Int where 0 <= it <= 3

type Move =
  | request
  | accept(Age)
  | report(Age, Sequence, is_closed: Bool)
  | measure(Age, is_zero: Bool)
  | valve_reconnects
  | valve_offends(Offense)
  | meter_reconnects
  | pause(is_long: Bool)

type Moves = List<Move> where it.size <= 30

// Plays the riser's three parties, and knows only what they've sent and been sent.
type Witness {
  commands: List<Text> = [],
  probes: List<Text> = [],
  is_cut_off: Bool = false,
  has_accepted: Bool = false,
  newest_report: Int = -1,
  is_closed: Bool = false,
  usable_probe: Text? = none,  // It came while the valve was closed, and hasn't been answered.
  running: Text? = none,
  confirmations: Int = 0,
}

fn aged(challenges: [Text], age: Age) -> Text { challenges[max(challenges.size - 1 - age, 0)] }

fn Witness.play(edit self, move: Move) {
  was_closed = @is_closed
  var heard = List<Text>(), may_confirm = false
  match move {
    :request => heard = send("ann", shut_off("riser"))
    :accept(_) | :report(_, _, _) | :valve_offends(_) if @is_cut_off => {}
    :accept(age) => {
      if aged(@commands, age) == @commands.last() { @has_accepted = true }
      heard = send("riser", accept(aged(@commands, age)))
    }
    :report(age, sequence, is_closed) => {
      command = aged(@commands, age)
      if command == @commands.last() and @has_accepted and sequence > @newest_report {
        @newest_report = sequence
        @is_closed = is_closed
        if not is_closed { @usable_probe = none }
      }

      heard = send("riser", position(command, sequence, if is_closed { "closed" } else { "open" }))
    }
    :measure(age, is_zero) => {
      probe = aged(@probes, age)
      if probe == @usable_probe {
        may_confirm = is_zero
        @usable_probe = none
      }

      heard = send("riser-meter", reading(probe, if is_zero { "0" } else { "5" }))
    }
    :valve_reconnects => {
      if not @is_cut_off { close("riser") }
      @is_cut_off = false
      heard = sign_in_on("riser", "riser")
    }
    :valve_offends(offense) => {
      (@is_cut_off, @is_closed, @usable_probe) = (true, false, none)
      heard = offend("riser", offense, aged(@commands, 0))
    }
    :meter_reconnects => {
      close("riser-meter")
      @usable_probe = none
      heard = sign_in_on("riser-meter", "riser-meter")
    }
    :pause(is_long) => wait(if is_long { 8s } else { 1s })
  }

  if not @is_cut_off { heard += receive("riser") }
  for name in ["riser-meter", "ann"] { heard += receive(name) }
  for message in heard { @hear(message, was_closed, may_confirm) }
}

fn Witness.hear(edit self, message: Str, was_closed: Bool, may_confirm: Bool) {
  kind = field(message, "type")
  if kind is "close" | "measure" {
    expect not (@commands + @probes).has(field(message, "challenge"))
  }

  match kind {
    "close" => {
      @commands.push(field(message, "challenge"))
      @has_accepted = false
      @newest_report = -1
      @is_closed = false
      @usable_probe = none
    }
    "measure" => {
      // The timer may have sent this just before the move that reopened the valve.
      expect @is_closed or was_closed
      @probes.push(field(message, "challenge"))
      if @is_closed { @usable_probe = field(message, "challenge") }
    }
    "started" => {
      expect @running is none
      @running = field(message, "request")
    }
    "status" => {
      expect @running == field(message, "request")
      if story([message]).ends_with("!") { @running = none }
      if field(message, "state") == "confirmed" {
        expect may_confirm
        @confirmations += 1
      }
    }
    else => expect kind is "ignored" | "rejected"
  }
}

test "whatever the devices send, each request ends once, and is confirmed only on fresh evidence" (
  moves: Moves,
) {
  with_riser(() => {
    // Begin with old replies to repeat, and with a request that's one reading from its end.
    var witness = Witness {}
    closing: List<Move> = [:request, :accept(0), :report(0, 1, is_closed: true)]
    for move in closing + [:measure(0, is_zero: true)] + closing { witness.play(move) }
    expect witness.confirmations == 1

    for move in moves { witness.play(move) }
    for _ in 0..2 { witness.play(:pause(is_long: true)) }
    expect witness.running is none
  })
}

test "a valve that reopens just as its meter is asked again isn't confirmed" {
  with_riser(() => {
    var witness = Witness {}
    closing: List<Move> = [:request, :accept(0), :report(0, 1, is_closed: true)]
    for move in closing + [:measure(0, is_zero: false)] { witness.play(move) }
    wait(50ms * each(0..24))
    witness.play(:report(0, 2, is_closed: false))
    witness.play(:measure(0, is_zero: true))
    expect witness.confirmations == 0
  })
}
