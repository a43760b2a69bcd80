// Who hears of a request's progress, and how often.
import tasks
import server/scenarios { checkpoint, close, wait, write_bytes_until }
import ../clients {
  accept, challenge_in, field, frame, goodbye, position, reading, receive, refuse, send, send_bytes,
  shut_off, sign_in, sign_in_on, story, watch,
}
import ../lockstep { Reads }
import ../steps { close_riser, command_riser, with_riser }

with scenarios

test "only an operator may watch, and only a valve that has had a request" {
  with_riser(() => {
    expect story(send("ann", watch("cellar"))) == "unknown_valve"
    expect story(send("ann", watch("riser"))) == "no_request"
    expect send("riser-meter", watch("riser")) == goodbye("not_allowed")
  })
}

test "a watcher hears each step once, and nothing of the next request" {
  with_riser(() => {
    sign_in(["bo"])
    command = command_riser()
    for _ in 0..2 { expect story(send("bo", watch("riser"))) == "commanded" }
    expect send("riser-meter", reading(close_riser(command), "0")) == []
    expect story(receive("bo")) == "accepted, measuring, confirmed 0!"
    expect story(receive("ann")) == "confirmed 0!"

    _ = command_riser()
    expect receive("bo") == []
  })
}

test "a shutoff goes on without its operator, who can come back for the outcome" {
  with_riser(() => {
    opening = send("ann", shut_off("riser"))
    probe = close_riser(challenge_in(receive("riser"), "close"))
    close("ann")
    expect send("riser-meter", reading(probe, "0")) == []

    wait(1m)
    sign_in(["ann"])
    ending = send("ann", watch("riser"))
    expect story(ending) == "confirmed 0!"
    for name in ["request", "requested_at"] {
      expect field(ending[0], name) == field(opening[1], name)
    }
  })
}

test "an operator who starts to watch as a shutoff ends is told its outcome once" {
  with_riser(() => {
    sign_in(["bo"])
    probe = close_riser(command_riser())
    (_, seen) = simulate(
      only: [],
      () => tasks.all(
        () => send("riser-meter", reading(probe, "0")),
        () => send("bo", watch("riser")),
      ),
    )
    expect story(seen + receive("bo")) is "measuring, confirmed 0!" | "confirmed 0!"
  })
}

test "a valve that chatters doesn't keep its operator from shutting off another" {
  with_riser(() => {
    sign_in(["garden"])
    command = command_riser()
    expect send("riser", accept(command)) == []
    reports =
      List.filled_by(2_000, i => position(command, i, if i % 2 == 0 { "open" } else { "closing" }))
    expect send_bytes("riser", reports.flat_map(report => frame(report))) == []

    // Ann is on a slow link, and asks without waiting to catch up.
    _ = write_bytes_until("ann", frame(shut_off("garden")), 0s, _ => true)
    _ = challenge_in(receive("garden"), "close")
  })
}

type Repeats = Int where 1 <= it <= 13
type Chatter = flickers(Reads, Reads, Repeats) | reconnects(Repeats) | rests
type Chatters = List<Chatter> where it.size <= 6

test "whatever a valve does, its watchers get few statuses, and the latest within a second" (
  chatters: Chatters,
) {
  with_riser(() => {
    sign_in(["bo"])
    began = checkpoint().at
    var command = command_riser(), sequence = 0
    var heard = send("riser", accept(command)) + receive("ann")
    for chatter in chatters {
      match chatter {
        :flickers(one, other, count) => {
          var reports = List<u8>()
          for i in 0..count * 5 {
            sequence += 1
            reports += frame(
              position(command, sequence, (if i % 2 == 0 { one } else { other }).name)
            )
          }

          _ = send_bytes("riser", reports)
        }
        :reconnects(count) => for _ in 0..count {
          close("riser")
          for message in sign_in_on("riser", "riser") { command = field(message, "challenge") }
          _ = send("riser", accept(command))
        }
        :rests => wait(1s)
      }

      heard += receive("ann")
      steps = heard.count(status => not story([status]).ends_with("!"))
      expect steps <= 20 + (checkpoint().at - began) / 1_000
    }

    wait(1s)
    latest = send("bo", watch("riser"))[0]
    heard += receive("ann")
    expect heard.last() == latest or story(heard).ends_with("!")

    _ = send("riser", refuse(command, "jammed"))
    expect story(heard + receive("ann")).ends_with("!")
  })
}
