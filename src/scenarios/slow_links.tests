// Operators who are behind on their news.
import tasks
import server/scenarios { checkpoint, send_sigterm, wait }
import ../clients {
  SlowClient, challenge_in, field, goodbye, hello, keep_off, list_holds, of_type, ping, receive,
  refuse, release, send, shut_off, sign_in, story, watch,
}
import ../model { Pipe }
import ../setup { places_taken, with_server }
import ../steps { command_riser, refuse_bo, with_riser }

with scenarios

test "an operator's command is carried out while her news fills the link" {
  with_riser(() => {
    _ = command_riser()
    sign_in(["garden"])
    var ann = SlowClient("ann")
    ann.send(List.filled(1_000, watch("riser")))
    ann.send([shut_off("garden")])
    _ = challenge_in(receive("garden"), "close")
    expect story(ann.read(1_002)[999..]) == "commanded, started, commanded"
  })
}

test "an operator who is behind gets her replies before a goodbye" {
  with_riser(() => {
    _ = command_riser()
    var ann = SlowClient("ann")
    ann.send(List.filled(1_000, watch("riser")))
    (last_words, reason) = each<(Text, Str)>(("", "bad_message"), (hello("ann"), "not_allowed"))
    ann.send([last_words, shut_off("garden")])
    wait(15s)
    expect story(ann.read(1_000)) == List.filled(1_000, "commanded").join(", ")
    expect ann.read(1) == goodbye(reason)[..1]
    expect story(send("ann", watch("garden"))) == "valve_silent!, no_request"
  })
}

test "a shutdown lets an operator who is behind catch up, but doesn't wait long for her" {
  with_riser(() => {
    _ = command_riser()
    var ann = SlowClient("ann")
    ann.send(List.filled(1_000, watch("riser")))
    since = checkpoint()
    is_reading = each(true, false)
    _ = tasks.all(
      () => if is_reading {
        _ = tasks.sleep(1s)
        expect ann.read(1_001)[1_000..] == goodbye("shutting_down")[..1]
      },
      send_sigterm,
    )
    expect since.exit_codes() == [0] and checkpoint().at - since.at <= 4_100
  })
}

test "an operator who reads nothing for a minute gives up her place, whatever she sends" {
  with_server(() => {
    ann = SlowClient("ann")
    ann.send(List.filled(5_000, ping))
    wait(55s)
    ann.send([ping])
    expect places_taken() == 1
    wait(10s)
    expect places_taken() == 0
  })
}

type Order = shut_off | keep_off | release

// Each of `watches` gets a status, and about 365 of those fill the link.
type MessageCount = Int where 0 <= it <= 1_000
data Errand { watches: MessageCount, reads: MessageCount, order: Order, pipe: Pipe }
type Errands = List<Errand> where it.size <= 6

test "however little an operator has read, each command acts at once, and its replies keep order" (
  errands: Errands,
) {
  with_server(() => {
    sign_in(["bo", "riser", "garden"])
    refuse_bo()
    var ann = SlowClient("ann"), held = Set<Text>(), owed = List<Text>()
    for errand in errands {
      valve = errand.pipe.name
      ann.send(List.filled(errand.watches, watch("riser")))
      owed.grow_by(errand.watches, "refused!")
      if errand.order is :release {
        ann.send([release(valve)])
        owed.push(if held.swap_remove(valve) { "released {valve} by ann" } else { "not_held" })
      } else {
        ann.send([if errand.order is :keep_off { keep_off(valve) } else { shut_off(valve) }])
        expect send(valve, refuse(challenge_in(receive(valve), "close"), "jammed")) == []
        owed.extend(["started", "commanded"])
        if errand.order is :keep_off {
          held.add(valve)
          owed.push("held {valve} by ann")
        }

        owed.push("refused!")
      }

      wait(100ms)
      listed = of_type(send("bo", list_holds), "held").map(hold => field(hold, "valve"))
      expect listed == held.keys().sorted()
      count = min(errand.reads, owed.size)
      expect story(ann.read(count)) == owed[..count].join(", ")
      owed.remove_range(0, count)
    }

    expect story(ann.read(owed.size)) == owed.join(", ")
  })
}
