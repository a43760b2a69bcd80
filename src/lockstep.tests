// Plays six clients against both the server and the model, one action a turn. In each turn, every
// client has to be sent exactly what the model says.
import tasks
import time
import server/scenarios { checkpoint, close, kill, start, wait }
import ./clients {
  Offense, offend, accept, field, keep_off, list_holds, position, reading, receive, refuse, release,
  send, shut_off, sign_in_on, story, watch,
}
import ./model { Id, Message, Model, Operator, Party, Pipe, Said }
import ./setup { set_draining_time }

// An action mustn't tie with a limit, or the network's delay would pick the winner. Only the 90 s
// are a whole number of turns, so nobody acts as they run out. The clients listen after the first
// 700 ms of a turn. Only a hold's requests can have news later than that, which they may hear in
// the next turn.
const turn_ms = 900
const listen_ms = 700

// With the others, an action could come just as the draining time is up, or 10 or 11 s before.
// Those ties are tried in src/shutoff.tests, which has an exact clock.
pub type DrainSeconds = Int where 5 <= it <= 80 and it % 9 > 2

pub type Reads = open | closing | closed
pub type Flow = Int where -1 <= it <= 2

// How a report's sequence differs from that of the valve's last one.
pub type Stride = Int where -1 <= it <= 2

// A device may echo its newest challenge, the one before, or the newest on the other pipe.
pub type Echo = newest | older | neighbors

pub type Action =
  | shut_off(Operator, Pipe)
  | watch(Operator, Pipe)
  | keep_off(Operator, Pipe)
  | release(Operator, Pipe)
  | holds(Operator)
  | accept(Pipe, Echo)
  | refuse(Pipe, Echo)
  | report(Pipe, Echo, Stride, Reads)
  | measure(Pipe, Echo, Flow)
  | connect(Party)
  | disconnect(Party)
  | offend(Party, Offense)
  | restart
  | nothing

const parties: List<Party> = [
  :operator(:ann),
  :operator(:bo),
  :valve(:riser),
  :valve(:garden),
  :meter(:riser),
  :meter(:garden),
]

pub type Lockstep {
  model: Model,
  connected: Set<Party> = Set(),
  uuids: Map<Id, Text> = Map.of_pairs([(0, "00000000-0000-0000-0000-000000000000")]),
  challenges: Map<Party, List<Id>> = Map(),  // all that each device has been sent
  sequences: Map<Pipe, Int> = Map(),
  pub readonly endings: List<Text> = [],  // the final statuses that ann was sent
}

// The riser has this draining time, if there is one. The garden always has a plain name.
pub fn Lockstep.new(riser_seconds: DrainSeconds?) -> Lockstep {
  var drain_seconds = Map<Pipe, Int>()
  if riser_seconds is some(seconds) {
    drain_seconds[:riser] = seconds
    set_draining_time(seconds)
  }

  var lockstep = Lockstep { model: Model(drain_seconds) }
  lockstep.restart()
  lockstep
}

// The server's timers run every 100 ms from when it begins to listen. Clients act midway between
// two of them, so that the model knows which comes first.
fn Lockstep.restart(edit self) {
  kill()
  @model.now = start_and_time()
  for party in parties { @disconnect(party) }
  @model.restart()
  @model.now += (checkpoint().at - @model.now).round_up(100) + 50
  for party in parties { @play(:connect(party)) }
}

// Returns the millisecond in which the server began to listen, which depends on its disk.
fn start_and_time() -> Int {
  since = checkpoint()
  var at = since.at
  _ = tasks.all(
    () => {
      while not since.output().contains("listening") {
        at = checkpoint().at
        _ = tasks.sleep(1ms)
      }
    },
    () => start([]),
  )
  at
}

pub fn Lockstep.is_running(self) -> Bool {
  Pipe.all.any(pipe => @model.is_running(pipe)) or not @model.sent.is_empty()
}

pub fn Lockstep.play(edit self, action: Action) {
  if action is :restart { return @restart() }
  if action is not :nothing and @model.is_answer_due() { @play(:nothing) }

  began = @model.now
  wait(Duration.from_ms(began - checkpoint().at))
  (actor, reply) = @act(action)
  wait(Duration.from_ms(began + listen_ms - checkpoint().at))
  listeners = parties.filter(party => @connected.has(party))
  received = tasks.map(listeners, party => receive(party.name()))

  // If late news kept a client listening past the end of the turn, nobody acts in the next.
  heard_until = checkpoint().at
  length = (heard_until - began).round_up(turn_ms)
  for offset in 50..length by 100 {
    @model.now = began + offset
    @model.run_timers()
  }

  sent = replace(edit @model.sent, [])
  for at, party in listeners {
    messages = if party == actor { reply + received[at] } else { received[at] }
    owed = sent.filter(message => message.to == party)
    count = messages.size.clamp(
      owed.count(message => message.at < began + listen_ms),
      owed.count(message => message.at <= heard_until),
    )
    @compare(messages, owed[..count])
    @model.sent.extend(owed[count..])
  }

  @model.now = began + length
}

// Returns who acted, and what came back at once. A client that isn't connected can only connect.
fn Lockstep.act(edit self, action: Action) -> (Party?, List<Text>) {
  actor: Party = match action {
    :shut_off(operator, _) | :watch(operator, _) => :operator(operator)
    :keep_off(operator, _) | :release(operator, _) | :holds(operator) => :operator(operator)
    :accept(pipe, _) | :refuse(pipe, _) | :report(pipe, _, _, _) => :valve(pipe)
    :measure(pipe, _, _) => :meter(pipe)
    :connect(party) | :disconnect(party) | :offend(party, _) => party
    :restart | :nothing => return (none, [])
  }

  if action is :connect(_) | :disconnect(_) { @disconnect(actor) }
  if action is :connect(_) {
    @connected.add(actor)
    @model.connect(actor)
    return (actor, sign_in_on(actor.name(), actor.name()))
  }

  if not @connected.has(actor) { return (none, []) }
  message = match action {
    :shut_off(operator, pipe) => {
      @model.shut_off(operator, pipe)
      shut_off(pipe.name)
    }
    :watch(operator, pipe) => {
      @model.watch(operator, pipe)
      watch(pipe.name)
    }
    :keep_off(operator, pipe) => {
      @model.keep_off(operator, pipe)
      keep_off(pipe.name)
    }
    :release(operator, pipe) => {
      @model.release(operator, pipe)
      release(pipe.name)
    }
    :holds(operator) => {
      @model.list_holds(operator)
      list_holds
    }
    :accept(pipe, echo) => accept(@valve_says(pipe, echo, :accept))
    :refuse(pipe, echo) => refuse(@valve_says(pipe, echo, :refuse), "{pipe.name} is jammed")
    :report(pipe, echo, stride, reads) => {
      sequence = (@sequences.get(pipe) else 0) + stride
      @sequences[pipe] = sequence
      position(@valve_says(pipe, echo, :position(sequence, reads.name)), sequence, reads.name)
    }
    :measure(pipe, echo, flow) => {
      id = @pick(:meter(pipe), :meter(other(pipe)), echo)
      @model.meter_says(pipe, id, flow)
      reading(@uuids[id], "{flow}")
    }
    :offend(party, offense) => {
      if party is :operator(_) { return (none, []) }
      _ = offend(party.name(), offense, @uuids[@pick(party, party, :newest)])
      _ = @connected.swap_remove(party)
      @model.cut_off(party)
      return (none, [])
    }
    :connect(_) | :disconnect(_) | :restart | :nothing => panic("these send no message")
  }

  (actor, send(actor.name(), message))
}

fn Lockstep.disconnect(edit self, party: Party) {
  if @connected.swap_remove(party) { close(party.name()) }
  @model.disconnect(party)
}

// Tells the model, and returns the challenge to echo to the server.
fn Lockstep.valve_says(edit self, pipe: Pipe, echo: Echo, said: Said) -> Text {
  id = @pick(:valve(pipe), :valve(other(pipe)), echo)
  @model.valve_says(pipe, id, said)
  @uuids[id]
}

fn other(pipe: Pipe) -> Pipe {
  if pipe is :riser { :garden } else { :riser }
}

fn Lockstep.pick(self, device: Party, neighbor: Party, echo: Echo) -> Id {
  ids = @challenges.get(if echo is :neighbors { neighbor } else { device }) else return 0
  ids.get(ids.size - if echo is :older { 2 } else { 1 }) else 0
}

fn Lockstep.compare(edit self, messages: [Text], expected: [Message]) {
  expect messages.map(it => field(it, "type")) == expected.map(it => field(it.json, "type"))
  for at, message in messages {
    Message { to, json, id, .. } = expected[at]
    if id is some(number) and not @uuids.has(number) {
      uuid = field(message, if to is :operator(_) { "request" } else { "challenge" })
      expect not @uuids.values().has(uuid)
      @uuids[number] = uuid
      if to is not :operator(_) { @challenges.get_or_insert(to, []).push(number) }

      // A valve numbers each command's reports anew.
      if to is :valve(pipe) { @sequences[pipe] = 0 }
    }

    var exact = json.replace("ID", @uuids[id else 0])
    if field(message, "type") is "status" | "held" {
      // The simulated network takes a millisecond or two to deliver a request.
      name = if field(message, "type") == "held" { "since" } else { "requested_at" }
      (sent, arrived) = (field(json, name), field(message, name))
      expect time.parse(arrived) is some(a) and time.parse(sent) is some(s) and s <= a < s + 5ms
      exact = exact.replace(sent, arrived)
    }

    expect message == exact
    if to == :operator(:ann) and story([message]).ends_with("!") { @endings.push(story([message])) }
  }
}
