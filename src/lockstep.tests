// Plays six clients against both the server and the model, one action a turn. In each turn, every
// client has to be sent exactly what the model says.
import tasks
import time
import server/scenarios { checkpoint, close, kill, start, wait }
import ./clients {
  accept, field, position, reading, receive, refuse, send, shut_off, sign_in_on, story, watch,
}
import ./model { Id, Message, Model, Operator, Party, Pipe, Said }

// An action mustn't tie with a limit, or the network's delay would pick the winner. Only the 90 s
// are a whole number of turns, so nobody acts as they run out. Each limit runs out within the first
// 700 ms of a turn, and the clients listen after that.
const turn_ms = 900
const listen_ms = 700

pub type Reads = open | closing | closed
pub type Flow = Int where -1 <= it <= 2

// How a report's sequence differs from that of the valve's last one.
pub type Stride = Int where -1 <= it <= 2

// A device may echo its newest challenge, the one before, or the newest on the other pipe.
pub type Echo = newest | older | neighbors

pub type Action =
  | shut_off(Operator, Pipe)
  | watch(Operator, Pipe)
  | accept(Pipe, Echo)
  | refuse(Pipe, Echo)
  | report(Pipe, Echo, Stride, Reads)
  | measure(Pipe, Echo, Flow)
  | connect(Party)
  | disconnect(Party)
  | restart
  | nothing

const parties: List<Party> = [
  :operator(:ann),
  :operator(:bo),
  :valve(:riser),
  :valve(:garden),
  :meter(:riser),
  :meter(:garden),
]

pub type Lockstep {
  model: Model = Model(),
  connected: Set<Party> = Set(),
  uuids: Map<Id, Text> = Map.of_pairs([(0, "00000000-0000-0000-0000-000000000000")]),
  challenges: Map<Party, List<Id>> = Map(),  // all that each device has been sent
  sequences: Map<Pipe, Int> = Map(),
  pub readonly endings: List<Text> = [],  // the final statuses that ann was sent
}

// The server has to have just started.
pub fn Lockstep.new() -> Lockstep {
  var lockstep = Lockstep {}
  lockstep.begin()
  lockstep
}

// The server's timers run every 100 ms from its start. Clients act midway between two of them, so
// that the model knows which comes first.
fn Lockstep.begin(edit self) {
  @model.now = checkpoint().at + 50
  for party in parties { @play(:connect(party)) }
}

pub fn Lockstep.is_running(self) -> Bool { Pipe.all.any(pipe => @model.is_running(pipe)) }

pub fn Lockstep.play(edit self, action: Action) {
  if action is :restart {
    kill()
    start([])
    for party in parties { @disconnect(party) }
    @model.restart()
    return @begin()
  }

  if action is not :nothing and @model.is_answer_due() { @play(:nothing) }

  began = @model.now
  wait(Duration.from_ms(began - checkpoint().at))
  (actor, reply) = @act(action)
  for offset in 50..listen_ms by 100 {
    @model.now = began + offset
    @model.run_timers()
  }

  wait(Duration.from_ms(began + listen_ms - checkpoint().at))
  listeners = parties.filter(party => @connected.has(party))
  received = tasks.map(listeners, party => receive(party.name()))
  sent = replace(edit @model.sent, [])
  for at, party in listeners {
    messages = if party == actor { reply + received[at] } else { received[at] }
    @compare(messages, sent.filter(message => message.to == party))
  }

  @model.now = began + turn_ms
}

// Returns who acted, and what came back at once. A client that isn't connected can only connect.
fn Lockstep.act(edit self, action: Action) -> (Party?, List<Text>) {
  actor: Party = match action {
    :shut_off(operator, _) | :watch(operator, _) => :operator(operator)
    :accept(pipe, _) | :refuse(pipe, _) | :report(pipe, _, _, _) => :valve(pipe)
    :measure(pipe, _, _) => :meter(pipe)
    :connect(party) | :disconnect(party) => party
    :restart | :nothing => return (none, [])
  }

  if action is :connect(_) | :disconnect(_) { @disconnect(actor) }
  if action is :connect(_) {
    @connected.add(actor)
    @model.connect(actor)
    return (actor, sign_in_on(actor.name(), actor.name()))
  }

  if not @connected.has(actor) { return (none, []) }
  message = match action {
    :shut_off(operator, pipe) => {
      @model.shut_off(operator, pipe)
      shut_off(pipe.name)
    }
    :watch(operator, pipe) => {
      @model.watch(operator, pipe)
      watch(pipe.name)
    }
    :accept(pipe, echo) => accept(@valve_says(pipe, echo, :accept))
    :refuse(pipe, echo) => refuse(@valve_says(pipe, echo, :refuse), "{pipe.name} is jammed")
    :report(pipe, echo, stride, reads) => {
      sequence = (@sequences.get(pipe) else 0) + stride
      @sequences[pipe] = sequence
      position(@valve_says(pipe, echo, :position(sequence, reads.name)), sequence, reads.name)
    }
    :measure(pipe, echo, flow) => {
      id = @pick(:meter(pipe), :meter(other(pipe)), echo)
      @model.meter_says(pipe, id, flow)
      reading(@uuids[id], "{flow}")
    }
    :connect(_) | :disconnect(_) | :restart | :nothing => panic("these send no message")
  }

  (actor, send(actor.name(), message))
}

fn Lockstep.disconnect(edit self, party: Party) {
  if @connected.swap_remove(party) { close(party.name()) }
  @model.disconnect(party)
}

// Tells the model, and returns the challenge to echo to the server.
fn Lockstep.valve_says(edit self, pipe: Pipe, echo: Echo, said: Said) -> Text {
  id = @pick(:valve(pipe), :valve(other(pipe)), echo)
  @model.valve_says(pipe, id, said)
  @uuids[id]
}

fn other(pipe: Pipe) -> Pipe {
  if pipe is :riser { :garden } else { :riser }
}

fn Lockstep.pick(self, device: Party, neighbor: Party, echo: Echo) -> Id {
  ids = @challenges.get(if echo is :neighbors { neighbor } else { device }) else return 0
  ids.get(ids.size - if echo is :older { 2 } else { 1 }) else 0
}

fn Lockstep.compare(edit self, messages: [Text], expected: [Message]) {
  expect messages.map(it => field(it, "type")) == expected.map(it => field(it.json, "type"))
  for at, message in messages {
    Message { to, json, id } = expected[at]
    if id is some(number) and not @uuids.has(number) {
      uuid = field(message, if to is :operator(_) { "request" } else { "challenge" })
      expect not @uuids.values().has(uuid)
      @uuids[number] = uuid
      if to is not :operator(_) { @challenges.get_or_insert(to, []).push(number) }

      // A valve numbers each command's reports anew.
      if to is :valve(pipe) { @sequences[pipe] = 0 }
    }

    var exact = json.replace("ID", @uuids[id else 0])
    if field(message, "type") == "status" {
      // The simulated network takes a millisecond or two to deliver a request.
      (sent, arrived) = (field(json, "requested_at"), field(message, "requested_at"))
      expect time.parse(arrived) is some(a) and time.parse(sent) is some(s) and s <= a < s + 5ms
      exact = exact.replace(sent, arrived)
    }

    expect message == exact
    if to == :operator(:ann) and story([message]).ends_with("!") { @endings.push(story([message])) }
  }
}
