// The state that all connections share, and what each message does to it. A change runs on a draft,
// so if it fails or panics, the state stays as it was and the other connections carry on.
part hub_spec

import shared_state { SharedState, Table, Tx, Visitor }
import tasks
import uuid
import ./holds { Change, Holds }
import ./protocol {
  Challenged, EndOfHolds, FromClient, GoodbyeReason, Hold, Rejected, RejectionReason, Released,
  Started,
}
import ./request { Request }
import ./sessions { Session, Sessions }
import ./shutoff { Challenge, Event, Step, ValveReply }
import ./site { Member, Role, Site }

const timer_interval = 100ms

pub shared port Shared = SharedState<Hub>

pub type Hub {
  pub sessions: Sessions = Sessions(),
  site: Frozen<Site>,
  requests: Table<Text, Request> = Table(),  // each valve's latest
  pub readonly holds: Holds,
}
  claim every valve: Text {
    if @requests.get(valve) is some(latest) { latest.valve == valve }
  }

  // Each valve keeps its meter and its draining time.
  claim every method { @site == old @site }

  // **Its own time.** Each request has its valve's draining time.
  claim every valve: Text {
    if @requests.get(valve) is some(latest) {
      @site.pipes.get(valve)?.draining_time == latest.history.draining_time()
    }
  }

  // **Nothing is made up.** A status shows its valve's request as the change leaves it.
  claim every method {
    every Sessions.tell(message: message) returned _ {
      if message is :status(told) {
        @requests.get(told.valve) is some(it) and told == it.status()
      }
    }
  }

  // **A hold lasts.** Once it's saved, it stays as it is until a release of its valve is saved.
  claim every method {
    every valve: Text {
      if (old @holds).saved.get(valve) is some(hold) and @holds.saved.get(valve) != hold {
        any Holds.settle(change: change, is_saved: is_saved) returned _ {
          is_saved and change.valve == valve and change.intent is :release
        }
      }
    }
  }

fn Hub.visit_tables(edit self, edit visitor: Visitor) {
  @sessions.visit_tables(edit visitor)
  @requests.visit(edit visitor)
  @holds.visit_tables(edit visitor)
}

pub fn new(site: Site, saved: [Hold]) -> SharedState<Hub> {
  shared_state.new(Hub(site, saved), Hub.visit_tables)
}

fn Hub.new(site: Site, saved: [Hold]) -> Hub {
  claim result.site.value == site

  Hub { site: Frozen.of(site), holds: Holds(saved) }
}

// A counter would repeat itself after a restart, and a device could answer ahead of time.
fn random_id() -> uuid.Uuid {
  claim any Random.bytes(count) returned bytes { count == 16 and result == uuid.v4(bytes) }

  uuid.v4(Random.bytes(16))
}

pub fn Hub.connect(edit self, edit tx: Tx, member: Member) -> Session {
  claim result.member == member

  // A device's own shutoff hears that it has connected, and no other does.
  claim every valve: Text {
    (before, after) = ((old @requests).get(valve), @requests.get(valve))
    if @speaks_for(member, valve) {
      has_heard(
        before,
        after,
        if member.role is :valve { :valve_connected } else { :meter_connected },
      )
    } else {
      is_unchanged(before, after)
    }
  }

  session = @sessions.open(edit tx, member)
  @sessions.tell(edit tx, session.id, :welcome(member))
  match member.role {
    :operator => {}
    :valve => _ = @advance(edit tx, member.name, :valve_connected)
    :meter => _ = @advance(edit tx, @site.valves[member.name], :meter_connected)
  }

  session
}

pub fn Hub.receive(edit self, edit tx: Tx, session: Session, message: FromClient)
    fails GoodbyeReason {
  spec role = session.member.role
  spec is_active = (old @sessions).is_active(session.id)

  // **Who may do what.** A device's reply reaches its own valve's shutoff. An operator's `shut_off`
  // or `keep_off` starts one, unless one is running. Nothing else that a client says affects any
  // request.
  claim every valve: Text {
    (before, after) = ((old @requests).get(valve), @requests.get(valve))
    asks = role is :operator
      and message is :shut_off(target) | :keep_off(target)
      and target.valve == valve
    if is_active and @speaks_for(session.member, valve) and event_in(message, role) is some(event) {
      succeeds and has_heard(before, after, event)
    } else if is_active and asks and @site.pipes.has(valve) and not is_running(before) {
      succeeds and is_new(after, old @holds, asker: session.id)
    } else {
      is_unchanged(before, after)
    }
  }

  // Only an operator's own message asks for a hold, or for its release.
  claim before Holds.ask(change: change) {
    role is :operator and change.operator == session and asks_for(message, change)
  }

  if not @sessions.is_active(session.id) { return }
  if not message.may_come_from(session.member.role) { fail GoodbyeReason.not_allowed }
  match message {
    :hello(_) => panic("nobody may sign in twice")
    :ping => @sessions.tell(edit tx, session.id, :pong)
    :shut_off(target) => @shut_off(edit tx, session, target.valve)
    :watch(target) => @watch(edit tx, session, target.valve)
    :keep_off(target) => @keep_off(edit tx, session, target.valve)
    :release(target) => @release(edit tx, session, target.valve)
    :holds => @list_holds(edit tx, session)
    :accept(it) => @hear_valve(edit tx, session, it.challenge, :accept)
    :refuse(it) => @hear_valve(edit tx, session, it.challenge, :refuse(it.reason))
    :position(it) =>
      @hear_valve(edit tx, session, it.challenge, :position(it.sequence, it.position))
    :reading(it) => @hear_meter(edit tx, session, it.challenge, it.flow)
  } catch Rejected(rejected) {
    @sessions.tell(edit tx, session.id, :rejected(rejected))
  }
}

// A device is about to lose its connection for what it sent.
pub fn Hub.cut_off(edit self, edit tx: Tx, device: Session) {
  // A valve's own shutoff hears of it, unless the connection was already over. No other does.
  claim every valve: Text {
    (before, after) = ((old @requests).get(valve), @requests.get(valve))
    if device.member == Member { name: valve, role: :valve }
        and (old @sessions).is_active(device.id) {
      has_heard(before, after, :valve_cut_off)
    } else {
      is_unchanged(before, after)
    }
  }

  if device.member.role is :valve and @sessions.is_active(device.id) {
    _ = @advance(edit tx, device.member.name, :valve_cut_off)
  }
}

// ## Operators

// A second request can't share one that's running, whose replies are older than it is.
fn Hub.shut_off(edit self, edit tx: Tx, operator: Session, valve: Str) fails Rejected {
  if not @site.has_valve(valve) { fail Rejected { valve, reason: :unknown_valve } }
  if @requests.get(valve) is some(latest) and latest.shutoff.is_running() {
    fail Rejected { valve, reason: :already_running }
  }

  @start_request(edit tx, valve, operator)
}

// With no operator, it's the valve's hold that asks.
fn Hub.start_request(edit self, edit tx: Tx, valve: Str, asker: Session?) {
  claim before Request.new(command: command, now: now) { is_drawn_now(command, now) }
  claim every other: Text {
    other == valve or identical(@requests.get(other), (old @requests).get(other))
  }

  claim @requests.get(valve) is some(it)
    and it.valve == valve
    and @site.pipes.get(valve)?.draining_time == it.history.draining_time()

  draining_time = @site.pipes[valve].draining_time
  var started =
    Request(random_id(), valve, Clock.now(), random_id(), draining_time, Clock.monotonic())
  started.watchers = @holds.followers_of(valve)
  if asker is some(operator) {
    started.watchers.push_unique(operator.id)
    tx.log_after_commit("request {started.id}: {operator.member.name} asks to shut off {valve}")
    @sessions.tell(edit tx, operator.id, :started(Started { valve, request: started.id }))
  } else {
    tx.log_after_commit("request {started.id}: started by the hold on {valve}")
  }

  @send_command(edit tx, started)
  @requests.put(valve, started)
  @publish(edit tx, valve)
}

// Shows the valve's latest request, and follows it to its end if it's still running. If the valve
// is held, it follows the later ones too.
fn Hub.watch(edit self, edit tx: Tx, operator: Session, valve: Str) fails Rejected {
  claim every other: Text {
    (before, after) = ((old @requests).get(other), @requests.get(other))
    is_unchanged(before, after) and after?.valve == before?.valve
  }

  if not @site.has_valve(valve) { fail Rejected { valve, reason: :unknown_valve } }
  @holds.follow(valve, operator.id, @sessions)
  edit latest = @requests.get_to_edit(valve) else fail Rejected { valve, reason: :no_request }
  latest.watchers.retain(watcher => @sessions.is_active(watcher))
  if latest.shutoff.is_running() { latest.watchers.push_unique(operator.id) }
  @sessions.tell(edit tx, operator.id, :status(latest.status()))
}

fn Hub.publish(edit self, edit tx: Tx, valve: Str) {
  claim if @requests.get(valve) is some(it) {
    every watcher in it.watchers {
      Sessions.tell(id: watcher, message: :status(it.status())) called
    }
  }

  changed = @requests.at(valve)
  status = changed.status()
  for watcher in changed.watchers { @sessions.tell(edit tx, watcher, :status(status)) }
  if status.final {
    tx.log_after_commit("request {changed.id}: {changed.valve} ended as {status.state.name}")
  }
}

// ## Holds

fn Hub.keep_off(edit self, edit tx: Tx, operator: Session, valve: Str) fails Rejected {
  @shut_off(edit tx, operator, valve) catch Rejected { reason: :already_running, .. } {
    @watch(edit tx, operator, valve)
  }

  @holds.ask(edit tx, Change { valve, operator, intent: :keep_off(Clock.now()) })
}

fn Hub.release(edit self, edit tx: Tx, operator: Session, valve: Str) fails Rejected {
  if not @site.has_valve(valve) and not @holds.saved.has(valve) {
    fail Rejected { valve, reason: :unknown_valve }
  }

  @holds.ask(edit tx, Change { valve, operator, intent: :release })
}

pub fn Hub.take_changes(edit self) -> List<Change> { @holds.take_changes() }

// Answers a `keep_off` or a `release`, once it's known whether it would survive a crash.
pub fn Hub.settle(edit self, edit tx: Tx, change: Change, is_saved: Bool) {
  claim before Sessions.tell(message: message) { is_saved or message is :rejected(_) }
  claim if is_saved {
    @holds.saved.has(change.valve) == (change.intent is :keep_off(_))
  }

  Change { valve, operator, intent } = change
  had_hold = @holds.saved.has(valve)
  var hearers = @holds.who_hears_of_release(valve)
  @holds.settle(change, is_saved)
  if intent is :keep_off(_) { @holds.follow(valve, operator.id, @sessions) }
  if not is_saved { return @reject(edit tx, operator, valve, :not_saved) }
  match intent {
    :keep_off(_) => {
      if not had_hold {
        tx.log_after_commit("hold on {valve}: placed by {operator.member.name}")
      }

      @sessions.tell(edit tx, operator.id, :held(@holds.saved.at(valve)))
    }
    :release => {
      if not had_hold { return @reject(edit tx, operator, valve, :not_held) }
      tx.log_after_commit("hold on {valve}: released by {operator.member.name}")
      released = Released { valve, by: operator.member.name }
      hearers.push_unique(operator.id)
      for hearer in hearers { @sessions.tell(edit tx, hearer, :released(released)) }
    }
  }
}

fn Hub.reject(edit self, edit tx: Tx, operator: Session, valve: Str, reason: RejectionReason) {
  @sessions.tell(edit tx, operator.id, :rejected(Rejected { valve, reason }))
}

fn Hub.list_holds(edit self, edit tx: Tx, operator: Session) {
  valves = @holds.saved.keys().sorted()
  for valve in valves {
    @sessions.tell(edit tx, operator.id, :held(@holds.saved.at(valve)))
    if @requests.get(valve) is some(latest) {
      @sessions.tell(edit tx, operator.id, :status(latest.status()))
    }
  }

  @sessions.tell(edit tx, operator.id, :end_of_holds(EndOfHolds { count: valves.size }))
}

fn Hub.needs_renewal(self, valve: Str, now: MonotonicTime) -> Bool {
  if @requests.get(valve) is some(latest) and not latest.needs_renewal(now) { return false }
  @holds.is_held(valve) and @site.has_valve(valve)
}

fn Hub.due_renewals(self, now: MonotonicTime) -> List<Text> {
  @holds.valves_where(valve => @needs_renewal(valve, now))
}

// Starts a held valve's next request, if it's due.
pub fn Hub.renew(edit self, edit tx: Tx, valve: Str, now: MonotonicTime) {
  spec before = (old @requests).get(valve)

  // **No uninvited shutoff.** Only a held valve gets a request, and never in place of a running
  // one.
  claim every other: Text {
    identical(@requests.get(other), (old @requests).get(other))
      or (other == valve
        and @holds.is_held(valve)
        and @site.pipes.has(valve)
        and not is_running(before)
        and is_new(@requests.get(valve), @holds, asker: none))
  }

  // **No forgotten hold.** A minute after its last request, a held valve has another running.
  claim if @holds.saved.has(valve) and @site.pipes.has(valve) and is_neglected(before, now) {
    is_running(@requests.get(valve))
  }

  if @needs_renewal(valve, now) { @start_request(edit tx, valve, none) }
}

// ## Devices

fn Hub.send_command(edit self, edit tx: Tx, running: Request) {
  @sessions.tell_device(edit tx, running.valve, :close(Challenged {
    challenge: running.shutoff.command,
  }))
}

// A reply doesn't name a valve. Its session decides which shutoff it's for.
fn Hub.hear_valve(edit self, edit tx: Tx, valve: Session, echo: Challenge, take reply: ValveReply) {
  if not @advance(edit tx, valve.member.name, :valve_replied(echo, reply)) {
    @sessions.tell(edit tx, valve.id, :ignored(Challenged { challenge: echo }))
  }
}

fn Hub.hear_meter(edit self, edit tx: Tx, meter: Session, echo: Challenge, flow: shutoff.Flow) {
  if not @advance(edit tx, @site.valves[meter.member.name], :meter_replied(echo, flow)) {
    @sessions.tell(edit tx, meter.id, :ignored(Challenged { challenge: echo }))
  }
}

// Applies an event to a valve's shutoff, and sends each party what's new to it. Returns false if
// the event was ignored.
fn Hub.advance(edit self, edit tx: Tx, valve: Str, event: Event) -> Bool {
  claim has_heard((old @requests).get(valve), @requests.get(valve), event)
  claim every other: Text {
    other == valve or identical(@requests.get(other), (old @requests).get(other))
  }

  claim before Request.apply(step: step) { is_drawn_now(step.fresh, step.now) }

  // A shutoff never ends without its watchers being told.
  claim if is_running((old @requests).get(valve)) and not is_running(@requests.get(valve)) {
    Hub.publish(valve: valve) called
  }

  before = copy (@requests.get(valve) else return false)
  var after = copy before
  now = Clock.monotonic()
  has_counted = after.apply(Step { event, now, fresh: random_id() })
    or (@holds.is_held(valve) and after.hear_afterward(event))
  if after.shutoff.command != before.shutoff.command { @send_command(edit tx, after) }
  if after.shutoff.stage is :measuring(challenge) and after.shutoff.stage != before.shutoff.stage {
    @sessions.tell_device(edit tx, @site.pipes[valve].meter, :measure(Challenged { challenge }))
  }

  // Progress may have to wait its turn, but an outcome never does.
  is_news = after.status() != before.status()
  is_told = if after.shutoff.is_running() { after.pace.take_turn(is_news, now) } else { is_news }
  @requests.put(valve, after)
  if is_told { @publish(edit tx, valve) }
  has_counted
}

// ## Time

// Ends the shutoffs whose time is up, asks meters again, sends news that had to wait, and starts
// the holds' requests. A panic here is left to end the server, since operators would otherwise wait
// for answers that never come.
pub fn run_timers() {
  claim before Hub.advance(event: event) { event is :time_passed }
  claim never uses Request.apply except [Hub.advance]

  while tasks.sleep(timer_interval) is :woke {
    now = Clock.monotonic()
    due = shared_state.read(Shared, hub => hub.requests.keys_where((_, it) => it.is_due(now)))
    for valve in due {
      _ = shared_state.change(Shared, (hub, tx) => hub.advance(edit tx, valve, :time_passed))
    }

    renew_holds(now)
  }
}

pub fn renew_holds(now: MonotonicTime) {
  for valve in shared_state.read(Shared, hub => hub.due_renewals(now)) {
    shared_state.change(Shared, (hub, tx) => hub.renew(edit tx, valve, now))
  }
}
