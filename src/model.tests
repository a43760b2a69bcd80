// A plain model of the server, written from README.md and NOTES.md. It says exactly what each
// client should be sent, and shares no code with the server. Times are in milliseconds.

pub type Pipe = riser | garden
pub type Operator = ann | bo
pub type Party = operator(Operator) | valve(Pipe) | meter(Pipe)

pub fn Party.name(self) -> Text {
  match self {
    :operator(operator) => operator.name
    :valve(pipe) => pipe.name
    :meter(pipe) => "{pipe.name}-meter"
  }
}

// The model can't know the server's random ids, so it numbers them.
pub type Id = Int

// `json` has ID in the place of `id`.
pub data Message { to: Party, json: Text, id: Id?, at: Int }

pub type Said = accept | refuse | position(sequence: Int, reads: Text)

type Run {
  id: Id,
  requested_at: Int,
  watchers: List<Operator>,
  command: Id,
  valve_due: Int,
  limit: Int,
  answer_due: Int,
  state: Text = "commanded",
  is_final: Bool = false,
  sequence: Int? = none,
  has_closed: Bool = false,
  closed_at: Int = 0,
  probe: Id? = none,
  asked_at: Int = 0,
  flow: Int? = none,
  read_at: Int = 0,
  next_at: Int = 0,  // once it's final, when a hold has reason to ask again
}

type Hold { by: Operator, since: Int, followers: List<Operator> = [] }

pub type Model {
  pub now: Int = 0,
  pub sent: List<Message> = [],
  drain_seconds: Map<Pipe, Int>,  // for the valves that the pairs file gives one
  runs: Map<Pipe, Run> = Map(),
  holds: Map<Pipe, Hold> = Map(),
  ids: Id = 0,
}

pub fn Model.new(take drain_seconds: Map<Pipe, Int>) -> Model { Model { drain_seconds } }

// ## What clients do

pub fn Model.shut_off(edit self, operator: Operator, pipe: Pipe) {
  if @is_running(pipe) { return @reject(operator, pipe, "already_running") }
  @start(pipe, operator)
}

pub fn Model.watch(edit self, operator: Operator, pipe: Pipe) {
  if not @runs.has(pipe) { return @reject(operator, pipe, "no_request") }
  if @holds.has(pipe) { @holds[pipe].followers.push_unique(operator) }
  @runs[pipe].watchers.push_unique(operator)
  @show(operator, pipe)
}

pub fn Model.keep_off(edit self, operator: Operator, pipe: Pipe) {
  if @is_running(pipe) { @watch(operator, pipe) } else { @shut_off(operator, pipe) }
  @holds.get_or_insert(pipe, Hold { by: operator, since: @now }).followers.push_unique(operator)
  @show_hold(operator, pipe)
}

pub fn Model.release(edit self, operator: Operator, pipe: Pipe) {
  hold = @holds.swap_remove(pipe) else return @reject(operator, pipe, "not_held")
  members = "\"valve\":\"{pipe.name}\",\"by\":\"{operator.name}\""
  for it in Operator.all {
    if it == operator or hold.followers.has(it) { @tell(:operator(it), "released", members, none) }
  }
}

pub fn Model.list_holds(edit self, operator: Operator) {
  for pipe in @holds.keys().sorted_by(it => it.name) {
    @show_hold(operator, pipe)
    @show(operator, pipe)
  }

  @tell(:operator(operator), "end_of_holds", "\"count\":{@holds.size}", none)
}

pub fn Model.valve_says(edit self, pipe: Pipe, echo: Id, said: Said) {
  @check_limits(pipe)
  is_rechecked = @holds.has(pipe) and @runs[pipe].state == "confirmed"
  if is_rechecked and echo == @runs[pipe].command and said is :position(sequence, reads) {
    if @runs[pipe].sequence is some(highest) and sequence > highest {
      @runs[pipe].sequence = sequence
      if reads != "closed" { return @hurry(pipe) }
    }
  }

  if not @is_running(pipe) or echo != @runs[pipe].command { return @ignore(:valve(pipe), echo) }
  run = copy @runs[pipe]
  match said {
    :refuse => return @end(pipe, "refused")
    :accept => {
      if run.state != "commanded" { return @ignore(:valve(pipe), echo) }
      @enter(pipe, "accepted")
    }
    :position(sequence, reads) => {
      is_old = run.sequence is some(highest) and sequence <= highest
      if not is_old { @runs[pipe].sequence = sequence }
      if is_old or run.state == "commanded" { return @ignore(:valve(pipe), echo) }
      @enter(pipe, if reads == "closed" { "measuring" } else { reads })
      if reads == "closed" and run.state != "measuring" {
        drained_at = @now + 1_000 * (@drain_seconds.get(pipe) else 30)
        if not run.has_closed { @runs[pipe].limit = min(drained_at, run.answer_due) }
        @runs[pipe].has_closed = true
        @runs[pipe].closed_at = @now
        @runs[pipe].asked_at = @now
        @ask(pipe)
      }
    }
  }

  @runs[pipe].valve_due = @now + 10_000
}

pub fn Model.meter_says(edit self, pipe: Pipe, echo: Id, flow: Int) {
  @check_limits(pipe)
  if not @is_running(pipe) or @runs[pipe].probe != echo { return @ignore(:meter(pipe), echo) }
  edit run = @runs[pipe]
  is_news = run.flow != flow
  (run.flow, run.read_at, run.probe) = (flow, @now, none)
  if flow == 0 { @end(pipe, "confirmed") } else if is_news { @publish(pipe) }
}

pub fn Model.connect(edit self, party: Party) {
  match party {
    :operator(_) => {}
    :valve(pipe) => {
      @check_limits(pipe)
      if not @is_running(pipe) { return @hurry(pipe) }
      if @runs[pipe].state == "measuring" { @runs[pipe].valve_due = @now + 10_000 }
      @command(pipe)
      @enter(pipe, "commanded")
    }
    :meter(pipe) => {
      @check_limits(pipe)
      if not @is_running(pipe) { return @hurry(pipe) }
      if @runs[pipe].probe is not none { @ask(pipe) }
    }
  }
}

pub fn Model.disconnect(edit self, party: Party) {
  @sent.retain(message => message.to != party)
  for _, edit run in @runs { run.watchers.retain(watcher => party != :operator(watcher)) }
  for _, edit hold in @holds {
    hold.followers.retain(follower => party != :operator(follower))
  }
}

// For what it sent. If it's a valve that reads closed, that's as if it had reconnected.
pub fn Model.cut_off(edit self, party: Party) {
  if party is :valve(pipe) {
    @check_limits(pipe)
    if @is_running(pipe) and @runs[pipe].state == "measuring" { @connect(party) }
  }

  @disconnect(party)
}

pub fn Model.restart(edit self) {
  @runs.clear()
  for pipe in @holds.keys() { @start(pipe, none) }
}

// ## Time

pub fn Model.run_timers(edit self) {
  for pipe in Pipe.all {
    @check_limits(pipe)
    if not @is_running(pipe) { continue }
    edit run = @runs[pipe]
    if run.state == "measuring" and run.probe is none and @now >= run.read_at + 1_000 {
      run.asked_at = @now
      @ask(pipe)
    }
  }

  for pipe in @holds.keys() {
    due = max(@runs[pipe].next_at, @runs[pipe].requested_at + 5_000)
    if not @is_running(pipe) and @now >= due { @start(pipe, none) }
  }
}

fn Model.hurry(edit self, pipe: Pipe) {
  if @holds.has(pipe) { @runs[pipe].next_at = @now }
}

fn Model.check_limits(edit self, pipe: Pipe) {
  if not @is_running(pipe) { return }
  run = copy @runs[pipe]
  time = min(@now, run.limit)
  if run.state != "measuring" {
    if time >= run.valve_due { return @end(pipe, "valve_silent") }
    if time == run.limit { @end(pipe, "valve_not_closed") }
  } else {
    is_flowing = run.flow is not none and run.limit - run.read_at <= 11_000
    quiet_for = (if is_flowing { time } else { min(@now, run.answer_due) }) - run.asked_at
    if run.probe is not none and quiet_for >= 10_000 { return @end(pipe, "meter_silent") }
    if time == run.limit and is_flowing { return @end(pipe, "still_flowing") }
    if @now < run.answer_due { return }
    @end(
      pipe,
      if run.answer_due - run.closed_at >= 10_000 { "still_flowing" } else { "valve_not_closed" },
    )
  }
}

// ## What the server does

pub fn Model.is_running(self, pipe: Pipe) -> Bool { @runs.get(pipe)?.is_final == false }

pub fn Model.is_answer_due(self) -> Bool {
  @runs.any((_, run) => not run.is_final and @now >= run.answer_due)
}

fn Model.new_id(edit self) -> Id {
  @ids += 1
  @ids
}

fn Model.start(edit self, pipe: Pipe, asker: Operator?) {
  id = @new_id()
  @runs[pipe] = Run {
    id,
    requested_at: @now,
    watchers: @holds.get(pipe)?.followers else [],
    command: 0,
    valve_due: @now + 10_000,
    limit: @now + 60_000,
    answer_due: @now + 90_000,
  }

  if asker is some(operator) {
    @runs[pipe].watchers.push_unique(operator)
    @tell(:operator(operator), "started", "\"valve\":\"{pipe.name}\",\"request\":\"ID\"", id)
  }

  @command(pipe)
  @publish(pipe)
}

fn Model.command(edit self, pipe: Pipe) {
  id = @new_id()
  edit run = @runs[pipe]
  (run.command, run.sequence) = (id, none)
  @tell(:valve(pipe), "close", `"challenge":"ID"`, id)
}

fn Model.ask(edit self, pipe: Pipe) {
  id = @new_id()
  @runs[pipe].probe = id
  @tell(:meter(pipe), "measure", `"challenge":"ID"`, id)
}

fn Model.enter(edit self, pipe: Pipe, state: Str) {
  edit run = @runs[pipe]
  if run.state == state { return }
  (run.state, run.probe) = (state, none)
  @publish(pipe)
}

fn Model.end(edit self, pipe: Pipe, state: Str) {
  @runs[pipe].is_final = true
  @runs[pipe].next_at = @now + if state == "confirmed" { 60_000 } else { 30_000 }
  @enter(pipe, state)
}

fn Model.publish(edit self, pipe: Pipe) {
  for watcher in copy @runs[pipe].watchers { @show(watcher, pipe) }
}

fn Model.show(edit self, operator: Operator, pipe: Pipe) {
  run = copy @runs[pipe]
  var members = "\"valve\":\"{pipe.name}\",\"request\":\"ID\""
  members.add(",\"requested_at\":\"{Moment.from_ms(run.requested_at)}\"")
  members.add(",\"state\":\"{run.state}\",\"final\":{run.is_final}")
  if run.flow is some(flow) { members.add(",\"flow\":{flow}") }
  if run.state == "refused" { members.add(",\"reason\":\"{pipe.name} is jammed\"") }
  @tell(:operator(operator), "status", members, run.id)
}

fn Model.show_hold(edit self, operator: Operator, pipe: Pipe) {
  var members = "\"valve\":\"{pipe.name}\",\"by\":\"{@holds[pipe].by.name}\""
  members.add(",\"since\":\"{Moment.from_ms(@holds[pipe].since)}\"")
  @tell(:operator(operator), "held", members, none)
}

fn Model.reject(edit self, operator: Operator, pipe: Pipe, reason: Str) {
  @tell(:operator(operator), "rejected", "\"valve\":\"{pipe.name}\",\"reason\":\"{reason}\"", none)
}

fn Model.ignore(edit self, device: Party, echo: Id) {
  @tell(device, "ignored", `"challenge":"ID"`, echo)
}

fn Model.tell(edit self, to: Party, kind: Str, members: Str, id: Id?) {
  @sent.push(Message { to, json: "\{\"type\":\"{kind}\",{members}}", id, at: @now })
}
