// A request for a shutoff, what operators are shown of it, and when a hold follows it with another.
import uuid
import ./pace { Pace }
import ./protocol { State, Status }
import ./sessions { SessionId }
import ./shutoff { Challenge, Event, History, Outcome, Shutoff, Step }

const retry_time = 30s    // From a failure until a hold's next request.
const recheck_time = 60s  // The same, from a confirmation.
const renewal_gap = 5s    // The least time from a request's start until a hold's next.

// The claims hold for every request that the server has, whatever the devices send and in whatever
// order.
pub type Request {
  pub readonly id: uuid.Uuid,  // This isn't a challenge, since operators never see those.
  pub readonly valve: Text,
  requested_at: Moment,
  pub readonly shutoff: Shutoff,
  pub readonly history: ProofOnly<History>,  // up to the step that ended the shutoff
  pub watchers: List<SessionId>,
  pub pace: Pace,
  began_at: MonotonicTime,
  last_step_at: MonotonicTime,             // If the shutoff has ended, this is when.
  pub readonly is_outdated: Bool = false,  // by what its devices have done since it ended
  later_sequence: Int? = none,             // of the valve's newest report since it was confirmed
}
  claim @began_at == @history.start() and @last_step_at == @history.end()
  claim if @shutoff.stage is not :ended(_) { @shutoff.follows(@history) }
  claim if @shutoff.stage is :ended(:still_flowing(flow)) { @shutoff.last_reading?.flow == flow }

  // **No false comfort.** A shutoff is confirmed only on evidence that was made for it.
  claim if @shutoff.stage is :ended(:confirmed) { @history.shows_water_is_off() }

  // **No false blame.** A device is called silent only once it has had all of its time to answer.
  claim if @shutoff.stage is :ended(:valve_silent) { @history.shows_valve_is_quiet() }
  claim if @shutoff.stage is :ended(:meter_silent) { @history.shows_meter_is_quiet() }

  // Nor is a valve said not to have closed, if it has read closed for the last 10 seconds.
  claim if @shutoff.stage is :ended(:valve_not_closed) { not @history.shows_valve_stayed_closed() }

  // **No hasty verdict.** Water is said to keep running only once the pipe has had all of its time.
  // The 90 seconds can cut that short, but never if it's 30 or less.
  claim if @shutoff.stage is :ended(:still_flowing(_)) {
    @history.shows_pipe_had_its_time()
      or (@history.draining_time() > 30s and @history.end() >= @history.start() + 90s)
  }

  // **The true reason.** The outcome is the one that the history shows, and it isn't put off.
  claim if @shutoff.stage is :ended(outcome) {
    @history.ends_as(outcome)
  } else {
    every outcome: Outcome { not @history.ends_as(outcome) }
  }

  claim if @shutoff.stage is not :ended(_) {
    every now: MonotonicTime {
      if @history.has_timed_out(now) { @shutoff.is_due(now) }
    }
  }

  // **No endless wait.** Nothing that the devices do keeps a shutoff running past 90 seconds, and
  // by then the timer finds it due.
  claim if @shutoff.stage is not :ended(_) { @history.is_before(@history.start() + 90s) }
  claim if @shutoff.stage is not :ended(_) {
    every now: MonotonicTime { now < @history.start() + 90s or @shutoff.is_due(now) }
  }

pub fn Request.new(
  id: uuid.Uuid,
  valve: Str,
  requested_at: Moment,
  command: Challenge,
  draining_time: Duration,
  now: MonotonicTime,
) -> Request {
  claim result.history == :requested(command, draining_time, now)

  Request {
    id,
    valve,
    requested_at,
    shutoff: Shutoff(command, draining_time, now),
    history: proof_only(:requested(command, draining_time, now)),
    watchers: [],
    pace: Pace(now),
    began_at: now,
    last_step_at: now,
  }
}

// Returns false if the event was ignored.
pub fn Request.apply(edit self, step: Step) -> Bool {
  // The history leaves nothing out, and makes nothing up.
  claim if old @shutoff.stage is :ended(_) {
    identical(self, old self)
  } else {
    @history == :then(old @history, step)
  }

  claim if (old @history).has_timed_out(step.now) { @shutoff.stage is :ended(_) }

  if not @shutoff.is_running() { return false }
  @history = proof_only(:then(@history, step))
  @last_step_at = step.now
  @shutoff.apply(step.event, step.now, step.fresh)
}

// Whether the timer has something to do for this request.
pub fn Request.is_due(self, now: MonotonicTime) -> Bool {
  claim if @shutoff.stage is not :ended(_) and @history.has_timed_out(now) { result }

  @shutoff.is_due(now) or (@shutoff.is_running() and @pace.is_due(now))
}

// The event is a report on a confirmed shutoff's last command, newer than any before it, that says
// the valve isn't closed.
spec fn Request.is_reopened_by(self, event: Event) -> Bool {
  :valve_replied(echo, :position(sequence, :open | :closing)) = event else return false
  if (@later_sequence else @shutoff.last_sequence) is some(last) and sequence <= last {
    return false
  }

  @shutoff.stage is :ended(:confirmed) and echo == @shutoff.command
}

// Hears what a held valve's devices do once its request has ended. Returns true if that calls for
// another.
pub fn Request.hear_afterward(edit self, event: Event) -> Bool {
  claim @status() == (old self).status()
  claim @is_outdated == (result or old @is_outdated)
  claim result
    == (@shutoff.stage is :ended(_)
      and (event is :valve_connected | :meter_connected or (old self).is_reopened_by(event)))

  :ended(outcome) = @shutoff.stage else return false
  match event {
    :valve_connected | :meter_connected => {}
    :valve_replied(echo, :position(sequence, position)) => {
      if outcome is not :confirmed or echo != @shutoff.command { return false }
      if (@later_sequence else @shutoff.last_sequence) is some(last) and sequence <= last {
        return false
      }

      @later_sequence = sequence
      if position is :closed { return false }
    }
    else => return false
  }

  @is_outdated = true
  true
}

// Whether it's time for the next request, if the valve is held.
pub fn Request.needs_renewal(self, now: MonotonicTime) -> Bool {
  spec has_rested = now >= @history.end() + if @history.ends_as(:confirmed) { 60s } else { 30s }
  claim result
    == (@shutoff.stage is :ended(_)
      and now >= @history.start() + 5s
      and (has_rested or @is_outdated))

  :ended(outcome) = @shutoff.stage else return false
  rest = if outcome is :confirmed { recheck_time } else { retry_time }
  now >= @began_at + renewal_gap and (@is_outdated or now >= @last_step_at + rest)
}

// How an operator would take this status to say that its request ended.
spec fn outcome_in(status: Status) -> Outcome? {
  match status.state {
    :commanded | :accepted | :open | :closing | :measuring => none
    :confirmed => Outcome.confirmed
    :refused => Outcome.refused(try status.reason)
    :valve_silent => Outcome.valve_silent
    :valve_not_closed => Outcome.valve_not_closed
    :meter_silent => Outcome.meter_silent
    :still_flowing => Outcome.still_flowing(try status.flow)
  }
}

pub fn Request.status(self) -> Status {
  claim result.valve == @valve and result.request == @id
  claim if result.state is :confirmed { @history.shows_water_is_off() }

  // A status is final once the shutoff has ended, and only then gives an outcome: the true one.
  claim result.final == (@shutoff.stage is :ended(_))
  claim if outcome_in(result) is some(outcome) {
    result.final and @history.ends_as(outcome)
  } else {
    not result.final and result.state is :commanded | :accepted | :open | :closing | :measuring
  }

  Status {
    valve: @valve,
    request: @id,
    requested_at: @requested_at,
    state: state_of(@shutoff),
    final: not @shutoff.is_running(),
    flow: @shutoff.last_reading?.flow,
    reason: if @shutoff.stage is :ended(:refused(reason)) { reason } else { none },
  }
}

fn state_of(shutoff: Shutoff) -> State {
  match shutoff.stage {
    :commanded => :commanded
    :accepted => :accepted
    :open => :open
    :closing => :closing
    :measuring(_) | :pausing => :measuring
    :ended(outcome) => final_state(outcome)
  }
}

table final_state(outcome: Outcome) -> State {
  :confirmed        => :confirmed
  :refused(_)       => :refused
  :valve_silent     => :valve_silent
  :valve_not_closed => :valve_not_closed
  :meter_silent     => :meter_silent
  :still_flowing(_) => :still_flowing
}
