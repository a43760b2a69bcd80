// What holds over a shutoff's whole life, whatever the devices send and in whatever order. The
// server never calls `replay`, which is here for its claims.
part of shutoff

pub data Step { event: Event, now: MonotonicTime, fresh: Challenge }

// The challenge that the valve was sent last: each connection gets a new one.
spec fn latest_command(first: Challenge, steps: [Step]) -> Challenge {
  step = steps.last() else return first
  if step.event is :valve_connected {
    step.fresh
  } else {
    latest_command(first, steps[..steps.size - 1])
  }
}

spec fn reports_closed(step: Step, command: Challenge) -> Bool {
  step.event is :valve_replied(echo, :position(_, :closed)) and echo == command
}

// The last step is a zero reading. Its challenge was made only once the valve had reported closed,
// in answer to its latest command.
spec fn ends_in_evidence(first: Challenge, steps: [Step]) -> Bool {
  any closed in 0..steps.size {
    reports_closed(steps[closed], latest_command(first, steps))
      and any asked in closed..steps.size - 1 {
        steps[steps.size - 1].event == :meter_replied(steps[asked].fresh, 0)
      }
  }
}

pub fn replay(first: Challenge, start: MonotonicTime, steps: [Step]) -> Shutoff {
  // **No false comfort.** A shutoff is confirmed only on evidence that was made for it.
  claim if result.stage is :ended(:confirmed) {
    any count in 1..=steps.size { ends_in_evidence(first, steps[..count]) }
  }

  // **No endless wait.** Nothing that the devices do keeps a shutoff running past 90 seconds, and
  // by then the timer finds it due.
  claim if result.stage is not :ended(_) {
    every now: MonotonicTime { now < start + 90s or result.is_due(now) }
  }

  claim if result.stage is not :ended(_) {
    every step in steps { step.now < start + 90s }
  }

  var shutoff = Shutoff(first, start)
  spec var closed = 0
  spec var asked = 0
  for at, step in steps {
    invariant shutoff.command == latest_command(first, steps[..at])
    invariant shutoff.deadline <= start + if shutoff.has_closed { 90s } else { 60s }
    invariant if shutoff.stage is :measuring(_) | :pausing {
      0 <= closed < at and reports_closed(steps[closed], shutoff.command)
    }

    invariant if shutoff.stage is :measuring(probe) {
      closed <= asked < at and probe == steps[asked].fresh
    }

    spec before = shutoff.stage
    _ = shutoff.apply(step.event, step.now, step.fresh)
    if not shutoff.is_running() { return shutoff }

    spec closed = if before is :measuring(_) | :pausing { closed } else { at }
    spec asked = if shutoff.stage == before { asked } else { at }
  }

  shutoff
}
