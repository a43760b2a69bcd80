// The valves that are to be kept off, who follows them, and the changes that wait for the disk.
import shared_state { Queue, Table, Tx, Visitor }
import tasks
import ./protocol { Hold }
import ./sessions { Session, SessionId, Sessions }

// What to wait on for `has_changes`.
pub const change_added: tasks.Notify = tasks.Notify.new()

pub type Intent = keep_off(since: Moment) | release
pub data Change { valve: Text, operator: Session, intent: Intent }

pub type Holds {
  pub readonly saved: Table<Text, Hold>,  // by valve
  waiting: Queue<Change> = Queue(),
  placing: Table<Text, Map<SessionId, Int>> = Table(),  // each session's unanswered `keep_off`s
  followers: Table<Text, List<SessionId>> = Table(),
}

pub fn Holds.new(holds: [Hold]) -> Holds {
  var saved = Table<Text, Hold>()
  for hold in holds { saved.put(hold.valve, hold) }
  Holds { saved }
}

pub fn Holds.visit_tables(edit self, edit visitor: Visitor) {
  @saved.visit(edit visitor)
  @waiting.visit(edit visitor)
  @placing.visit(edit visitor)
  @followers.visit(edit visitor)
}

// A hold is in force while it's being saved, so that a slow disk doesn't leave the water on.
pub fn Holds.is_held(self, valve: Str) -> Bool { @saved.has(valve) or @placing.has(valve) }

// The held valves that pass a test.
pub fn Holds.valves_where(self, passes: fn(Text) -> Bool) -> List<Text> {
  @saved.keys_where((valve, _) => passes(valve))
    + @placing.keys_where((valve, _) => not @saved.has(valve) and passes(valve))
}

// ## Followers

pub spec fn Holds.is_followed_by(self, valve: Str, id: SessionId) -> Bool {
  (@followers.get(valve) is some(followers) and followers.has(id))
    or (@placing.get(valve) is some(askers) and askers.has(id))
}

// Does nothing if the valve isn't held.
pub fn Holds.follow(edit self, valve: Str, id: SessionId, sessions: Sessions) {
  if not @is_held(valve) { return }
  edit followers = @followers.get_or_insert(valve, [])
  followers.retain(follower => sessions.is_active(follower))
  followers.push_unique(id)
}

// Those who are to be told of the hold's release.
pub fn Holds.followers_of(self, valve: Str) -> List<SessionId> { @followers.get(valve) else [] }

// Those who watch each of the valve's requests from its start.
pub fn Holds.watchers_of(self, valve: Str) -> List<SessionId> {
  claim every id: SessionId { result.has(id) == @is_followed_by(valve, id) }

  var watchers = @followers_of(valve)
  if @placing.get(valve) is some(askers) {
    for id, _ in askers { watchers.push_unique(id) }
  }

  watchers
}

// ## Changes

pub fn Holds.ask(edit self, edit tx: Tx, take change: Change) {
  if change.intent is :keep_off(_) {
    @placing.get_or_insert(change.valve, Map()).increment(change.operator.id)
  }

  @waiting.push_back(change)
  tx.wake_all(change_added)
}

pub fn Holds.has_changes(self) -> Bool { not @waiting.is_empty() }

// Each of these has to be passed to `settle`, in order, before any more are taken.
pub fn Holds.take_changes(edit self) -> List<Change> {
  var changes = List<Change>()
  while @waiting.pop_front() is some(change) { changes.push(change) }
  changes
}

pub fn Holds.is_altered_by(self, change: Change) -> Bool {
  @saved.has(change.valve) == (change.intent is :release)
}

// What to save for these changes.
pub fn Holds.after(self, changes: [Change]) -> List<Hold> {
  var next = copy @saved
  for change in changes { change.apply_to(edit next) }
  next.keys().map(valve => copy next.at(valve))
}

pub fn Holds.settle(edit self, change: Change, is_saved: Bool) {
  valve = change.valve
  had_hold = @saved.has(valve)
  if is_saved { change.apply_to(edit @saved) }
  if change.intent is :keep_off(_) { @stop_placing(valve, change.operator.id) }
  is_released = had_hold and not @saved.has(valve)
  if is_released or not @is_held(valve) { @followers.remove(valve) }
}

fn Holds.stop_placing(edit self, valve: Str, id: SessionId) {
  edit askers = @placing.at_to_edit(valve)
  askers[id] -= 1
  if askers[id] == 0 { _ = askers.swap_remove(id) }
  if askers.is_empty() { @placing.remove(valve) }
}

fn Change.apply_to(self, edit holds: Table<Text, Hold>) {
  match @intent {
    :keep_off(since) => if not holds.has(@valve) {
      holds.put(@valve, Hold { valve: @valve, by: @operator.member.name, since })
    }
    :release => holds.remove(@valve)
  }
}
