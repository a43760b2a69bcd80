// The valves that are to be kept off, who follows them, and the changes that wait for the disk.
import shared_state { Queue, Table, Tx, Visitor }
import tasks
import ./protocol { Hold }
import ./sessions { Session, SessionId, Sessions }

// What to wait on for `has_changes`.
pub const change_added: tasks.Notify = tasks.Notify.new()

pub type Intent = keep_off(since: Moment) | release
pub data Change { valve: Text, operator: Session, intent: Intent }

// A session that hears each of a held valve's requests. It follows from when it watches the valve
// or sends `keep_off`.
data Follower {
  unanswered_keep_offs: Int = 0,   // With any of these, it goes on following after a release.
  hears_of_release: Bool = false,  // once it has watched, or had a `keep_off` answered
}

pub type Holds {
  pub readonly saved: Table<Text, Hold>,  // by valve
  waiting: Queue<Change> = Queue(),
  placing: Table<Text, Int> = Table(),  // how many unanswered `keep_off`s each valve has, if any
  followers: Table<Text, Map<SessionId, Follower>> = Table(),  // by valve
}

pub fn Holds.new(holds: [Hold]) -> Holds {
  var saved = Table<Text, Hold>()
  for hold in holds { saved.put(hold.valve, hold) }
  Holds { saved }
}

pub fn Holds.visit_tables(edit self, edit visitor: Visitor) {
  @saved.visit(edit visitor)
  @waiting.visit(edit visitor)
  @placing.visit(edit visitor)
  @followers.visit(edit visitor)
}

// A hold is in force while it's being saved, so that a slow disk doesn't leave the water on.
pub fn Holds.is_held(self, valve: Str) -> Bool { @saved.has(valve) or @placing.has(valve) }

// The held valves that pass a test.
pub fn Holds.valves_where(self, passes: fn(Text) -> Bool) -> List<Text> {
  @saved.keys_where((valve, _) => passes(valve))
    + @placing.keys_where((valve, _) => not @saved.has(valve) and passes(valve))
}

// ## Followers

pub spec fn Holds.is_followed_by(self, valve: Str, id: SessionId) -> Bool {
  @followers.get(valve) is some(followers) and followers.has(id)
}

pub fn Holds.followers_of(self, valve: Str) -> List<SessionId> {
  claim every id: SessionId { result.has(id) == @is_followed_by(valve, id) }

  followers = @followers.get(valve) else return []
  followers.keys()
}

pub fn Holds.who_hears_of_release(self, valve: Str) -> List<SessionId> {
  followers = @followers.get(valve) else return []
  followers.filter_map((id, follower) => if follower.hears_of_release { id } else { none })
}

// Does nothing if the valve isn't held.
pub fn Holds.follow(edit self, valve: Str, id: SessionId, sessions: Sessions) {
  if not @is_held(valve) { return }
  edit followers = @followers.get_or_insert(valve, Map())
  followers.retain((other, it) => it.unanswered_keep_offs > 0 or sessions.is_active(other))
  followers.get_or_insert(id, Follower {}).hears_of_release = true
}

// After a release, only those who are waiting to place a new hold are left.
fn Holds.drop_released_followers(edit self, valve: Str) {
  edit followers = @followers.at_to_edit(valve)
  followers.retain((_, follower) => follower.unanswered_keep_offs > 0)
  for _, edit follower in followers { follower.hears_of_release = false }
}

// ## Changes

pub fn Holds.ask(edit self, edit tx: Tx, take change: Change) {
  if change.intent is :keep_off(_) { @start_placing(change.valve, change.operator.id) }
  @waiting.push_back(change)
  tx.wake_all(change_added)
}

pub fn Holds.has_changes(self) -> Bool { not @waiting.is_empty() }

// Each of these has to be passed to `settle`, in order, before any more are taken.
pub fn Holds.take_changes(edit self) -> List<Change> {
  var changes = List<Change>()
  while @waiting.pop_front() is some(change) { changes.push(change) }
  changes
}

pub fn Holds.is_altered_by(self, change: Change) -> Bool {
  @saved.has(change.valve) == (change.intent is :release)
}

// What to save for these changes.
pub fn Holds.after(self, changes: [Change]) -> List<Hold> {
  var next = copy @saved
  for change in changes { change.apply_to(edit next) }
  next.keys().map(valve => copy next.at(valve))
}

pub fn Holds.settle(edit self, change: Change, is_saved: Bool) {
  valve = change.valve
  had_hold = @saved.has(valve)
  if is_saved { change.apply_to(edit @saved) }
  if change.intent is :keep_off(_) { @stop_placing(valve, change.operator.id) }
  if not @is_held(valve) {
    @followers.remove(valve)
  } else if had_hold and not @saved.has(valve) {
    @drop_released_followers(valve)
  }
}

fn Holds.start_placing(edit self, valve: Str, id: SessionId) {
  @placing.get_or_insert(valve, 0) += 1
  @followers.get_or_insert(valve, Map()).get_or_insert(id, Follower {}).unanswered_keep_offs += 1
}

fn Holds.stop_placing(edit self, valve: Str, id: SessionId) {
  @placing.at_to_edit(valve) -= 1
  if @placing.at(valve) == 0 { @placing.remove(valve) }
  @followers.at_to_edit(valve)[id].unanswered_keep_offs -= 1
}

fn Change.apply_to(self, edit holds: Table<Text, Hold>) {
  match @intent {
    :keep_off(since) => if not holds.has(@valve) {
      holds.put(@valve, Hold { valve: @valve, by: @operator.member.name, since })
    }
    :release => holds.remove(@valve)
  }
}
