// The valves that are to be kept off, and the changes to that which are waiting for the disk.
import shared_state { Queue, Table, Tx, Visitor }
import tasks
import ./protocol { Hold }
import ./sessions { Session }

// What to wait on for `has_changes`.
pub const change_added: tasks.Notify = tasks.Notify.new()

pub type Intent = keep_off(since: Moment) | release
pub data Change { valve: Text, operator: Session, intent: Intent }

pub type Holds {
  pub readonly saved: Table<Text, Hold>,  // by valve
  waiting: Queue<Change> = Queue(),
}

pub fn Holds.new(holds: [Hold]) -> Holds {
  var saved = Table<Text, Hold>()
  for hold in holds { saved.put(hold.valve, hold) }
  Holds { saved }
}

pub fn Holds.visit_tables(edit self, edit visitor: Visitor) {
  @saved.visit(edit visitor)
  @waiting.visit(edit visitor)
}

// ## Changes

pub fn Holds.ask(edit self, edit tx: Tx, take change: Change) {
  @waiting.push_back(change)
  tx.wake_all(change_added)
}

pub fn Holds.has_changes(self) -> Bool { not @waiting.is_empty() }

// Each of these has to be passed to `settle`, in order, before any more are taken.
pub fn Holds.take_changes(edit self) -> List<Change> {
  var changes = List<Change>()
  while @waiting.pop_front() is some(change) { changes.push(change) }
  changes
}

pub fn Holds.is_altered_by(self, change: Change) -> Bool {
  @saved.has(change.valve) == (change.intent is :release)
}

// What to save for these changes.
pub fn Holds.after(self, changes: [Change]) -> List<Hold> {
  var next = copy @saved
  for change in changes { change.apply_to(edit next) }
  next.keys().map(valve => copy next.at(valve))
}

pub fn Holds.settle(edit self, change: Change, is_saved: Bool) {
  if is_saved { change.apply_to(edit @saved) }
}

fn Change.apply_to(self, edit holds: Table<Text, Hold>) {
  match @intent {
    :keep_off(since) => if not holds.has(@valve) {
      holds.put(@valve, Hold { valve: @valve, by: @operator.member.name, since })
    }
    :release => holds.remove(@valve)
  }
}
