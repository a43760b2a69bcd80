// The valves that are to be kept off.
import shared_state { Table, Visitor }
import ./protocol { Hold }

pub type Holds {
  pub readonly saved: Table<Text, Hold>,  // by valve
}

pub fn Holds.new(holds: [Hold]) -> Holds {
  var saved = Table<Text, Hold>()
  for hold in holds { saved.put(hold.valve, hold) }
  Holds { saved }
}

pub fn Holds.visit_tables(edit self, edit visitor: Visitor) { @saved.visit(edit visitor) }
