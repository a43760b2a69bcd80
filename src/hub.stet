// The state that all connections share, and what each message does to it. A change runs on a draft,
// so if it fails or panics, the state stays as it was and the other connections carry on.
import shared_state { SharedState, Tx, Visitor }
import ./protocol { FromClient, GoodbyeReason }
import ./sessions { Session, Sessions }
import ./site { Member }

pub shared port Shared = SharedState<Hub>

pub type Hub { pub sessions: Sessions = Sessions() }

fn Hub.visit_tables(edit self, edit visitor: Visitor) { @sessions.visit_tables(edit visitor) }

pub fn new() -> SharedState<Hub> { shared_state.new(Hub {}, Hub.visit_tables) }

pub fn Hub.connect(edit self, edit tx: Tx, member: Member) -> Session {
  session = @sessions.open(edit tx, member)
  @sessions.tell(edit tx, session.id, :welcome(member))
  session
}

pub fn Hub.receive(edit self, edit tx: Tx, session: Session, message: FromClient)
    fails GoodbyeReason {
  if not @sessions.is_active(session.id) { return }
  match message {
    :ping => @sessions.tell(edit tx, session.id, :pong)
    :hello(_) => fail GoodbyeReason.not_allowed
  }
}
