// Finds out who a client is, from its first message.
part of talk

fn sign_in(edit connection: listener.Connection, tokens: config.Tokens) -> Member {
  connection.mark_idle()
  :hello(hello) = read_message(edit connection) else fail GoodbyeReason.not_signed_in
  source = auth_throttle.from_conn(connection.socket).unless_long_token_text(hello.token)
  match auth_throttle.attempt(source, () => owner_of(hello.token, tokens)) {
    :valid(member) => member
    :invalid => fail GoodbyeReason.bad_token
    :try_later => fail GoodbyeReason.try_later
  }
}

// A token that has no role is no good, whatever other tokens its owner has.
fn owner_of(token: Str, tokens: config.Tokens) -> Member? {
  claim if result is some(member) {
    last auth.by_token returned :known(owner)
      and member.name == owner.caller_id
      and member.role.code == owner.role
  }

  // `any_from_text` leaves it to the caller to throttle guesses, as `sign_in` does.
  :known(owner) = auth.by_token(credentials.any_from_text(token), tokens) else return none
  Member { name: owner.caller_id, role: try Role.all.first_where(role => role.code == owner.role) }
}

// The token check named this member, and so did the throttle on guesses.
spec fn is_signed_in(member: Member) -> Bool {
  any owner_of returned some(owner) { member == owner }
    and any auth_throttle.attempt<Member> returned :valid(admitted) { member == admitted }
}
