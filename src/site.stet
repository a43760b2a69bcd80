// Who may connect, in what role, and which meter is on each valve's pipe.
import server/config
import ./pairs_file { Pipe }

const max_valves = 10_000
const spare_connections = 16  // for operators, and for devices as they reconnect
pub const max_name_size = 64

// A role's code is how the tokens file gives it.
pub table Role | code: Int {
  operator     | 1
  valve        | 2
  meter        | 3
}

pub data Member { name: Text, role: Role }
pub data Pair { valve: Text, meter: Text, draining_time: Duration }

pub type Site { pub readonly pairs: List<Pair> }
  // Each valve has one meter of its own, and each meter has one valve.
  claim every j in 0..@pairs.size {
    every i in 0..j {
      @pairs[i].valve != @pairs[j].valve and @pairs[i].meter != @pairs[j].meter
    }
  }

pub data BadSite { name: Text, problem: Problem }

pub table Problem | words: Literal {
  long_name       | "is too long for a name"
  two_roles       | "has tokens for two roles"
  no_role         | "has a role other than 1 (operator), 2 (valve) or 3 (meter)"
  not_a_valve     | "is paired as a valve, but has no valve's token"
  not_a_meter     | "is paired as a meter, but has no meter's token"
  shared          | "is paired with two valves"
  unpaired        | "isn't in any pair"
  too_many        | "is one valve more than a server can have"
}

BadSite is Shown {
  fn text(self) -> LogLine { "{@name} {@problem.words}" }
}

// `pipes` has the pipe for each valve. Whatever looks like a slip is refused, since it would
// otherwise first show when a pipe has burst.
pub fn Site.new(tokens: config.Tokens, pipes: Map<Text, Pipe>) -> Site {
  claim if succeeds {
    result.pairs.size == pipes.size and every pair in result.pairs {
      pipes.get(pair.valve) == Pipe { meter: pair.meter, draining_time: pair.draining_time }
    }
  }

  roles = roles_in(tokens)
  var pairs = List<Pair>(), paired = Set<Text>()
  for valve, pipe in pipes {
    invariant every pair in pairs { paired.has(pair.meter) and not _rest.has(pair.valve) }

    Pipe { meter, draining_time } = pipe
    if pairs.size == max_valves { fail BadSite { name: valve, problem: :too_many } }
    if roles.get(valve) != :valve { fail BadSite { name: valve, problem: :not_a_valve } }
    if roles.get(meter) != :meter { fail BadSite { name: meter, problem: :not_a_meter } }
    if paired.has(meter) { fail BadSite { name: meter, problem: :shared } }
    paired.extend([valve, meter])
    pairs.push(Pair { valve, meter, draining_time })
  }

  for name, role in roles {
    if role is not :operator and not paired.has(name) { fail BadSite { name, problem: :unpaired } }
  }

  Site { pairs }
}

// With fewer than this, the site's own devices could fill the server.
pub fn Site.connections_needed(self) -> Int { @pairs.size * 2 + spare_connections }

fn roles_in(tokens: config.Tokens) -> Map<Text, Role> {
  var roles = Map<Text, Role>()
  for role in Role.all {
    for name in tokens.names_with(role.code) {
      if roles.get(name) is some(other) and other != role {
        fail BadSite { name, problem: :two_roles }
      }

      roles[name] = role
    }
  }

  for name in tokens.names() {
    if name.size > max_name_size { fail BadSite { name, problem: :long_name } }
    if not roles.has(name) { fail BadSite { name, problem: :no_role } }
  }

  roles
}
