// Who may connect, in what role, and which meter is on each valve's pipe.
import server/config
import ./pairs_file { Pipe }

const max_valves = 10_000
const spare_connections = 16  // for operators, and for devices as they reconnect
pub const max_name_size = 64

// A role's code is how the tokens file gives it.
pub table Role | code: Int {
  operator     | 1
  valve        | 2
  meter        | 3
}

pub data Member { name: Text, role: Role }

pub type Site {
  pub readonly pipes: Map<Text, Pipe>,   // by valve
  pub readonly valves: Map<Text, Text>,  // by meter
}
  // Each valve has one meter of its own, and each meter has one valve.
  claim every valve: Text {
    every meter: Text {
      (@pipes.get(valve)?.meter == meter) == (@valves.get(meter) == valve)
    }
  }

pub data BadSite { name: Text, problem: Problem }

pub table Problem | words: Literal {
  long_name       | "is too long for a name"
  two_roles       | "has tokens for two roles"
  no_role         | "has a role other than 1 (operator), 2 (valve) or 3 (meter)"
  not_a_valve     | "is paired as a valve, but has no valve's token"
  not_a_meter     | "is paired as a meter, but has no meter's token"
  shared          | "is paired with two valves"
  unpaired        | "isn't in any pair"
  too_many        | "is one valve more than a server can have"
}

BadSite is Shown {
  fn text(self) -> LogLine { "{@name} {@problem.words}" }
}

// `pipes` has the pipe for each valve. Whatever looks like a slip is refused, since it would
// otherwise first show when a pipe has burst.
pub fn Site.new(tokens: config.Tokens, pipes: Map<Text, Pipe>) -> Site {
  claim if succeeds { result.pipes == pipes }

  roles = roles_in(tokens)
  var valves = Map<Text, Text>()
  for valve, pipe in pipes {
    meter = pipe.meter
    if valves.size == max_valves { fail BadSite { name: valve, problem: :too_many } }
    if roles.get(valve) != :valve { fail BadSite { name: valve, problem: :not_a_valve } }
    if roles.get(meter) != :meter { fail BadSite { name: meter, problem: :not_a_meter } }
    if valves.has(meter) { fail BadSite { name: meter, problem: :shared } }
    valves[meter] = valve
  }

  for name, role in roles {
    is_paired = pipes.has(name) or valves.has(name)
    if role is not :operator and not is_paired { fail BadSite { name, problem: :unpaired } }
  }

  Site { pipes, valves }
}

pub fn Site.has_valve(self, valve: Str) -> Bool { @pipes.has(valve) }

// With fewer than this, the site's own devices could fill the server.
pub fn Site.connections_needed(self) -> Int { @pipes.size * 2 + spare_connections }

fn roles_in(tokens: config.Tokens) -> Map<Text, Role> {
  var roles = Map<Text, Role>()
  for role in Role.all {
    for name in tokens.names_with(role.code) {
      if roles.get(name) is some(other) and other != role {
        fail BadSite { name, problem: :two_roles }
      }

      roles[name] = role
    }
  }

  for name in tokens.names() {
    if name.size > max_name_size { fail BadSite { name, problem: :long_name } }
    if not roles.has(name) { fail BadSite { name, problem: :no_role } }
  }

  roles
}
