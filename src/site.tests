// For tests that have no tokens file.
pub fn of_one_pair(valve: Str, meter: Str) -> Site {
  Site {
    pipes: Map.of_pairs([(copy valve, Pipe { meter, draining_time: 30s })]),
    valves: Map.of_pairs([(copy meter, copy valve)]),
  }
}
