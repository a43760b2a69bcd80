// The pairs file, which gives each valve's meter and the time that its pipe gets to drain.
import io
import json { Json }
import settings

const usual_draining_time = 30s

pub data Pipe { meter: Text, draining_time: Duration }

type DrainSeconds = Int where 5 <= it <= 80
data Timed { meter: Text, drain_seconds: DrainSeconds }

// What the file may have for a valve.
type Entry = plain(meter: Text) | timed(Timed)
Entry is Json { tag = :untagged }

// Returns each valve's pipe.
pub fn read(path: Path) -> Map<Text, Pipe> {
  contents = io.read(path) catch e { fail settings.invalid("--pairs", "can't be read: {e}") }

  // `settings.json_file` would leave the valve's name out of a complaint.
  entries = json.decode_strict<Map<Text, Entry>>(contents) catch json.Error(e) {
    if e.path.is_empty() { fail settings.invalid("--pairs", "{path} {e.reason}") }
    fail settings.invalid("--pairs", "{path}, at {e.path}: {e.reason}")
  }

  var pipes = Map<Text, Pipe>()
  for valve, entry in entries { pipes[valve] = entry.pipe() }
  pipes
}

fn Entry.pipe(self) -> Pipe {
  claim match self {
    :plain(meter) => result.meter == meter and result.draining_time == 30s
    :timed(it) => result.meter == it.meter and result.draining_time == 1s * it.drain_seconds
  }

  match self {
    :plain(meter) => Pipe { meter, draining_time: usual_draining_time }
    :timed(it) => Pipe { meter: it.meter, draining_time: Duration.from_seconds(it.drain_seconds) }
  }
}
