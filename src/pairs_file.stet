// The pairs file, which gives each valve's meter and the time that its pipe gets to drain.
import io
import json { Json }
import settings

const usual_draining_time = 30s

pub data Pipe { meter: Text, draining_time: Duration }

type DrainSeconds = Int where 5 <= it <= 80
data Timed { meter: Text, drain_seconds: DrainSeconds }

// What the file may have for a valve.
type Entry = plain(meter: Text) | timed(Timed)
Entry is Json { tag = :untagged }

// Returns each valve's pipe.
pub fn read(path: Path) -> Map<Text, Pipe> {
  contents = io.read(path) catch e { fail settings.invalid("--pairs", "can't be read: {e}") }

  pipes_in(contents, path) catch json.Error(e) {
    fail settings.invalid("--pairs", "{path} {e.reason}")
  }
}

// Reads an entry at a time, since the path in a json.Error may garble a name or cut it off.
fn pipes_in(contents: [u8], path: Path) -> Map<Text, Pipe> {
  document = json.parse_with(contents, json.Options { allow_duplicates: true })
  var pipes = Map<Text, Pipe>()
  for member in document.root().entries() {
    valve = member.name
    if pipes.has(valve) {
      fail settings.invalid("--pairs", "{path}, at {valve}: appears twice")
    }

    entry = member.value.decode_strict<Entry>() catch e {
      var shortened = ""
      json.add_path_step(edit shortened, valve)
      place = valve + e.path.trim_prefix(shortened)
      fail settings.invalid("--pairs", "{path}, at {place}: {e.reason}")
    }

    pipes[valve] = entry.pipe()
  }

  pipes
}

fn Entry.pipe(self) -> Pipe {
  claim match self {
    :plain(meter) => result.meter == meter and result.draining_time == 30s
    :timed(it) => result.meter == it.meter and result.draining_time == 1s * it.drain_seconds
  }

  match self {
    :plain(meter) => Pipe { meter, draining_time: usual_draining_time }
    :timed(it) => Pipe { meter: it.meter, draining_time: Duration.from_seconds(it.drain_seconds) }
  }
}
