// leak-valve --listen HOST:PORT --tokens FILE --pairs FILE --data FOLDER
//
// Negotiates remote water shutoffs among operators, valves and flow meters.

import cli
import net
import settings
import tasks
import server/config
import server/listener
import server/mailbox
import ./hold_file { Saves }
import ./holds { Holds }
import ./hub { Hub, Shared }
import ./pairs_file
import ./request { Request }
import ./room
import ./saver
import ./sessions { Sessions }
import ./site { Site }
import ./talk

// Nothing goes around the claims on these functions, to start a request, change a request or a
// hold, or send news.
claim never uses Request.new except [Hub.receive, Hub.renew]
claim never uses Request.apply except [Hub.connect, Hub.receive, Hub.cut_off, hub.run_timers]
claim never uses Sessions.tell except [Hub.connect, Hub.receive, Hub.advance, Hub.settle, Hub.renew]
claim never uses Hub.connect except [talk.handle_connection]
claim never uses Hub.receive except [talk.handle_connection]
claim never uses Hub.cut_off except [talk.handle_connection]
claim never uses Holds.ask except [Hub.receive]
claim never uses Holds.settle except [Hub.settle]
claim never uses Hub.settle except [saver.run]

data Options is cli.Cli {
  listen: net.Address,  // where operators and devices connect
  tokens: cli.File,     // each client's name, role and token
  pairs: cli.File,      // the meter and the draining time for each valve
  data: cli.File,       // the folder for the holds
}

// The exit code is 2 for a bad option or file, and 1 for any other failure.
fn main() {
  options = cli.read<Options>("leak-valve")
  tokens = config.tokens_from_file(options.tokens.path())
  pipes = pairs_file.read(options.pairs.path())
  site = Site(tokens, pipes) catch e { fail settings.invalid("--tokens and --pairs", e.text()) }
  listening = room.fit(talk.options, site.connections_needed())

  folder = options.data.path()
  _lock = hold_file.lock(folder) catch e { fail settings.invalid("--data", "can't be used: {e}") }
  with Saves = mailbox.new() {
    _ = tasks.all(() => hold_file.run_thread(folder), () => serve(options, listening, tokens, site))
  }
}

fn serve(options: Options, listening: listener.Options, tokens: config.Tokens, site: Site) {
  holds = saver.recover(options.data.path()) catch e {
    fail settings.invalid("--data", "has holds that can't be read or saved: {e}")
  }

  for hold in holds {
    if not site.has_valve(hold.valve) {
      Log.line("hold on {hold.valve}: it starts nothing, since the valve isn't in the pairs file")
    }
  }

  with Shared = hub.new(site, holds) {
    hub.renew_holds(Clock.monotonic())
    has_listened = listener.serve(
      options.listen.host,
      options.listen.port,
      listening,
      port => Console.line("listening on {options.listen.line_with_port(port)}"),
      connection => talk.handle_connection(edit connection, tokens),
      talk.on_end,
      background: () => _ = tasks.all(hub.run_timers, saver.run),
    )

    // Returning would wait for the disk. A save that's cut short leaves the old holds or the new.
    tasks.quit(if has_listened { 0 } else { 1 })
  }
}
