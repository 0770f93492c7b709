// roll-call --listen HOST:PORT [--beat 1s]
//
// Serves Roll Call for Boomerangs to plain line-by-line clients.

import cli
import net
import tasks
import server/listener
import ./school { Shared }
import ./talk

type Beat = Duration where 1ms <= it <= 1m, "has to be from 1ms to 1m"

data Options is cli.Cli {
  listen: net.Address,  // where players connect
  beat: Beat = 1s,      // the unit of time: at normal pace, pupils have four to answer
}

fn main() {
  Options { listen: address, beat } = cli.read<Options>("roll-call")
  with Shared = school.new(beat) {
    has_listened = listener.serve(
      address.host,
      address.port,
      talk.options,
      port => Console.line("listening on {address.line_with_port(port)}"),
      connection => talk.handle_connection(edit connection),
      talk.send_goodbye,
      background: school.keep_time,
    )
    if not has_listened { tasks.quit(1) }
  }
}
