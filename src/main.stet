// An IRC server where a tournament's judges confer.

import cli
import net
import tasks
import server/listener
import ./hub { Shared }
import ./talk

data Options is cli.Cli {
  listen: net.Address,  // where clients connect, such as 127.0.0.1:6667
}

// The exit code is 2 for a bad option, and 1 for any other failure.
fn main() {
  Options { listen: address } = cli.read<Options>("judge-room")
  with Shared = hub.new(Clock.now()) {
    has_listened = listener.serve(
      address.host,
      address.port,
      talk.options,
      port => Console.line("listening on {address.line_with_port(port)}"),
      connection => talk.handle_connection(edit connection),
      talk.send_goodbye,
    )
    if not has_listened { tasks.quit(1) }
  }
}
