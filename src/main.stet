// An IRC server where a tournament's judges confer.

import cli
import io
import net
import tasks
import server/listener
import ./draw { Draw }
import ./hub { Shared }
import ./talk

data Options is cli.Cli {
  listen: net.Address,  // where clients connect, such as 127.0.0.1:6667
  draw: cli.File?,      // the judges' passwords, and who judges where
}

// The exit code is 2 for a bad option, and 1 for any other failure.
fn main() {
  Options { listen: address, draw: draw_file } = cli.read<Options>("judge-room")
  first_draw = if draw_file is some(file) { draw.parse(io.read(file.path())) } else { Draw() }
  with Shared = hub.new(Clock.now(), first_draw) {
    has_listened = listener.serve(
      address.host,
      address.port,
      talk.options,
      port => Console.line("listening on {address.line_with_port(port)}"),
      connection => talk.handle_connection(edit connection),
      talk.send_goodbye,
    )
    if not has_listened { tasks.quit(1) }
  }
}
