// An IRC server where a tournament's judges confer.

import cli
import io
import net { Reload }
import shared_state
import sockets { Signals }
import tasks
import server/listener
import ./draw { Draw }
import ./hub { Shared }
import ./talk

data Options is cli.Cli {
  listen: net.Address,  // where clients connect, such as 127.0.0.1:6667
  draw: cli.File?,      // the judges' passwords, and who judges where
}

// The exit code is 2 for a bad option, and 1 for any other failure.
fn main() {
  Options { listen: address, draw: draw_file } = cli.read<Options>("judge-room")
  first_draw = if draw_file is some(file) { read_draw(file) } else { Draw() }

  // With no file to reread, SIGHUP ends the server, unless it runs under nohup. That's the usual
  // effect, but a server that uses Reload has to ask for it.
  if draw_file is none { _ = Signals.catch([:hup], mutes: false, ms: 0) }

  with Shared = hub.new(Clock.now(), first_draw) {
    has_listened = listener.serve(
      address.host,
      address.port,
      talk.options,
      port => Console.line("listening on {address.line_with_port(port)}"),
      connection => talk.handle_connection(edit connection),
      talk.send_goodbye,
      background: () => if draw_file is some(file) { reload_at_each_sighup(file) },
    )
    if not has_listened { tasks.quit(1) }
  }
}

fn read_draw(file: cli.File) -> Draw { draw.parse(io.read(file.path())) }

// `settings.on_reload` would report an emptied or piped file in words of its own.
fn reload_at_each_sighup(file: cli.File) {
  var seen = 0
  while Reload.wait(seen) is :again(total) {
    seen = total
    tasks.isolated(() => {
      next = read_draw(file)
      shared_state.change(Shared, (state, tx) => state.redraw(edit tx, next))
    }) catch problem {
      Log.line("the old draw still holds: {problem}")
      continue
    }

    Console.line("draw reloaded")
  }
}
