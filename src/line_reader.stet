// Cuts what a client sends into lines, and makes commands of them.
import tasks
import server/listener
import ./command { Command }
import ./refusal { Refusal }
import ./wire { max_line_size }

pub type LineReader {
  is_in_long_line: Bool = false,  // The start of the next line has been thrown away.
}

pub fn LineReader.new() -> LineReader { LineReader {} }

// Returns the next line's commands, or none if it stops before a whole line has arrived. It does
// that once `should_stop`, which is tested whenever `wake` is woken.
pub fn LineReader.next_commands(
  edit self,
  edit connection: listener.Connection,
  wake: tasks.Notify,
  should_stop: fn() -> Bool,
) -> List<Command>? {
  received = connection.read_line_or(max_line_size, wake, should_stop) catch :too_long {
    // `skip_line` would wait for the line's end, and send nothing meanwhile.
    connection.skip(max_line_size)
    @is_in_long_line = true
    return none
  }

  line = try received
  if replace(edit @is_in_long_line, false) { return [:refused(Refusal(:line_too_long))] }
  command.parse(line)
}
