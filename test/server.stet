// Starts, signals and stops the built server, whose path is in PROGRAM.
import exec
import io
import net
import ./client { insist }

// Dropping this kills the server.
pub unique type Server { process: exec.Child, pub readonly port: net.Port }

// With no draw, nobody is a judge.
pub fn Server.start(draw: Str? = none) -> Server {
  program = Env.get("PROGRAM") else panic("PROGRAM isn't set")
  command = if draw is some(file) {
    io.save("draw.txt", file)
    exec.any_program(program, ["--listen", "127.0.0.1:0", "--draw", "draw.txt"])
  } else {
    exec.any_program(program, ["--listen", "127.0.0.1:0"])
  }

  :started(process) = exec.start(command, exec.Start { output: :pipe, error: :inherit })
    else panic("the server didn't start")
  printed = Exec.stream(process, :output)?.next() else panic("the server didn't start")
  number = printed.cut_last(':').1?.trim().to_int() else panic("the server printed no port")
  Server { process, port: net.Port.of(number) else panic("the server printed no port") }
}

// Returns once the new draw has taken effect.
pub fn Server.reload(self, draw: Str) {
  io.save("draw.txt", draw)
  insist(Exec.signal(@process, :hup, false) is :done, "SIGHUP is sent")
  printed = Exec.stream(@process, :output)?.next()
  insist(printed is some(line) and line.starts_with("draw reloaded"), "the draw is reloaded")
}

pub fn Server.stop(self) {
  insist(exec.stop(@process, :term, 10s) is :exited(0), "it stops cleanly")
}
