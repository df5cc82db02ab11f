// What the scripts share, to start the built server and talk to it.
import exec
import net
import settings
import unix
import server/listener { Connection }

pub fn next_line(edit machine: Connection) -> Text { machine.read_line(8_192).utf8_lossy() }

pub fn ask(edit machine: Connection, command: Str) -> Text {
  machine.send("{command}\n")
  next_line(edit machine)
}

pub fn check(edit machine: Connection, command: Str, expected: Str) {
  reply = ask(edit machine, command)
  if not reply.starts_with(expected) { panic("expected {expected}, but got {reply}") }
}

pub fn check_listing(edit machine: Connection, verb: Str, expected: Int) {
  var count = 0
  loop {
    line = next_line(edit machine)
    if line == "END" { break }
    if line.starts_with(verb) { count += 1 }
  }

  if count != expected { panic("expected {expected} {verb} lines, but got {count}") }
}

// The program's path is in PROGRAM, and a free port is in PORT.
pub fn with_built_server<E>(script: fn(net.Port) fails E) {
  program = Env.get("PROGRAM") else panic("PROGRAM isn't set")
  port = settings.port("PORT") else panic("PORT isn't set")
  command = exec.any_program(program, ["--listen", "127.0.0.1:{port}"])
  :started(server) = exec.start(command, exec.Start { output: :pipe, error: :inherit })
    else panic("the server didn't start")
  if Exec.stream(server, :output)?.next() is none { panic("the server didn't start") }

  script(port)

  // On Windows, :term is a kill.
  stopped = exec.stop(server, :term, 10s)
  if stopped is not :exited(0) and Process.system() is not :windows {
    panic("the server didn't stop cleanly")
  }
}
