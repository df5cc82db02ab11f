// What the scripts share, to start the built server and talk to it.
import exec
import net
import settings
import unix
import server/listener { Connection }

// One caller. `connection` only has the socket's id, so the socket is kept beside it.
pub type Client { socket: net.Conn, connection: Connection }

// Connects, and sends each request of the setup, which has to be taken.
pub fn Client.new(port: net.Port, setup: [Text] = []) -> Client {
  socket = net.connect("127.0.0.1", port)
  connection = listener.wrap_outgoing(socket.id(), 60s)
  var client = Client { socket, connection }
  for request in setup { client.check_ok(request) }
  client
}

// Sends the lines at once, without waiting for a reply.
pub fn Client.send(edit self, lines: Str) {
  @connection.send(lines)
  @connection.flush()
}

pub fn Client.close_sending(self) { Net.shutdown(@socket) }

fn Client.next_line(edit self) -> Text { @connection.read_line(8_192).utf8_lossy() }

// Returns the first line of the reply.
pub fn Client.ask(edit self, request: Str) -> Text {
  @send("{request}\n")
  @next_line()
}

pub fn Client.check_ok(edit self, request: Str) {
  @send("{request}\n")
  @check_whole_line("OK")
}

pub fn Client.check_reply_starts(edit self, request: Str, start: Str) {
  reply = @ask(request)
  if not reply.starts_with(start) { panic("expected {start}, but got {reply}") }
}

pub fn Client.check_whole_line(edit self, expected: Str) {
  line = @next_line()
  if line != expected { panic("expected {expected}, but got {line}") }
}

// Reads the rest of a reply through END, and checks how many of its lines start with `start`.
pub fn Client.check_listing(edit self, start: Str, expected: Int) {
  var count = 0
  loop {
    line = @next_line()
    if line == "END" { break }
    if line.starts_with(start) { count += 1 }
  }

  if count != expected { panic("expected {expected} {start} lines, but got {count}") }
}

// Checks that the server closes the connection with nothing more to say.
pub fn Client.check_closed(edit self) {
  extra = @connection.read_some(100) catch :closed { return }
  panic("expected the connection to close, but got {extra.utf8_lossy()}")
}

// The program's path is in PROGRAM, and a free port is in PORT.
pub fn with_built_server<E>(script: fn(net.Port) fails E) {
  program = Env.get("PROGRAM") else panic("PROGRAM isn't set")
  port = settings.port("PORT") else panic("PORT isn't set")
  command = exec.any_program(program, ["--listen", "127.0.0.1:{port}"])
  :started(server) = exec.start(command, exec.Start { output: :pipe, error: :inherit })
    else panic("the server didn't start")
  if Exec.stream(server, :output)?.next() is none { panic("the server didn't start") }

  script(port)

  // On Windows, :term is a kill.
  stopped = exec.stop(server, :term, 10s)
  if stopped is not :exited(0) and Process.system() is not :windows {
    panic("the server didn't stop cleanly")
  }
}
