// Starts and calls the built server, for the scripts. Its path is in PROGRAM.
import exec
import net
import ./wire

// The server exited without listening. `log` is empty unless it went to a pipe.
pub data NotStarted { log: Text }

// The server closed the connection before it had replied.
pub data Closed {}

pub fn start_server(
  port: net.Port,
  data: Str = "data",
  memory: Setting? = none,
  log_to: exec.Stdio = :inherit,
) -> exec.Child {
  program = Env.get("PROGRAM") else panic("PROGRAM isn't set")
  command = exec.any_program(program, ["--listen", "127.0.0.1:{port}", "--data", data])
  var start = exec.Start { output: :pipe, error: log_to }
  if memory is some(value) {
    start.settings = [exec.EnvVar { name: "STET_MEMORY", value }]
  }

  :started(server) = exec.start(command, start) else panic("the server couldn't be run")
  if Exec.stream(server, :output)?.next() is not none { return server }

  var log = List<u8>()
  if Exec.stream(server, :error) is some(errors) {
    while errors.next() is some(more) { log.extend(more) }
  }

  fail NotStarted { log: log.utf8_lossy() }
}

pub fn connect(port: net.Port) -> net.Conn { net.connect("127.0.0.1", port) }

// Sends one request, and returns the whole frame of its reply.
pub fn call(server: net.Conn, request: [u8]) -> List<u8> {
  server.add(request)
  var reply = List<u8>()
  while not wire.has_whole_frame(reply) { reply.extend(server.next() else fail Closed {}) }

  reply
}

// Like `call`, but returns the reply as text.
pub fn send(server: net.Conn, request: [u8]) -> Text { wire.describe(call(server, request)) }

pub fn expect_fate(server: net.Conn, request: [u8], fate: Str) {
  reply = send(server, request)
  if reply.words().list() is not ["order", _, "for", _, told, ..] or told != fate {
    panic("expected an order that's {fate}, and got {reply}")
  }
}
