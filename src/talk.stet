// Handles each connection, and times bundles and reservations. A command gets its reply only once
// it's on disk, and a query sees only what's on disk.
import error
import net
import tasks
import server/config
import server/listener
import server/rules
import server/saved_state
import ./protocol
import ./refusal { Refusal }
import ./requests { Command, Reply, Request }
import ./state { State, database }

pub const options: listener.Options = listener.Options {
  idle_timeout: 1h,  // A developer may be stopped at a breakpoint.
  request_read_timeout: 30s,
  shutdown_timeout: 4s,
  files_per_connection: 0,

  // Callers have to fit beside a full history, and the process keeps some of their memory after
  // they've left. The listener shares out half of the limit, so this allows 109 of them at 64M.
  memory_per_connection: 300 << 10,
  evict_when_full: :never,
  queues_new_callers: false,  // With that on, a long run of short calls takes up to 4 MB for good.
}

pub fn handle_connection(edit connection: listener.Connection) {
  loop {
    connection.mark_idle()  // A shutdown doesn't wait for a connection that is between requests.

    // After a bad header there's no telling where the next frame starts, so the connection ends.
    header = protocol.parse_header(connection.read_exact(protocol.header_size))
      else return connection.send(protocol.encode_reply(:refused(:bad_frame)))
    reply = respond(header, connection.read_exact(header.payload_size())) else return
    connection.send(protocol.encode_reply(reply))
  }
}

// The protocol has no message for the end of a connection.
pub fn send_goodbye(_socket: net.Conn, _reason: listener.EndReason) {}

// Returns none if the connection is to close with no reply, as it does at a power loss.
fn respond(header: protocol.Header, payload: [u8]) -> Reply? {
  run(protocol.parse_request(header, payload)) catch e {
    match e {
      Refusal(refusal) => :refused(refusal)
      error.Error(failure) => {
        Log.line("can't save a change: {failure}")
        :refused(Refusal.not_saved)
      }
    }
  }
}

// A request doesn't wait for the timer. It first ends any order that's overdue.
fn run(request: Request) -> Reply? {
  match request {
    :query(query) => {
      enforce_deadline()
      database.state().answer(query)
    }
    :command(command) => run_command(command)
  }
}

type Turn = ran(Reply?) | retracted_first

// The deadline is tested inside the change, since the PRESENT that set it may not be on disk yet. A
// retraction is a change of its own, so that a refusal of the command can't undo it.
fn run_command(command: Command) -> Reply? {
  loop {
    has_room = config.has_memory_for_growth()
    turn = database.change(
      rules.no_caller(),
      (state, tx) => take_turn(edit state, edit tx, command, has_room),
    )
    if turn is :ran(reply) { return reply }
  }
}

fn take_turn(edit state: State, edit tx: saved_state.Tx, command: Command, has_room: Bool) -> Turn {
  claim before State.expire(_, time) { last Clock.now returned time }

  now = Clock.now()
  if state.machine.is_overdue(now) {
    time_out(edit state, edit tx)
    return :retracted_first
  }

  // A reservation has to be able to end even if other orders have filled the memory since. So it's
  // as it begins that there has to be room.
  if command is :reserve(id, _, _) and not has_room and state.order(id) is none {
    fail Refusal.not_saved
  }

  // The store keeps a little of the disk for changes like these.
  if state.machine.has_lapsed_holds(now)
      or (command is :count(id, _) | :retract(id) and state.machine.reservations.has(id)) {
    tx.allow_when_full()
  }

  // Reservations expire in the command's own change. More of them can fall due during each wait for
  // the disk, so a command that waited for them might never run. A refusal is a reply and not a
  // failure, so it doesn't undo that.
  state.expire(now)
  rows = state.row_count()
  reply = state.run(command, now) catch refusal { :refused(refusal) }

  // The history stops short of the store's own limit, to leave more for the callers.
  if state.row_count() > rows and not has_room { fail Refusal.not_saved }
  :ran(reply)
}

// ## Timeouts

// Saves a timeout even if nobody asks about it, so that setting the clock back can't undo it.
pub fn run_timer() {
  while tasks.sleep(1s) is :woke {
    enforce_deadline() catch failure { Log.line("can't save a timeout: {failure}") }
  }
}

fn enforce_deadline() {
  (saved, now) = (database.state(), Clock.now())
  if saved.machine.is_overdue(now) or saved.machine.has_lapsed_holds(now) {
    database.change(rules.no_caller(), (state, tx) => time_out(edit state, edit tx))
  }
}

fn time_out(edit state: State, edit tx: saved_state.Tx) {
  claim before State.expire(_, time) { last Clock.now returned time }

  tx.allow_when_full()  // Queries have to wait for this change too.
  now = Clock.now()
  state.expire(now)
  state.retract_if_overdue(now)
}
