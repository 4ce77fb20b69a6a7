// Handles each connection, and times bundles and reservations. A command gets its reply only once
// it's on disk, and a query sees only what's on disk.
import error
import net
import tasks
import server/listener
import server/rules
import server/saved_state
import ./memory
import ./protocol
import ./refusal { Refusal }
import ./requests { Command, Reply, Request }
import ./state { State, database }

pub const options: listener.Options = listener.Options {
  idle_timeout: 1h,  // A developer may be stopped at a breakpoint.
  request_read_timeout: 30s,
  shutdown_timeout: 4s,
  files_per_connection: 0,
  memory_per_connection: memory.bytes_per_connection,
  evict_when_full: :never,
  queues_new_callers: false,  // With that on, a long run of short calls takes up to 4 MB for good.
}

pub fn handle_connection(edit connection: listener.Connection) {
  loop {
    connection.mark_idle()  // A shutdown doesn't wait for a connection that is between requests.

    // After a bad header there's no telling where the next frame starts, so the connection ends.
    header = protocol.parse_header(connection.read_exact(protocol.header_size))
      else return connection.send(protocol.encode_reply(:refused(:bad_frame)))
    reply = respond(header, connection.read_exact(header.payload_size())) else return
    connection.send(protocol.encode_reply(reply))
  }
}

// The protocol has no message for the end of a connection.
pub fn send_goodbye(_socket: net.Conn, _reason: listener.EndReason) {}

// Returns none if the connection is to close with no reply, as it does at a power loss.
fn respond(header: protocol.Header, payload: [u8]) -> Reply? {
  run(protocol.parse_request(header, payload)) catch e {
    match e {
      Refusal(refusal) => :refused(refusal)
      error.Error(failure) => {
        Log.line("can't save a change: {failure}")
        :refused(Refusal.not_saved)
      }
    }
  }
}

// A request doesn't wait for the timer. It first ends any order that's overdue.
fn run(request: Request) -> Reply? {
  match request {
    :query(query) => {
      enforce_deadline()
      database.state().answer(query)
    }
    :command(command) => run_command(command)
  }
}

// ## Commands

type Turn = ran(Reply?) | retracted_first

// The deadline is tested inside the change, since the PRESENT that set it may not be on disk yet. A
// retraction is a change of its own, so that a refusal of the command can't undo it.
fn run_command(command: Command) -> Reply? {
  loop {
    has_room = memory.has_room_for_history()
    turn = database.change(
      rules.no_caller(),
      (state, tx) => take_turn(edit state, edit tx, command, has_room),
    )
    if turn is :ran(reply) { return reply }
  }
}

fn take_turn(edit state: State, edit tx: saved_state.Tx, command: Command, has_room: Bool) -> Turn {
  claim before State.expire(_, time) { last Clock.now returned time }

  now = Clock.now()
  if state.machine.is_overdue(now) {
    time_out(edit state, edit tx)
    return :retracted_first
  }

  // The store keeps a little of the disk for changes like these.
  if may_end_a_hold(state, command, now) { tx.allow_when_full() }

  // Reservations expire in the command's own change. More of them can fall due during each wait for
  // the disk, so a command that waited for them might never run.
  state.expire(now)
  :ran(
    if has_room {
      obey(edit state, command, now)
    } else {
      obey_without_room(edit state, command, now)
    }
  )
}

fn may_end_a_hold(state: State, command: Command, now: Moment) -> Bool {
  state.machine.has_lapsed_holds(now)
    or (command is :count(id, _) | :retract(id) and state.machine.reservations.has(id))
}

// The machine's refusal becomes a reply, since a failure would undo the expiries before it.
fn obey(edit state: State, command: Command, now: Moment) -> Reply? {
  proved require state.has_nothing_due(now)

  state.run(command, now) catch refusal { :refused(refusal) }
}

// Fails, which undoes the whole change, if the command makes the history grow now or later.
fn obey_without_room(edit state: State, command: Command, now: Moment) -> Reply? {
  proved require state.has_nothing_due(now)

  // A new reservation only needs its row after it has ended, when it's too late to refuse it. So
  // counting rows can miss it.
  if command is :reserve(id, _, _) and state.order(id) is none { fail Refusal.not_saved }

  // A LOAD or a new COUNT is tried first, so that the machine's own refusals come before this one.
  rows = state.row_count()
  reply = obey(edit state, command, now)
  if state.row_count() > rows { fail Refusal.not_saved }
  reply
}

// ## Timeouts

// Saves a timeout even if nobody asks about it, so that setting the clock back can't undo it.
pub fn run_timer() {
  while tasks.sleep(1s) is :woke {
    enforce_deadline() catch failure { Log.line("can't save a timeout: {failure}") }
  }
}

fn enforce_deadline() {
  (saved, now) = (database.state(), Clock.now())
  if saved.machine.is_overdue(now) or saved.machine.has_lapsed_holds(now) {
    database.change(rules.no_caller(), (state, tx) => time_out(edit state, edit tx))
  }
}

fn time_out(edit state: State, edit tx: saved_state.Tx) {
  claim before State.expire(_, time) { last Clock.now returned time }

  tx.allow_when_full()  // Queries have to wait for this change too.
  now = Clock.now()
  state.expire(now)
  state.retract_if_overdue(now)
}
