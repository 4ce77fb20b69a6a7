// dispenser --listen HOST:PORT [--data DIR]
//
// The note handler of a cash machine, for testing against. PROTOCOL.md lists its requests.
import cli
import net
import system
import tasks
import server/config
import server/listener
import server/saved_state
import ./machine { Machine }
import ./memory
import ./state { State, database }
import ./talk

// Wherever a deadline is set or enforced, it's by the clock as it reads during that change. The
// store's `tx.now` won't do, since it stands still for a while after the clock is set back.
claim before State.run(_, _, now) inside talk.take_turn { last Clock.now returned now }

claim before State.retract_if_overdue(_, now) inside talk.time_out { last Clock.now returned now }

// A reservation expires in either of those changes, and each claims the same of the time that it
// uses.
claim never uses State.expire except [talk.take_turn, talk.time_out]

// Those are proved to keep deadlines, and no order is taken or timed out in any other way.
claim never uses Machine.hand_over except [State.run]
claim never uses Machine.retract_if_overdue except [State.retract_if_overdue]
claim never uses Machine.expire except [State.expire]

data Options is cli.Cli {
  listen: net.Address,  // where clients connect
  data: cli.File?,      // the folder that holds the machine's state (data by default)
}

fn run_listener(address: net.Address) {
  has_listened = listener.serve(
    address.host,
    address.port,
    talk.options,
    port => Console.line("listening on {address.line_with_port(port)}"),
    connection => talk.handle_connection(edit connection),
    talk.send_goodbye,
    background: talk.run_timer,
  )
  if not has_listened { tasks.quit(1) }
}

// README.md lists the exit codes.
fn main() {
  system.private_file_modes()  // so that this machine's other users can't read what it saves
  options = cli.read<Options>("dispenser")
  data: Path = options.data?.path() else "data"
  with saved_state.Store = database.open_in(data, saved_state.Options {}) {
    if not memory.has_room_to_serve() {
      database.close()
      fail config.invalid("STET_MEMORY", "the server needs more memory for this data folder")
    }

    database.upkeep().run(() => run_listener(options.listen))
  }
}
