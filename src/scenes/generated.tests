// Compares the whole server with the model, on generated runs.
import runtime
import server/scenarios { close, move_clock, power_loss, start }
import ../client { send }
import ../main { with_server }
import ../model { Model }
import ../requests { Command, Request }
import ../steps {
  SmallLoad, Step, Withdrawal, command_for, phone_orders, purged_phone_orders, steps_for, tick,
}

with scenarios

fn expect_same_reply(edit model: Model, request: Request) {
  expect send(client.frame_for(request)) == model.respond(request)
  close("host")  // A power loss may have closed the server's end.
}

fn begins_cycle_or_order(model: Model, command: Command) -> Bool {
  command is :load(_) or (command is :count(id, _) | :reserve(id, _, _) and not model.knows(id))
}

// The server crashes after each step whose position is in `crashes`. If its memory is full, it only
// gets room for a load or a new order. The model notices neither.
fn expect_agreement(steps: [Step], crashes: [u8] = [], is_memory_full: Bool = false) {
  with_server(() => {
    var model = Model()
    for at, step in steps {
      if command_for(step) is some(command) {
        gets_room = begins_cycle_or_order(model, command)
        runtime.simulate_memory_shortage(is_memory_full and not gets_room)
        expect_same_reply(edit model, :command(command))
      }

      runtime.simulate_memory_shortage(is_memory_full)
      if step is :tick {
        move_clock(tick)
        model.wait(tick)
      }

      if crashes.any(position => position % steps.size == at) {
        power_loss()
        start([])
      }
    }

    for query in model.all_queries() { expect_same_reply(edit model, :query(query)) }
  })
}

test "the server agrees with the model, through crashes" (
  first: SmallLoad,
  plans: [Withdrawal; 6],
  crashes: [u8; 3],
) {
  expect_agreement([Step.load(first)] + steps_for(plans), crashes)
}

test "phone orders agree with the model, through crashes" (seed: u64, crashes: [u8; 3]) {
  expect_agreement(phone_orders(seed), crashes)
}

test "purges agree with the model, through crashes" (seed: u64, crashes: [u8; 3]) {
  expect_agreement(purged_phone_orders(seed), crashes)
}

test "a full memory changes no answer, except to a load or a new order" (seed: u64) {
  expect_agreement(purged_phone_orders(seed), is_memory_full: true)
}
