// Shares out the memory, so that accepted orders can always end. These are the steps, as shares of
// the limit that long-lived memory takes:
//
//     70%   The history stops growing, which leaves room for the callers.
//     75%   The store itself refuses new rows. An older build let the history get this far.
//     82%   The server doesn't start.
//     84%   At about this point, the runtime stops every change.
import runtime
import server/config

// Callers have to fit beside a full history, and the process keeps some of their memory after
// they've left. The listener shares out half of the limit, so this allows 109 of them at 64M.
pub const bytes_per_connection = 300 << 10

// This allows for the 2% or so that callers leave behind. It can't be much lower, since an older
// build's full history can take 81% to open.
const max_percent_at_start = 82

pub fn has_room_to_serve() -> Bool {
  limit = runtime.read(:memory_limit) else return true
  used = runtime.read(:memory_long_lived) else return true
  used <= limit / 100 * max_percent_at_start
}

// This is false from 70% on. The server library sets that number.
pub fn has_room_for_history() -> Bool { config.has_memory_for_growth() }
