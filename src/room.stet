// How much the server may store. It's half of its memory, which leaves the rest for requests and
// for loading the data at a start.
import error
import runtime
import server/http { Request, Response }
import server/saved_state { Author, Edit }
import ./state { database, State }

// Makes a write that may add data, and saves nothing unless there's room for it.
pub inline fn write(request: Request, by: any Author, change: Edit<State, Response>) -> Response {
  // These are only tested in the change, so that a repeat still gets its first response.
  (allowed, is_over_half) = (limit(), uses_over_half_of_memory())
  database.write(request, by, (state, tx) => {
    response = change(edit state, edit tx)
    if is_over_half or state.room_taken() > allowed { fail full() }
    response
  })
}

// A test has no limit.
fn memory() -> Int { runtime.read(:memory_limit) else Int.max_value() }

// Half of a very small memory wouldn't hold the code, a password's hash and a large withdrawal.
const least_spare = 40 << 20

fn limit() -> Int { min(memory() / 2, memory() - least_spare) }

// `room_taken` leaves out what the library keeps, which is accounts and the replies to repeat. This
// goes by the memory that's really in use, so that those can't fill the server either.
pub fn uses_over_half_of_memory() -> Bool {
  runtime.read(:memory_long_lived) is some(used) and used > memory() / 2
}

pub fn full() -> error.Error {
  refusal = error.new(507, "the data may take only half of STET_MEMORY", code: "full")
  error.with_client_message(refusal, "the server is full, so nothing was saved")
}
