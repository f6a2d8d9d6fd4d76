// The messages on the wire. Each is one line of JSON.
import json { Json }
import server/listener { Connection }
import ./day { Day, Name }
import ./plan { Plan }

pub const max_line_size = 64 << 10

pub type DeadlineMs = Int where 0 <= it <= 600_000
pub type Saving = Int where 0 <= it <= 1_000_000_000_000  // in the unit of a plan's cost

pub data Call is Json { id: Name, deadline_ms: DeadlineMs, min_saving: Saving = 0, day: Day }

pub type Message = plan(Offer) | done(Done) | error(Refusal)
pub Message is Json { tag = :member("type") }

// `chillers` names the columns of each hour's outputs. `tank_step` is the resolution at which the
// plan was found, which a call's first plan doesn't have.
pub data Offer { id: Text, tank_step: Int?, chillers: List<Text>, plan: Plan }

// The totals repeat those of the last plan that was sent.
pub data Done { id: Text, reason: Ending, shortfall: Int, reserve_missing: Int, cost: Int }
pub type Ending = optimal | search_limit | deadline | shutdown

pub data Refusal { code: ErrorCode, message: Text }
pub type ErrorCode = bad_call | no_plan | too_long | busy

// A misspelled field is refused, since skipping "down_hour" would schedule a broken machine.
pub fn parse_call(line: [u8]) -> Call {
  json.decode_strict<Call>(line) catch e {
    fail Refusal { code: :bad_call, message: e.public_message() }
  }
}

pub fn Message.line(self) -> Text { json.encode(self) + "\n" }

pub fn send(edit connection: Connection, message: Message) {
  // It writes just this message, and doesn't return while any of it is held back.
  claim before Connection.send(_, bytes) {
    bytes == message.line().bytes and not Connection.send called
  }

  claim after Connection.send(_, _) returned _ { Connection.flush called }
  claim if succeeds { Connection.send returned _ and Connection.flush never failed }

  connection.send(message.line())
  connection.flush()  // Otherwise it's held back if the client's next call has already arrived.
}
