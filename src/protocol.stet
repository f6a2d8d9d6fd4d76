// The messages on the wire. Each is one line of JSON.
import json { Json }
import ./day { Day, Name }
import ./plan { Plan }

pub const max_line_size = 64 << 10

pub type DeadlineMs = Int where 0 <= it <= 600_000

pub data Call is Json { id: Name, deadline_ms: DeadlineMs, day: Day }

pub type Message = plan(Offer) | done(Done) | error(Refusal)
pub Message is Json { tag = :member("type") }

// `chillers` names the columns of each hour's outputs.
pub data Offer { id: Text, chillers: List<Text>, plan: Plan }

pub data Done { id: Text }
pub data Refusal { code: ErrorCode, message: Text }
pub type ErrorCode = bad_call | too_long | busy

// A misspelled field is refused, since skipping "down_hour" would schedule a broken machine.
pub fn parse_call(line: [u8]) -> Call {
  json.decode_strict<Call>(line) catch e {
    fail Refusal { code: :bad_call, message: e.public_message() }
  }
}

pub fn Message.line(self) -> Text { json.encode(self) + "\n" }
