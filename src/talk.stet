// Handles one connection: it reads each call, and sends the answer.
import net
import server/listener { Connection }
import ./answer { answer }
import ./owed
import ./plan { Plan }
import ./protocol { Call, Message, Refusal, max_line_size, send }
import ./roomy
import ./rules

pub const options: listener.Options = listener.Options {
  shutdown_timeout: 4s,
  files_per_connection: 0,

  // This is enough for the largest sweep. The listener gives connections only half of the memory
  // limit, so the server needs 160 MB for each, as README.md says.
  memory_per_connection: 80 << 20,

  // Once calls have searched for long, the listener would admit a burst of new ones some 20 ms
  // apart, and they'd miss their deadlines. A first plan takes under a millisecond, and searches
  // already wait in line for the helper threads.
  queues_new_callers: false,
}

pub fn handle_connection(edit connection: Connection) {
  // Each answer is for the call that was just read, and is timed from then. Only its tank is
  // trimmed, which leaves the same plans workable.
  claim before answer(_, call, read_at) {
    last Connection.read_line(_, _) returned line
      and last protocol.parse_call(line) returned parsed
      and identical(call, Call { ..parsed, day: roomy.trimmed(parsed.day) })
      and (every plan: Plan {
        rules.is_workable(call.day, plan) == rules.is_workable(parsed.day, plan)
      })
      and last Clock.monotonic returned now
      and read_at == now
  }

  // A call is told `no_plan` only if no plan at all is workable for its day.
  claim before refuse(_, refusal) {
    if refusal.code is :no_plan {
      last protocol.parse_call(_) returned call
        and every plan: Plan { not rules.is_workable(call.day, plan) }
    }
  }

  // So the claims of `answer` cover all that a client is sent, apart from refusals.
  claim never uses network.io except [answer, refuse, Connection.read_line]

  loop {
    connection.mark_idle()  // A shutdown doesn't wait for a connection that is between calls.
    line = connection.read_line(max_line_size)
    read_at = Clock.monotonic()

    // A bad line closes the connection, since the client may be speaking some other protocol.
    parsed = protocol.parse_call(line) catch refusal { return refuse(edit connection, refusal) }
    call = Call { ..parsed, day: roomy.trimmed(parsed.day) }
    if owed.first_overflow(call.day) is some(hour) { return refuse(edit connection, no_plan(hour)) }
    answer(edit connection, call, read_at)
  }
}

fn no_plan(hour: Int) -> Refusal {
  message = "what the running chillers still owe would overflow the tank in hour {hour}"
  Refusal { code: :no_plan, message }
}

fn refuse(edit connection: Connection, refusal: Refusal) { send(edit connection, :error(refusal)) }

// The listener calls this whenever a connection ends, unless handle_connection returned normally.
pub fn send_goodbye(socket: net.Conn, reason: listener.EndReason) {
  refusal = match reason {
    :full => Refusal { code: :busy, message: "the server is full" }
    :too_long => Refusal { code: :too_long, message: "a call can't be over {max_line_size} bytes" }
    :draining | :idle | :stopped(_) | :closed | :aborted => return
  }

  _ = Net.write(socket, Message.error(refusal).line())
}
