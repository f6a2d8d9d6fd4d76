// Handles one connection: it reads each call, and sends the answer.
import net
import server/listener
import ./baseline
import ./day { Day }
import ./plan { Plan, Schedule, settle }
import ./protocol { Call, Done, Message, Offer, Refusal, max_line_size }

pub const options: listener.Options = listener.Options {
  shutdown_timeout: 4s,
  files_per_connection: 0,
}

pub fn handle_connection(edit connection: listener.Connection) {
  loop {
    connection.mark_idle()  // A shutdown doesn't wait for a connection that is between calls.
    line = connection.read_line(max_line_size)

    // A bad line closes the connection, since the client may be speaking some other protocol.
    call = protocol.parse_call(line) catch refusal { return send(edit connection, :error(refusal)) }
    send_plan(edit connection, call, checked_plan(call.day, baseline.follow_demand(call.day)))
    send(edit connection, :done(Done { id: call.id }))
  }
}

// Only a bug in a planner can make a schedule unworkable. The panic ends just this connection.
fn checked_plan(day: Day, schedule: Schedule) -> Plan {
  settle(day, schedule) catch flaw { panic("a planner's schedule is unworkable: {flaw}") }
}

fn send_plan(edit connection: listener.Connection, call: Call, plan: Plan) {
  chillers: List<Text> = call.day.chillers.map(chiller => chiller.name)
  send(edit connection, :plan(Offer { id: call.id, chillers, plan }))
}

fn send(edit connection: listener.Connection, message: Message) {
  connection.send(message.line())
  connection.flush()  // Otherwise it's held back if the client's next call has already arrived.
}

// The listener calls this whenever a connection ends, unless handle_connection returned normally.
pub fn send_goodbye(socket: net.Conn, reason: listener.EndReason) {
  refusal = match reason {
    :full => Refusal { code: :busy, message: "the server is full" }
    :too_long => Refusal { code: :too_long, message: "a call can't be over {max_line_size} bytes" }
    :draining | :idle | :stopped(_) | :closed | :aborted => return
  }

  _ = Net.write(socket, Message.error(refusal).line())
}
