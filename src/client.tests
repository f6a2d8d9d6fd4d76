// The client of the tests that run the real main, on a simulated network and clock.
import json
import sim
import server/scenarios { write_bytes_until }
import ./day { Day }
import ./plan { Plan }
import ./protocol { Call, Done, Ending, Message, Offer }
import ./score { Score }

pub fn call_for(day: Day, deadline_ms: Int = 5000, min_saving: Int = 0, id: Str = "hot") -> Call {
  Call { id, deadline_ms, min_saving, day }
}

pub fn line_of(call: Call) -> Text { json.encode(call) + "\n" }

// The plans that a call was sent, and the reason in its `done`.
pub data Answer { offers: List<Offer>, reason: Ending }

pub fn Answer.last_plan(self) -> Plan { @offers[@offers.size - 1].plan }
pub fn Answer.scores(self) -> List<Score> { @offers.map(offer => offer.plan.score()) }
pub fn Answer.outcome(self) -> (List<Score>, Ending) { (@scores(), @reason) }

// These lines have to be one or more plans for the call, and then a `done` that repeats the last.
pub fn answer_in(lines: [Str], call: Call) -> Answer {
  var messages = lines.map(line => json.decode<Message>(line))
  some(:done(done)) = messages.pop() else panic("there's no done")
  offers = messages.filter_map(message => if message is :plan(offer) { offer } else { none })
  expect offers.size == messages.size >= 1 and offers.all(offer => offer.id == call.id)

  answer = Answer { offers, reason: done.reason }
  Score { shortfall, reserve_missing, cost } = answer.last_plan().score()
  expect done == Done { id: call.id, reason: done.reason, shortfall, reserve_missing, cost }
  answer
}

// Sends the text, and returns all that arrives up to the end of that many calls.
pub fn exchange(connection: Str, text: Str, calls: Int = 1, timeout: Duration = 30s) -> Text {
  reply = write_bytes_until(connection, text, timeout, so_far => {
    received = so_far.bytes().utf8_lossy()
    received.count(`"type":"done"`) == calls and received.ends_with("\n")
  })

  reply.bytes().utf8_lossy()
}

pub fn ask(call: Call, connection: Str = "a") -> Answer {
  timeout = Duration.from_ms(call.deadline_ms) + 25s
  answer_in(exchange(connection, line_of(call), timeout: timeout).lines(), call)
}

// Also returns how long the server took over the call. A scene's network adds about 5 ms, and its
// client listens for 100 ms more.
pub fn ask_timed(call: Call, connection: Str = "a") -> (Answer, Duration) {
  sim.set_max_delay(0s)
  sent_at = Clock.monotonic()
  answer = ask(call, connection)
  (answer, Clock.monotonic() - sent_at - 105ms)
}

// The day's last plan, which has to be called optimal.
pub fn best_plan(day: Day) -> Plan {
  answer = ask(call_for(day))
  expect answer.reason is :optimal
  answer.last_plan()
}
