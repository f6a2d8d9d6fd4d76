// Calls and connections, through the real main on a simulated network and clock. planning.tests,
// savings.tests and timing.tests run it too.
import tasks
import server/scenarios { write_bytes }
import ./client { answer_in, ask, call_for, exchange, line_of }
import ./day { Chiller, Day }
import ./sample_days { small_day, tied_day }
import ./score { Score }

pub fn with_server(scenario: fn()) {
  scenarios.run(main, settings: ["--listen", "127.0.0.1:8090"], scenario)
}

test "a call with no time at all still gets a plan" with scenarios {
  with_server(() => {
    day = Day { ..small_day, demand: [7, 1], prices: [10, 40] }
    reply = write_bytes("a", line_of(call_for(day, deadline_ms: 0, id: "now")), 1s)
    expect reply.bytes().utf8_lossy().lines() == [
      `{"type":"plan","id":"now","chillers":["A"],"plan":`
        + `{"shortfall":2,"reserve_missing":0,"cost":13000,"running_hours":[2],"hours":[`
        + `{"outputs":[5],"produced":5,"tank_change":0,"tank_level":0,`
        + `"served":5,"shortfall":2,"cost":5000},`
        + `{"outputs":[2],"produced":2,"tank_change":1,"tank_level":1,`
        + `"served":1,"shortfall":0,"cost":8000}]}}`,
      `{"type":"done","id":"now","reason":"deadline",`
        + `"shortfall":2,"reserve_missing":0,"cost":13000}`,
    ]
  })
}

test "calls made at the same time each get their own day's plans" with scenarios {
  broken = Chiller { ..small_day.chillers[0], down_hours: [2, 3] }
  calls = [
    call_for(small_day, id: "usual"),
    call_for(Day { ..small_day, demand: [0, 0, 2, 3] }, id: "mild"),
    call_for(Day { ..small_day, chillers: [broken] }, id: "broken"),
  ]
  with_server(() => {
    answers = simulate(only: [], () => tasks.map_index(3, i => ask(calls[i], "client-{i}")))
    expect answers.all(answer => answer.reason is :optimal)
    expect answers.map(answer => answer.last_plan().score())
      == [Score { cost: 14_000 }, Score { cost: 5000 }, Score { shortfall: 2, cost: 6000 }]
  })
}

test "one connection's calls are answered in turn" with scenarios {
  one = line_of(call_for(small_day, id: "one"))
  two = line_of(call_for(small_day, id: "two"))
  with_server(() => {
    expect exchange("a", one + two, calls: 2) == exchange("b", one) + exchange("b", two)
  })
}

test "a bad line is refused, and closes the connection" with scenarios {
  with_server(() => {
    reply = write_bytes("a", "\{}\n" + line_of(call_for(small_day)), 1s)
    expect reply.bytes()
      == `{"type":"error","code":"bad_call","message":"\"id\": is needed"}` + "\n"
    expect reply.is_closed()
  })
}

test "a blank line is refused after the call before it is answered, and ends the connection"
    with scenarios {
  line = line_of(call_for(tied_day, deadline_ms: 10_000))
  refusal = `{"type":"error","code":"bad_call","message":"must be JSON, but is empty"}` + "\n"
  with_server(() => {
    reply = write_bytes("a", line + "\n" + line, 1s)
    expect reply.bytes() == exchange("b", line) + refusal
    expect reply.is_closed()
  })
}

test "a call may end in a carriage return and a newline" with scenarios {
  call = call_for(tied_day, deadline_ms: 10_000)
  with_server(() => {
    expect answer_in(exchange("a", line_of(call).trim() + "\r\n").lines(), call) == ask(call)
  })
}

test "a line that's too long is refused" with scenarios {
  with_server(() => {
    reply = write_bytes("a", " ".repeat(66_000), 1s)
    expect reply.bytes().starts_with(`{"type":"error","code":"too_long",`)
  })
}

test "a connection is closed once it has been silent for 60 s" with scenarios {
  // It has sent nothing, a whole call, or half of one.
  sent = each("", line_of(call_for(small_day)), `{"id":`)
  with_server(() => {
    expect not write_bytes("a", sent, 100ms).is_closed()
    expect not write_bytes("a", "", 59s).is_closed()
    last = write_bytes("a", "", 2s)
    expect last.is_closed() and last.bytes().is_empty()
  })
}

test "a call can be exactly 64 KB, and no more" with scenarios {
  with_server(() => {
    call = call_for(small_day)
    largest = line_of(call).trim().pad_start(65_536) + "\n"
    expect answer_in(exchange("a", largest).lines(), call).reason is :optimal
    expect write_bytes("a", " " + largest, 1s).bytes().contains(`"code":"too_long"`)
  })
}
