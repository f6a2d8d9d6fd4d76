// These tests run the real main on a simulated network and clock.
import json
import server/scenarios { checkpoint, send_sigterm, write_bytes, write_bytes_until }
import ./protocol { Message, Offer }

// Cheap at night and dear by day, with a tank that can hold most of the day's demand.
const small_day = `{"demand":[0,0,4,4],"prices":[10,10,40,40],"tank":{"capacity":6,"level":0},`
  + `"chillers":[{"name":"A","capacity":5,"min_output":2,"wh_per_unit":100,"min_run_hours":2}]}`

fn call_line(id: Str, day: Str, deadline_ms: Int = 5000) -> Text {
  "\{\"id\":\"{id}\",\"deadline_ms\":{deadline_ms},\"day\":{day}}\n"
}

fn with_server(scenario: fn()) {
  scenarios.run(main, settings: ["--listen", "127.0.0.1:8090"], scenario)
}

// Sends the text, and returns every message up to the end of that many calls.
fn exchange(connection: Str, text: Str, calls: Int = 1) -> List<Message> {
  reply = write_bytes_until(connection, text, 30s, so_far => {
    received = so_far.bytes().utf8_lossy()
    received.count(`"type":"done"`) == calls and received.ends_with("\n")
  })

  reply.bytes().utf8_lossy().lines().map(line => json.decode<Message>(line))
}

fn offers(messages: [Message]) -> List<Offer> {
  messages.filter_map(message => if message is :plan(offer) { offer } else { none })
}

test "a call's first plan follows the demand" with scenarios {
  with_server(() => {
    first = offers(exchange("a", call_line("hot", small_day)))[0]
    expect first.id == "hot" and first.chillers == ["A"]
    expect first.plan.hours.map(hour => hour.produced) == [0, 0, 4, 4]
    expect first.plan.cost == 32_000
  })
}

test "a bad line is refused, and closes the connection" with scenarios {
  with_server(() => {
    reply = write_bytes("a", "\{}\n" + call_line("hot", small_day), 1s)
    expect reply.bytes()
      == `{"type":"error","code":"bad_call","message":"\"id\": is needed"}` + "\n"
    expect reply.is_closed()
  })
}

test "a line that's too long is refused" with scenarios {
  with_server(() => {
    reply = write_bytes("a", " ".repeat(66_000), 1s)
    expect reply.bytes().starts_with(`{"type":"error","code":"too_long",`)
  })
}

test "a shutdown doesn't wait for an idle client" with scenarios {
  with_server(() => {
    _ = write_bytes("a", call_line("hot", small_day), 1s)
    since = checkpoint()
    send_sigterm()
    expect since.exit_codes() == [0]
    expect checkpoint().at - since.at < 1000
  })
}
