const chiller = `{"name":"A","capacity":5,"wh_per_unit":600,"min_run_hours":2}`
const forecast = `"demand":[0,4],"prices":[20,40],"tank":{"capacity":6,"level":1}`
const call = `{"id":"hot","deadline_ms":500,"day":{` + forecast + `,"chillers":[` + chiller + "]}}"

fn complaint(original: Str, replacement: Str) -> Text {
  _ = parse_call(call.replace(original, replacement)) catch refusal { return refusal.message }
  "accepted"
}

test "a chiller has no breakdowns and can make a single unit, unless the call says otherwise" {
  parsed = parse_call(call).day.chillers[0]
  expect parsed.min_output == 1 and parsed.down_hours.is_empty()
}

test "a day has no reserve, open end or running chillers, unless the call says otherwise" {
  day = parse_call(call).day
  expect day.tank.reserve == 0 and not day.open_end and day.chillers[0].running_hours == 0
}

expect complaint("[0,4]", "[0,-4]") == `"day.demand[1]": must be 0 to 100000000`
expect complaint("[0,4]", "[0,4.5]") == `"day.demand[1]": must be a whole number`
expect complaint("[0,4]", "[]") == `"day": demand must cover 1 to 48 hours`
expect complaint("[20,40]", "[20]") == `"day": prices and demand must cover the same hours`
expect complaint("[20,40]", "[-20,0]") == "accepted"
expect complaint("500", "600001") == `"deadline_ms": must be 0 to 600000`

expect parse_call(call).min_saving == 0
expect complaint(`"day"`, `"min_saving":1000000000000,"day"`) == "accepted"

expect complaint(`"tank"`, `"min_saving":5,"tank"`)
  == `"day.min_saving": line 1: the name at column 70 isn't allowed here`

test "min_saving is a whole number from 0 to 1,000,000,000,000" {
  (value, flaw) = each(
    ("-1", "must be 0 to 1000000000000"),
    ("1000000000001", "must be 0 to 1000000000000"),
    ("0.5", "must be a whole number"),
    (`"5"`, "must be a whole number"),
    ("null", "is null"),
  )
  expect complaint(`"day"`, "\"min_saving\":{value},\"day\"").starts_with("\"min_saving\": {flaw}")
}

expect complaint(`"level":1`, `"level":7`) == `"day.tank": level can't be more than capacity`
expect complaint(`"level":1`, `"level":1,"reserve":6`) == "accepted"

expect complaint(`"capacity":6`, `"capacity":10,"reserve":11`)
  == `"day.tank": reserve can't be more than capacity`

expect complaint(`"level":1`, `"level":1,"reserve":-1`)
  == `"day.tank.reserve": must be 0 to 100000000`

expect complaint(`"tank"`, `"open_end":false,"tank"`) == "accepted"
expect complaint(`"tank"`, `"open_end":1,"tank"`) == `"day.open_end": must be true or false`

expect complaint(`"A"`, `"A","running_hours":100000`) == "accepted"

test "running_hours is from 0 to 100,000" {
  expect complaint(`"A"`, `"A","running_hours":` + each("-1", "100001"))
    == `"day.chillers[0].running_hours": must be 0 to 100000`
}

test "the state of the plant is refused if it has the wrong type" {
  (value, flaw) =
    each(("null", "is null"), (`"1"`, "must be"), ("0.5", "must be"), ("[1]", "must be"))
  (before, field) =
    each((`"name"`, "running_hours"), (`"level"`, "reserve"), (`"tank"`, "open_end"))
  expect complaint(before, "\"{field}\":{value},{before}").contains("{field}\": {flaw}")
}

expect complaint(`"A"`, `"A","min_output":6`)
  == `"day.chillers[0]": min_output can't be more than capacity`

expect complaint(`"A"`, `"A","down_hours":[2]`)
  == `"day": down_hours must be hours of the day, counted from 0`

expect complaint(`"A"`, `"A","down_hours":[1,0,1]`) == "accepted"
expect complaint(`"A"`, `"A","down_hour":[1]`).contains("down_hour isn't allowed")
expect complaint(chiller, "{chiller},{chiller}") == `"day": two chillers have the same name`

expect complaint(chiller, "{chiller},".repeat(32) + chiller)
  == `"day": can't have more than 32 chillers`

expect complaint(chiller, "") == "accepted"
