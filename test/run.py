#!/usr/bin/env python3
"""Tries the built server for what a simulation can't show: real deadlines, load and the largest
calls. PROGRAM is the server, and PORT is a free port. Every plan is audited as it was received."""
import json
import os
import random
import socket
import subprocess
import time
from concurrent.futures import ThreadPoolExecutor
from contextlib import contextmanager

PORT = int(os.environ["PORT"])

# Allows for this script's own threads, and for a machine that's busy with other tests.
SLACK_SECONDS = 0.25

LOAD_PERCENT = [45, 42, 40, 39, 39, 42, 50, 60, 70, 78, 85, 91,
                96, 99, 100, 100, 97, 92, 84, 76, 68, 61, 55, 49]


def make_call(seed, deadline_ms, chiller_count=32, hours=48):
    """A hard day: its amounts aren't round, and its chillers can hardly turn down."""
    rng = random.Random(seed)
    chillers = []
    for index in range(chiller_count):
        capacity = rng.randint(300_000, 1_000_000)
        chillers.append({
            "name": f"chiller {index}",
            "capacity": capacity,
            "min_output": capacity * 9 // 10,
            "wh_per_unit": rng.randint(550, 900),
            "min_run_hours": rng.randint(2, 6),
            "down_hours": rng.sample(range(hours), rng.choice([0, 0, 0, 2])),
        })
    total = sum(chiller["capacity"] for chiller in chillers)
    return {"id": f"call {seed}", "deadline_ms": deadline_ms, "day": {
        "demand": [total * LOAD_PERCENT[hour % 24] // 120 for hour in range(hours)],
        "prices": [LOAD_PERCENT[hour % 24] // 3 + rng.randint(5, 15) for hour in range(hours)],
        "tank": {"capacity": 2 * total, "level": total // 7},
        "chillers": chillers,
    }}


def make_awkward_call(seed, deadline_ms):
    """Any day within the limits, leaning toward small tanks, long runs and prices below 0."""
    rng = random.Random(seed)
    hours = rng.choice([48, 24, rng.randint(1, 48)])
    largest = rng.choice([1_000_000, 9973, 17])
    longest_run = rng.choice([48, hours, 12, 4])
    chillers = []
    for index in range(rng.choice([32, rng.randint(1, 32), rng.randint(0, 8)])):
        capacity = rng.randint(1, largest)
        chillers.append({
            "name": f"{rng.randrange(100)} \"\u0645\u0628\u0631\u062f\"\n{index}",
            "capacity": capacity,
            "min_output": rng.choice([capacity, 1, rng.randint(1, capacity)]),
            "wh_per_unit": rng.randint(1, 10_000),
            "min_run_hours": rng.randint(1, longest_run),
            "down_hours": rng.choices(range(hours), k=rng.choice([0, 0, 1, 3])),
        })
    total = sum(chiller["capacity"] for chiller in chillers)
    tank = rng.choice([0, 1, rng.randint(0, largest), rng.randint(0, 3 * total), 100_000_000])
    peak = rng.choice([largest, total // 2, total, 3 * total])
    dearest = rng.choice([100_000, 50, 1])
    cheapest = rng.choice([-100_000, -dearest, 0])
    return {"id": f"awkward {seed}", "deadline_ms": deadline_ms, "day": {
        "demand": [rng.randint(0, peak) if rng.randrange(5) else 0 for _ in range(hours)],
        "prices": [rng.randint(cheapest, dearest) for _ in range(hours)],
        "tank": {"capacity": tank, "level": rng.choice([0, tank, rng.randint(0, tank)])},
        "chillers": chillers,
    }}


def make_ongoing(call):
    """Gives the call a reserve, running chillers and perhaps an open end. It may have no plan."""
    rng, day = random.Random(call["id"]), call["day"]
    day["open_end"] = rng.choice([False, True])
    day["tank"]["reserve"] = rng.randint(0, day["tank"]["capacity"])
    for chiller in day["chillers"]:
        chiller["running_hours"] = rng.choice([0, 0, rng.randint(1, chiller["min_run_hours"]), 100_000])
    return call


def first_overflow(day):
    """The first hour in which the owed hours alone would overflow the tank, or None."""
    level, owing = day["tank"]["level"], [c for c in day["chillers"] if c.get("running_hours")]
    for hour, demand in enumerate(day["demand"]):
        owing = [c for c in owing
                 if c["running_hours"] + hour < c["min_run_hours"] and hour not in c["down_hours"]]
        level = max(level + sum(chiller["min_output"] for chiller in owing) - demand, 0)
        if level > day["tank"]["capacity"]:
            return hour
    return None


def audit_plan(day, plan):
    level = day["tank"]["level"]
    assert len(plan["hours"]) == len(day["demand"])
    for hour, demand, price in zip(plan["hours"], day["demand"], day["prices"]):
        level += hour["tank_change"]
        assert 0 <= level == hour["tank_level"] <= day["tank"]["capacity"]
        assert sum(hour["outputs"]) == hour["produced"] == hour["served"] + hour["tank_change"]
        assert 0 <= hour["served"] <= demand == hour["served"] + hour["shortfall"]
        assert hour["shortfall"] == 0 or level == 0
        assert hour["shortfall"] == 0 or all(output in (0, chiller["capacity"])
                                             for output, chiller in zip(hour["outputs"], day["chillers"]))
        assert hour["cost"] == sum(price * output * chiller["wh_per_unit"]
                                   for output, chiller in zip(hour["outputs"], day["chillers"]))
    assert plan["reserve_missing"] == max(day["tank"].get("reserve", 0) - level, 0)
    for total in ("cost", "shortfall"):
        assert plan[total] == sum(hour[total] for hour in plan["hours"])
    assert plan["running_hours"] == [
        audit_runs(day, chiller, [hour["outputs"][index] for hour in plan["hours"]])
        for index, chiller in enumerate(day["chillers"])]


def audit_runs(day, chiller, outputs):
    """Returns the running hours that these outputs leave the chiller with."""
    down_hours, length = chiller.get("down_hours", []), chiller.get("running_hours", 0)
    for hour, output in enumerate(outputs):
        if output:
            assert chiller["min_output"] <= output <= chiller["capacity"] and hour not in down_hours
        elif 0 < length < chiller["min_run_hours"]:
            assert length > hour and hour in down_hours  # It began before the day, and broke down.
        length = length + 1 if output else 0
    if 0 < length < chiller["min_run_hours"]:
        assert length > len(outputs) or day.get("open_end")
    return min(length, 100_000)


def score(totals):
    return totals["shortfall"], totals["reserve_missing"], totals["cost"]


def is_worth_sending(call, plan, last_sent):
    return (score(plan)[:2] < score(last_sent)[:2]
            or last_sent["cost"] - plan["cost"] >= call.get("min_saving", 0))


class Exchange:
    """One call, on a connection of its own."""

    def __init__(self, call):
        self.call = call
        self.socket = socket.create_connection(("127.0.0.1", PORT), timeout=60)
        line = json.dumps(call).encode() + b"\n"
        self.sent_at = time.monotonic()
        self.socket.sendall(line)

    def finish(self):
        self.socket.shutdown(socket.SHUT_WR)  # A client that has no more to say is still answered.
        with self.socket, self.socket.makefile("rb") as stream:
            self.received = stream.read()
        self.seconds = time.monotonic() - self.sent_at
        return self

    def audit(self):
        """Checks the whole stream, and returns its plans and the reason that it ended."""
        *messages, done = map(json.loads, self.received.splitlines())
        assert all(message["id"] == self.call["id"] for message in messages + [done])
        names = [chiller["name"] for chiller in self.call["day"]["chillers"]]
        assert all(message["chillers"] == names for message in messages)
        plans = [message["plan"] for message in messages if message["type"] == "plan"]
        for plan in plans:
            audit_plan(self.call["day"], plan)
        scores = [score(plan) for plan in plans]
        assert all(later < earlier for earlier, later in zip(scores, scores[1:]))
        assert all(is_worth_sending(self.call, later, earlier) for earlier, later in zip(plans, plans[1:]))
        assert scores[-1] == score(done)
        steps = [message["tank_step"] for message in messages[1:]]
        assert steps == sorted(steps, reverse=True)
        assert self.seconds < self.call["deadline_ms"] / 1000 + SLACK_SECONDS, self.seconds
        return plans, done["reason"]


def largest_plant_improves_until_its_deadline():
    plans, reason = Exchange(make_call(1, 1000)).finish().audit()
    assert reason == "deadline" and len(plans) >= 2
    assert plans[-1]["shortfall"] == 0 and plans[-1]["cost"] < 0.97 * plans[0]["cost"]


def a_call_ends_just_before_its_deadline():
    """A busy machine may hold up some of these, but can't make one early. So there's no slack."""
    exchanges = [Exchange(make_call(seed, 100)).finish() for seed in range(15)]
    assert all(exchange.audit()[1] == "deadline" for exchange in exchanges)
    seconds = sorted(exchange.seconds for exchange in exchanges)
    assert 0.079 <= seconds[0] and seconds[4] < 0.100, seconds


def largest_plant_reaches_its_reserve():
    """Its coarse sweeps fall short of the reserve, so the search is left to run to its limit."""
    call = make_ongoing(make_call(1, 600_000))
    call["day"]["tank"]["reserve"] = call["day"]["tank"]["capacity"] // 2 + 1
    plans, _ = Exchange(call).finish().audit()
    assert plans[0]["reserve_missing"] > 0 and score(plans[-1])[:2] == (0, 0)


def largest_numbers_are_exact():
    for price in (100_000, -100_000):
        plans, reason = Exchange({"id": "x" * 100, "deadline_ms": 600_000, "day": {
            "demand": [100_000_000] * 48,
            "prices": [price] * 48,
            "tank": {"capacity": 100_000_000, "level": 99_999_999},
            "chillers": [{"name": f"{index:0100}", "capacity": 1_000_000, "min_output": 1,
                          "wh_per_unit": 10_000, "min_run_hours": 48, "down_hours": []}
                         for index in range(32)],
        }}).finish().audit()
        assert reason == "optimal" and plans[-1]["cost"] == 48 * 32 * 10**10 * price


def awkward_days_get_workable_plans():
    """The built server reaches much finer sweeps than the unoptimized tests have time for."""
    calls = [make_awkward_call(seed, 200) for seed in range(150)]
    with ThreadPoolExecutor(3) as pool:
        exchanges = list(pool.map(lambda call: Exchange(call).finish(), calls))
    improved = [exchange for exchange in exchanges if len(exchange.audit()[0]) >= 2]
    assert len(improved) >= len(calls) // 2


def ongoing_days_get_workable_plans_unless_they_have_none():
    calls = [make_ongoing(make_awkward_call(seed, 200)) for seed in range(150)]
    with ThreadPoolExecutor(3) as pool:
        exchanges = list(pool.map(lambda call: Exchange(call).finish(), calls))
    refused = 0
    for exchange in exchanges:
        hour = first_overflow(exchange.call["day"])
        if hour is None:
            exchange.audit()
        else:
            error = json.loads(exchange.received)
            assert error["code"] == "no_plan" and error["message"].endswith(f"hour {hour}")
            refused += 1
    assert 20 <= refused <= 100, refused


def example(name):
    with open(os.path.join(os.path.dirname(__file__), "..", "examples", name)) as file:
        return {**json.load(file), "deadline_ms": 5000}


def the_summer_day_can_begin_and_end_running():
    call = example("summer.json")
    plans, _ = Exchange(call).finish().audit()
    assert score(plans[-1]) == (0, 0, 1_942_278_000)
    call["day"]["open_end"] = True
    call["day"]["tank"]["reserve"] = 3000
    call["day"]["chillers"][3]["running_hours"] = 1
    plans, _ = Exchange(call).finish().audit()
    assert all(plan["hours"][0]["outputs"][3] for plan in plans)
    assert score(plans[-1]) == (0, 0, 1_989_911_000)


def the_readme_replans_in_mid_day():
    plans, reason = Exchange(example("replan.json")).finish().audit()
    assert reason == "optimal" and score(plans[-1]) == (0, 0, 1_330_688_000)
    assert plans[-1]["running_hours"] == [24, 8, 2, 0]


def min_saving_only_leaves_plans_out():
    """These days are short enough for their searches to finish, so each finds the same every time."""
    calls = [make_ongoing(make_call(seed, 600_000, hours=2)) for seed in range(8)]
    skipped = 0
    for call in calls + [example("summer.json"), example("replan.json")]:
        found, reason = Exchange(call).finish().audit()
        for min_saving in (1_000_000, 10**9, 10**12):
            saving_call, kept = {**call, "min_saving": min_saving}, found[:1]
            for plan in found[1:]:
                if is_worth_sending(saving_call, plan, kept[-1]):
                    kept.append(plan)
            expected = kept, reason if kept[-1] == found[-1] else "search_limit"
            assert Exchange(saving_call).finish().audit() == expected
            skipped += len(found) - len(kept)
    assert skipped >= 20, skipped


def each_plan_hands_the_plant_to_the_next_call():
    """Two days of the largest plant, planned a few hours at a time, and audited as one."""
    call = make_ongoing(make_call(6, 100))
    day = {**call["day"], "open_end": True}
    for chiller in day["chillers"]:
        chiller["down_hours"] = []
    chillers, tank, followed = day["chillers"], day["tank"], []
    for start in range(0, 48, 3):
        plans, _ = Exchange({**call, "day": {
            "demand": day["demand"][start:start + 3],
            "prices": day["prices"][start:start + 3],
            "tank": tank,
            "chillers": chillers,
            "open_end": True,
        }}).finish().audit()
        followed += plans[-1]["hours"]
        tank = {**tank, "level": followed[-1]["tank_level"]}
        chillers = [{**chiller, "running_hours": hours}
                    for chiller, hours in zip(chillers, plans[-1]["running_hours"])]
    for index, chiller in enumerate(day["chillers"]):
        outputs = [hour["outputs"][index] for hour in followed]
        assert audit_runs(day, chiller, outputs) == chillers[index]["running_hours"]


def a_crowd_of_calls_all_meet_their_deadlines():
    """This has to follow a long call, since only then would the listener pace new callers."""
    calls = [make_call(seed, 4000) for seed in range(40)]
    with ThreadPoolExecutor(len(calls)) as pool:
        crowd = pool.map(lambda call: Exchange(call).finish(), calls)
        time.sleep(1)
        urgent = Exchange(make_call(98, 50)).finish()
        small = Exchange(make_call(99, 2000, chiller_count=4, hours=24)).finish()
    urgent.audit()
    assert len(small.audit()[0]) >= 2, "the crowd kept a late call from being searched"
    for exchange in crowd:
        assert exchange.audit()[1] == "deadline"


def rude_clients_hold_up_nobody():
    Exchange(make_call(3, 600_000)).socket.close()
    with socket.create_connection(("127.0.0.1", PORT)) as never_reads:
        never_reads.setblocking(False)
        never_reads.send((json.dumps(make_call(4, 0)).encode() + b"\n") * 2000)
        Exchange(make_call(5, 50)).finish().audit()


def a_shutdown_ends_a_call_with_its_best_plan(server):
    exchange = Exchange(make_call(2, 600_000))
    time.sleep(0.3)
    server.terminate()
    assert exchange.finish().audit()[1] == "shutdown"
    assert server.wait(10) == 0


def cpu_ticks(server):
    with open(f"/proc/{server.pid}/stat") as file:
        return sum(map(int, file.read().split()[13:15]))


def a_shutdown_interrupts_long_slices(server):
    """The server has one core. So many of this day's plans tie that a slice of its finer sweeps
    takes most of a second, and the other calls' slices wait in line behind it."""
    call = {"id": "ties", "deadline_ms": 600_000, "day": {
        "demand": [304, 467, 444, 433, 359, 269, 406, 354, 286, 429, 264, 736],
        "prices": [23] * 7 + [38] * 5,
        "tank": {"capacity": 250, "level": 0},
        "chillers": [{"name": name, "capacity": 1000, "min_output": 1, "wh_per_unit": wh_per_unit,
                      "min_run_hours": run, "down_hours": [10]}
                     for name, wh_per_unit, run in zip("ABCD", [600, 600, 600, 603], [6, 9, 3, 3])],
    }}
    assert Exchange(call).finish().audit()[1] == "optimal"
    one_search = cpu_ticks(server)
    exchanges = [Exchange(call) for _ in range(12)]

    # However fast the machine is, stop it when it has done half of the 12 searches' work.
    give_up_at = time.monotonic() + 120
    while cpu_ticks(server) < (1 + 6) * one_search:
        assert time.monotonic() < give_up_at
        time.sleep(0.05)
    stopped_at = time.monotonic()
    server.terminate()
    for exchange in exchanges:
        exchange.finish()
    took = time.monotonic() - stopped_at
    assert all(exchange.audit()[1] == "shutdown" for exchange in exchanges)
    assert took < 0.1 + SLACK_SECONDS, took
    assert server.wait(10) == 0


def a_full_server_refuses_only_the_newcomer():
    """The server has memory for four connections."""
    admitted = [Exchange(make_call(seed, 1500)) for seed in range(4)]
    for exchange in admitted:
        assert exchange.socket.recv(1, socket.MSG_PEEK)
    refused = Exchange(make_call(4, 0)).finish()
    assert refused.received == b'{"type":"error","code":"busy","message":"the server is full"}\n'
    with ThreadPoolExecutor(len(admitted)) as pool:
        assert all(done.audit()[1] == "deadline" for done in pool.map(Exchange.finish, admitted))
    Exchange(make_call(4, 0)).finish().audit()


@contextmanager
def running_server(**settings):
    command = [os.environ["PROGRAM"], "--listen", f"127.0.0.1:{PORT}"]
    with subprocess.Popen(command, stdout=subprocess.PIPE, env={**os.environ, **settings}) as server:
        try:
            assert server.stdout.readline().startswith(b"listening on")
            yield server
        finally:
            server.kill()


def main():
    with running_server() as server:
        largest_plant_improves_until_its_deadline()
        a_call_ends_just_before_its_deadline()
        largest_plant_reaches_its_reserve()
        largest_numbers_are_exact()
        awkward_days_get_workable_plans()
        ongoing_days_get_workable_plans_unless_they_have_none()
        the_summer_day_can_begin_and_end_running()
        the_readme_replans_in_mid_day()
        min_saving_only_leaves_plans_out()
        each_plan_hands_the_plant_to_the_next_call()
        a_crowd_of_calls_all_meet_their_deadlines()
        rude_clients_hold_up_nobody()
        a_shutdown_ends_a_call_with_its_best_plan(server)
    with running_server(STET_CORES="1") as server:
        a_shutdown_interrupts_long_slices(server)
    with running_server(STET_MEMORY="640M"):
        a_full_server_refuses_only_the_newcomer()


if __name__ == "__main__":
    main()
