#!/usr/bin/env python3
"""Tries the built server for what a simulation can't show: real deadlines, load and the largest
calls. Every plan is audited as it was received."""
import json
import socket
import subprocess
import time
from concurrent.futures import ThreadPoolExecutor

from support.audit import audit_answer, audit_runs, first_overflow, is_worth_sending, score
from support.calls import example, make_awkward_call, make_hard_call, make_ongoing
from support.client import PORT, PROGRAM, SLACK_SECONDS, Exchange, connect, exchange_all, running_server


def largest_plant_improves_until_its_deadline():
    plans, reason = Exchange(make_hard_call(1, 1000)).finish().audit()
    assert reason == "deadline" and len(plans) >= 2
    assert plans[-1]["shortfall"] == 0 and plans[-1]["cost"] < 0.97 * plans[0]["cost"]


def a_call_ends_just_before_its_deadline():
    """A busy machine may hold up some of these, but can't make one early. So there's no slack."""
    exchanges = [Exchange(make_hard_call(seed, 100)).finish() for seed in range(15)]
    assert all(exchange.audit()[1] == "deadline" for exchange in exchanges)
    seconds = sorted(exchange.seconds for exchange in exchanges)
    assert 0.079 <= seconds[0] and seconds[4] < 0.100, seconds


def largest_plant_reaches_its_reserve():
    """Its coarse sweeps fall short of the reserve, so the search is left to run to its limit."""
    call = make_ongoing(make_hard_call(1, 600_000))
    call["day"]["tank"]["reserve"] = call["day"]["tank"]["capacity"] // 2 + 1
    plans, _ = Exchange(call).finish().audit()
    assert plans[0]["reserve_missing"] > 0 and score(plans[-1])[:2] == (0, 0)


def largest_numbers_are_exact():
    for price in (100_000, -100_000):
        plans, reason = Exchange({"id": "x" * 100, "deadline_ms": 600_000, "day": {
            "demand": [100_000_000] * 48,
            "prices": [price] * 48,
            "tank": {"capacity": 100_000_000, "level": 99_999_999},
            "chillers": [{"name": f"{index:0100}", "capacity": 1_000_000, "min_output": 1,
                          "wh_per_unit": 10_000, "min_run_hours": 48, "down_hours": []}
                         for index in range(32)],
        }}).finish().audit()
        assert reason == "optimal" and plans[-1]["cost"] == 48 * 32 * 10**10 * price


def awkward_days_get_workable_plans():
    """The built server reaches much finer sweeps than the unoptimized tests have time for."""
    calls = [make_awkward_call(seed, 200) for seed in range(150)]
    improved = [exchange for exchange in exchange_all(calls, at_once=3) if len(exchange.audit()[0]) >= 2]
    assert len(improved) >= len(calls) // 2


def ongoing_days_get_workable_plans_unless_they_have_none():
    calls = [make_ongoing(make_awkward_call(seed, 200)) for seed in range(150)]
    refused = 0
    for exchange in exchange_all(calls, at_once=3):
        hour = first_overflow(exchange.call["day"])
        if hour is None:
            exchange.audit()
        else:
            error = json.loads(exchange.received)
            assert error["code"] == "no_plan" and error["message"].endswith(f"hour {hour}")
            refused += 1
    assert 20 <= refused <= 100, refused


def the_summer_day_can_begin_and_end_running():
    call = example("summer.json")
    plans, _ = Exchange(call).finish().audit()
    assert score(plans[-1]) == (0, 0, 1_942_278_000)
    call["day"]["open_end"] = True
    call["day"]["tank"]["reserve"] = 3000
    call["day"]["chillers"][3]["running_hours"] = 1
    plans, _ = Exchange(call).finish().audit()
    assert all(plan["hours"][0]["outputs"][3] for plan in plans)
    assert score(plans[-1]) == (0, 0, 1_989_911_000)


def the_readme_replans_in_mid_day():
    plans, reason = Exchange(example("replan.json")).finish().audit()
    assert reason == "optimal" and score(plans[-1]) == (0, 0, 1_330_688_000)
    assert plans[-1]["running_hours"] == [24, 8, 2, 0]


def min_saving_only_leaves_plans_out():
    """These days are short enough for their searches to finish, so each finds the same every time."""
    calls = [make_ongoing(make_hard_call(seed, 600_000, hours=2)) for seed in range(8)]
    skipped = 0
    for call in calls + [example("summer.json"), example("replan.json")]:
        found, reason = Exchange(call).finish().audit()
        for min_saving in (1_000_000, 10**9, 10**12):
            saving_call, kept = {**call, "min_saving": min_saving}, found[:1]
            for plan in found[1:]:
                if is_worth_sending(saving_call, plan, kept[-1]):
                    kept.append(plan)
            expected = kept, reason if kept[-1] == found[-1] else "search_limit"
            assert Exchange(saving_call).finish().audit() == expected
            skipped += len(found) - len(kept)
    assert skipped >= 20, skipped


def each_plan_hands_the_plant_to_the_next_call():
    """Two days of the largest plant, planned a few hours at a time, and audited as one."""
    call = make_ongoing(make_hard_call(6, 100))
    day = {**call["day"], "open_end": True}
    for chiller in day["chillers"]:
        chiller["down_hours"] = []
    chillers, tank, followed = day["chillers"], day["tank"], []
    for start in range(0, 48, 3):
        plans, _ = Exchange({**call, "day": {
            "demand": day["demand"][start:start + 3],
            "prices": day["prices"][start:start + 3],
            "tank": tank,
            "chillers": chillers,
            "open_end": True,
        }}).finish().audit()
        followed += plans[-1]["hours"]
        tank = {**tank, "level": followed[-1]["tank_level"]}
        chillers = [{**chiller, "running_hours": hours}
                    for chiller, hours in zip(chillers, plans[-1]["running_hours"])]
    audit_runs(day, followed, [chiller["running_hours"] for chiller in chillers])


def a_crowd_of_calls_all_meet_their_deadlines():
    """This has to follow a long call, since only then would the listener pace new callers."""
    calls = [make_hard_call(seed, 4000) for seed in range(40)]
    with ThreadPoolExecutor(len(calls)) as pool:
        crowd = pool.map(lambda call: Exchange(call).finish(), calls)
        time.sleep(1)
        urgent = Exchange(make_hard_call(98, 50)).finish()
        small = Exchange(make_hard_call(99, 2000, chiller_count=4, hours=24)).finish()
    urgent.audit()
    assert len(small.audit()[0]) >= 2, "the crowd kept a late call from being searched"
    for exchange in crowd:
        assert exchange.audit()[1] == "deadline"


def rude_clients_hold_up_nobody():
    Exchange(make_hard_call(3, 600_000)).socket.close()
    with connect() as never_reads:
        never_reads.setblocking(False)
        never_reads.send((json.dumps(make_hard_call(4, 0)).encode() + b"\n") * 2000)
        Exchange(make_hard_call(5, 50)).finish().audit()


def a_last_line_that_never_ends_is_not_answered():
    call = {"id": "tie", "deadline_ms": 10_000, "day": {
        "demand": [14],
        "prices": [10],
        "tank": {"capacity": 0, "level": 0},
        "chillers": [{"name": name, "capacity": 10, "min_output": 1, "wh_per_unit": 100, "min_run_hours": 1}
                     for name in "BA"],
    }}
    line = json.dumps(call).encode()
    for line_end in (b"\n", b"\r\n"):
        with connect() as connection, connection.makefile("rb") as stream:
            connection.sendall(line + line_end + line)
            connection.shutdown(socket.SHUT_WR)
            plans, reason = audit_answer(call, [json.loads(received) for received in stream])
        assert [score(plan) for plan in plans] == [(0, 0, 14_000)] and reason == "optimal"


def a_bad_start_exits_without_listening():
    """A server is already running on PORT."""
    no_address = subprocess.run([PROGRAM], capture_output=True, timeout=30)
    assert no_address.returncode == 2 and b"--listen is needed" in no_address.stderr
    in_use = subprocess.run([PROGRAM, "--listen", f"127.0.0.1:{PORT}"], capture_output=True, timeout=30)
    assert in_use.returncode == 1
    assert all(b"listening on" not in ended.stdout + ended.stderr for ended in (no_address, in_use))


def a_shutdown_ends_a_call_with_its_best_plan(server):
    exchange = Exchange(make_hard_call(2, 600_000))
    time.sleep(0.3)
    server.terminate()
    assert exchange.finish().audit()[1] == "shutdown"
    assert server.wait(10) == 0


def cpu_ticks(server):
    with open(f"/proc/{server.pid}/stat") as file:
        return sum(map(int, file.read().split()[13:15]))


def a_shutdown_interrupts_long_slices(server):
    """The server has one core. So many of this day's plans tie that a slice of its finer sweeps
    takes most of a second, and the other calls' slices wait in line behind it."""
    call = {"id": "ties", "deadline_ms": 600_000, "day": {
        "demand": [304, 467, 444, 433, 359, 269, 406, 354, 286, 429, 264, 736],
        "prices": [23] * 7 + [38] * 5,
        "tank": {"capacity": 250, "level": 0},
        "chillers": [{"name": name, "capacity": 1000, "min_output": 1, "wh_per_unit": wh_per_unit,
                      "min_run_hours": run, "down_hours": [10]}
                     for name, wh_per_unit, run in zip("ABCD", [600, 600, 600, 603], [6, 9, 3, 3])],
    }}
    assert Exchange(call).finish().audit()[1] == "optimal"
    one_search = cpu_ticks(server)
    exchanges = [Exchange(call) for _ in range(12)]

    # However fast the machine is, stop it when it has done half of the 12 searches' work.
    give_up_at = time.monotonic() + 120
    while cpu_ticks(server) < (1 + 6) * one_search:
        assert time.monotonic() < give_up_at
        time.sleep(0.05)
    stopped_at = time.monotonic()
    server.terminate()
    for exchange in exchanges:
        exchange.finish()
    took = time.monotonic() - stopped_at
    assert all(exchange.audit()[1] == "shutdown" for exchange in exchanges)
    assert took < 0.1 + SLACK_SECONDS, took
    assert server.wait(10) == 0


def a_full_server_refuses_only_the_newcomer():
    """The server has memory for four connections."""
    admitted = [Exchange(make_hard_call(seed, 1500)) for seed in range(4)]
    for exchange in admitted:
        assert exchange.socket.recv(1, socket.MSG_PEEK)
    refused = Exchange(make_hard_call(4, 0)).finish()
    assert refused.received == b'{"type":"error","code":"busy","message":"the server is full"}\n'
    with ThreadPoolExecutor(len(admitted)) as pool:
        assert all(done.audit()[1] == "deadline" for done in pool.map(Exchange.finish, admitted))
    Exchange(make_hard_call(4, 0)).finish().audit()


def main():
    with running_server() as server:
        largest_plant_improves_until_its_deadline()
        a_call_ends_just_before_its_deadline()
        largest_plant_reaches_its_reserve()
        largest_numbers_are_exact()
        awkward_days_get_workable_plans()
        ongoing_days_get_workable_plans_unless_they_have_none()
        the_summer_day_can_begin_and_end_running()
        the_readme_replans_in_mid_day()
        min_saving_only_leaves_plans_out()
        each_plan_hands_the_plant_to_the_next_call()
        a_crowd_of_calls_all_meet_their_deadlines()
        rude_clients_hold_up_nobody()
        a_last_line_that_never_ends_is_not_answered()
        a_bad_start_exits_without_listening()
        a_shutdown_ends_a_call_with_its_best_plan(server)
    with running_server(STET_CORES="1") as server:
        a_shutdown_interrupts_long_slices(server)
    with running_server(STET_MEMORY="640M"):
        a_full_server_refuses_only_the_newcomer()


if __name__ == "__main__":
    main()
