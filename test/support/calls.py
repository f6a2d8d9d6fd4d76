"""Makes the calls that the scripts send."""
import json
import os
import random

EXAMPLES = os.path.join(os.path.dirname(__file__), "..", "..", "examples")

LOAD_PERCENT = [45, 42, 40, 39, 39, 42, 50, 60, 70, 78, 85, 91,
                96, 99, 100, 100, 97, 92, 84, 76, 68, 61, 55, 49]


def example(name):
    """One of the README's calls, with time to spare on a busy machine."""
    with open(os.path.join(EXAMPLES, name)) as file:
        return {**json.load(file), "deadline_ms": 5000}


def make_hard_call(seed, deadline_ms, chiller_count=32, hours=48):
    """A hard day: its amounts aren't round, and its chillers can hardly turn down."""
    rng = random.Random(seed)
    chillers = []
    for index in range(chiller_count):
        capacity = rng.randint(300_000, 1_000_000)
        chillers.append({
            "name": f"chiller {index}",
            "capacity": capacity,
            "min_output": capacity * 9 // 10,
            "wh_per_unit": rng.randint(550, 900),
            "min_run_hours": rng.randint(2, 6),
            "down_hours": rng.sample(range(hours), rng.choice([0, 0, 0, 2])),
        })
    total = sum(chiller["capacity"] for chiller in chillers)
    return {"id": f"call {seed}", "deadline_ms": deadline_ms, "day": {
        "demand": [total * LOAD_PERCENT[hour % 24] // 120 for hour in range(hours)],
        "prices": [LOAD_PERCENT[hour % 24] // 3 + rng.randint(5, 15) for hour in range(hours)],
        "tank": {"capacity": 2 * total, "level": total // 7},
        "chillers": chillers,
    }}


def make_awkward_call(seed, deadline_ms):
    """Any day within the limits, leaning toward small tanks, long runs and prices below 0."""
    rng = random.Random(seed)
    hours = rng.choice([48, 24, rng.randint(1, 48)])
    largest = rng.choice([1_000_000, 9973, 17])
    longest_run = rng.choice([48, hours, 12, 4])
    chillers = []
    for index in range(rng.choice([32, rng.randint(1, 32), rng.randint(0, 8)])):
        capacity = rng.randint(1, largest)
        chillers.append({
            "name": f"{rng.randrange(100)} \"\u0645\u0628\u0631\u062f\"\n{index}",
            "capacity": capacity,
            "min_output": rng.choice([capacity, 1, rng.randint(1, capacity)]),
            "wh_per_unit": rng.randint(1, 10_000),
            "min_run_hours": rng.randint(1, longest_run),
            "down_hours": rng.choices(range(hours), k=rng.choice([0, 0, 1, 3])),
        })
    total = sum(chiller["capacity"] for chiller in chillers)
    tank = rng.choice([0, 1, rng.randint(0, largest), rng.randint(0, 3 * total), 100_000_000])
    peak = rng.choice([largest, total // 2, total, 3 * total])
    dearest = rng.choice([100_000, 50, 1])
    cheapest = rng.choice([-100_000, -dearest, 0])
    return {"id": f"awkward {seed}", "deadline_ms": deadline_ms, "day": {
        "demand": [rng.randint(0, peak) if rng.randrange(5) else 0 for _ in range(hours)],
        "prices": [rng.randint(cheapest, dearest) for _ in range(hours)],
        "tank": {"capacity": tank, "level": rng.choice([0, tank, rng.randint(0, tank)])},
        "chillers": chillers,
    }}


def make_breakdown_call(seed):
    """Some hours in which several chillers are down at once, with runs too long to fit in between."""
    rng = random.Random(seed)
    hours, count = rng.randint(5, 9), rng.randint(8, 14)
    broken, down = rng.randint(2, count // 2 + 1), rng.randrange(1, hours - 1)
    chillers = []
    for index in range(count):
        capacity = rng.choice([10, 10, rng.randint(5, 15)])
        chillers.append({"name": f"C{index}", "capacity": capacity,
                         "min_output": rng.choice([2, 2, rng.randint(1, capacity)]),
                         "wh_per_unit": 580 + 10 * index, "min_run_hours": rng.randint(3, hours - 1),
                         "down_hours": [down, down + 1] if index < broken else []})
    peak = 10 * (count - broken) + rng.randint(-15, 10)
    call = {"id": f"breakdown {seed}", "deadline_ms": 600_000, "day": {
        "demand": [rng.randint(peak * rng.choice([1, 3, 3]) // 4, peak) for _ in range(hours)],
        "prices": [rng.choice([23, 32, 45]) for _ in range(hours)],
        "tank": {"capacity": rng.choice([0, 0, rng.randint(1, 20)]), "level": 0},
        "chillers": chillers,
    }}
    return make_ongoing(call) if seed % 3 == 0 else call


def make_ongoing(call):
    """Gives the call a reserve, running chillers and perhaps an open end. It may have no plan."""
    rng, day = random.Random(call["id"]), call["day"]
    day["open_end"] = rng.choice([False, True])
    day["tank"]["reserve"] = rng.randint(0, day["tank"]["capacity"])
    for chiller in day["chillers"]:
        chiller["running_hours"] = rng.choice([0, 0, rng.randint(1, chiller["min_run_hours"]), 100_000])
    return call
