#!/usr/bin/env python3
"""Lets the built server search breakdown days to their end, which the unoptimized tests have no time
for. PROGRAM is the server, and PORT is a free port."""
from run import Exchange, example, running_server


def summer_breakdown(count, min_run_hours, broken, tank=0, start=0, end=24):
    """Those hours of the summer day, with the most efficient chillers down at 14:00 and 15:00."""
    day = example("summer.json")["day"]
    return {"id": "breakdown", "deadline_ms": 600_000, "day": {
        "demand": day["demand"][start:end],
        "prices": day["prices"][start:end],
        "tank": {"capacity": tank, "level": 0},
        "chillers": [{"name": f"C{index}", "capacity": 1000, "min_output": 200,
                      "wh_per_unit": 580 + 10 * index, "min_run_hours": min_run_hours,
                      "down_hours": [14 - start, 15 - start] if index < broken else []}
                     for index in range(count)],
    }}


def working_chillers_cover_a_breakdown():
    eleven = summer_breakdown(11, min_run_hours=12, broken=4)
    for call in (eleven,
                 {**eleven, "min_saving": 10**12},
                 summer_breakdown(11, min_run_hours=12, broken=4, tank=2000),
                 summer_breakdown(13, min_run_hours=4, broken=6, start=8, end=17)):
        plans, _ = Exchange(call).finish().audit()
        assert plans[-1]["shortfall"] == 0, plans[-1]["shortfall"]


def main():
    with running_server():
        working_chillers_cover_a_breakdown()


if __name__ == "__main__":
    main()
