#!/usr/bin/env python3
"""Lets the built server search breakdown days to their end, which the unoptimized tests have no time
for."""
from support.audit import first_overflow, is_allowed
from support.calls import example, make_breakdown_call
from support.client import Exchange, exchange_all, running_server


def summer_breakdown(count, min_run_hours, broken, tank=0, start=0, end=24):
    """Those hours of the summer day, with the most efficient chillers down at 14:00 and 15:00."""
    day = example("summer.json")["day"]
    return {"id": "breakdown", "deadline_ms": 600_000, "day": {
        "demand": day["demand"][start:end],
        "prices": day["prices"][start:end],
        "tank": {"capacity": tank, "level": 0},
        "chillers": [{"name": f"C{index}", "capacity": 1000, "min_output": 200,
                      "wh_per_unit": 580 + 10 * index, "min_run_hours": min_run_hours,
                      "down_hours": [14 - start, 15 - start] if index < broken else []}
                     for index in range(count)],
    }}


def working_chillers_cover_a_breakdown():
    eleven = summer_breakdown(11, min_run_hours=12, broken=4)
    for call in (eleven,
                 {**eleven, "min_saving": 10**12},
                 summer_breakdown(11, min_run_hours=12, broken=4, tank=2000),
                 summer_breakdown(13, min_run_hours=4, broken=6, start=8, end=17)):
        plans, _ = Exchange(call).finish().audit()
        assert plans[-1]["shortfall"] == 0, plans[-1]["shortfall"]


def shortfall_with(day, least, most):
    """The least shortfall if each hour's production is within these bounds, or None if the tank must
    overflow. Each hour makes all that it can, while leaving room for what later hours have to."""
    capacity, level, shortfall = day["tank"]["capacity"], day["tank"]["level"], 0
    ceilings = [capacity]
    for demand, forced in zip(day["demand"][::-1], least[::-1]):
        ceilings.insert(0, min(ceilings[0] + demand - forced, capacity))
    if min(ceilings) < 0 or level > ceilings[0]:
        return None
    for demand, made, ceiling in zip(day["demand"], most, ceilings[1:]):
        stock = min(level + made - demand, ceiling)
        level, shortfall = max(stock, 0), shortfall + max(-stock, 0)
    return shortfall


def shortfalls_with_one_more_stretch(day, plan):
    """Switches each chiller on through each stretch of hours, even an empty one."""
    hours = range(len(day["demand"]))
    runs = [[output > 0 for output in hour["outputs"]] for hour in plan["hours"]]
    stretches = [range(start, end) for start in hours for end in range(start, len(hours) + 1)]
    for index, chiller in enumerate(day["chillers"]):
        for stretch in stretches:
            changed = [row[:index] + [row[index] or hour in stretch] + row[index + 1:]
                       for hour, row in enumerate(runs)]
            if not is_allowed(day, chiller, [row[index] * chiller["min_output"] for row in changed]):
                continue
            least, most = ([sum(each[bound] for each, is_on in zip(day["chillers"], row) if is_on)
                            for row in changed] for bound in ("min_output", "capacity"))
            if (shortfall := shortfall_with(day, least, most)) is not None:
                yield shortfall


def one_more_run_would_serve_no_more():
    """A large min_saving leaves the client with an earlier plan, whose runs may be different."""
    calls = [{**call, "min_saving": min_saving}
             for call in map(make_breakdown_call, range(120)) if first_overflow(call["day"]) is None
             for min_saving in (0, 10**12)]
    beaten, short_at_limit = [], 0
    for exchange in exchange_all(calls, at_once=2):
        plans, reason = exchange.audit()
        assert reason in ("optimal", "search_limit")
        shortfall = plans[-1]["shortfall"]
        if min(shortfalls_with_one_more_stretch(exchange.call["day"], plans[-1])) != shortfall:
            beaten.append((exchange.call["id"], exchange.call["min_saving"]))
        short_at_limit += reason == "search_limit" and shortfall > 0
    assert not beaten, f"{len(beaten)} of {len(calls)} last plans can be beaten: {beaten}"
    assert short_at_limit >= 20, short_at_limit


def main():
    with running_server():
        one_more_run_would_serve_no_more()
        working_chillers_cover_a_breakdown()


if __name__ == "__main__":
    main()
