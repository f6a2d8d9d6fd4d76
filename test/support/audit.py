"""Checks what a client receives. It's written from the rules, and shares no code with the server."""


def first_overflow(day):
    """The first hour in which the owed hours alone would overflow the tank, or None."""
    level, owing = day["tank"]["level"], [c for c in day["chillers"] if c.get("running_hours")]
    for hour, demand in enumerate(day["demand"]):
        owing = [c for c in owing
                 if c["running_hours"] + hour < c["min_run_hours"] and hour not in c["down_hours"]]
        level = max(level + sum(chiller["min_output"] for chiller in owing) - demand, 0)
        if level > day["tank"]["capacity"]:
            return hour
    return None


def audit_plan(day, plan):
    level = day["tank"]["level"]
    assert len(plan["hours"]) == len(day["demand"])
    for hour, demand, price in zip(plan["hours"], day["demand"], day["prices"]):
        level += hour["tank_change"]
        assert 0 <= level == hour["tank_level"] <= day["tank"]["capacity"]
        assert sum(hour["outputs"]) == hour["produced"] == hour["served"] + hour["tank_change"]
        assert 0 <= hour["served"] <= demand == hour["served"] + hour["shortfall"]
        assert hour["shortfall"] == 0 or level == 0
        assert hour["shortfall"] == 0 or all(output in (0, chiller["capacity"])
                                             for output, chiller in zip(hour["outputs"], day["chillers"]))
        assert hour["cost"] == sum(price * output * chiller["wh_per_unit"]
                                   for output, chiller in zip(hour["outputs"], day["chillers"]))
    assert plan["reserve_missing"] == max(day["tank"].get("reserve", 0) - level, 0)
    for total in ("cost", "shortfall"):
        assert plan[total] == sum(hour[total] for hour in plan["hours"])
    audit_runs(day, plan["hours"], plan["running_hours"])


def audit_runs(day, hours, running_hours):
    """Checks that each chiller can follow these hours, and that they leave it with those running hours."""
    assert len(running_hours) == len(day["chillers"])
    for index, chiller in enumerate(day["chillers"]):
        outputs = [hour["outputs"][index] for hour in hours]
        assert is_allowed(day, chiller, outputs)
        assert running_hours[index] == running_hours_after(day, chiller, outputs)


def running_hours_after(day, chiller, outputs):
    """The running hours that these outputs leave the chiller with, or None if it can't make them."""
    down_hours, length = chiller.get("down_hours", []), chiller.get("running_hours", 0)
    for hour, output in enumerate(outputs):
        if output:
            if not chiller["min_output"] <= output <= chiller["capacity"] or hour in down_hours:
                return None
        elif 0 < length < chiller["min_run_hours"]:
            began_before_the_day = length > hour
            if not (began_before_the_day and hour in down_hours):
                return None
        length = length + 1 if output else 0
    if 0 < length < chiller["min_run_hours"] and not (length > len(outputs) or day.get("open_end")):
        return None
    return min(length, 100_000)


def is_allowed(day, chiller, outputs):
    """Whether the chiller can make these outputs, one for each hour of the day."""
    return running_hours_after(day, chiller, outputs) is not None


def score(totals):
    return totals["shortfall"], totals["reserve_missing"], totals["cost"]


def is_worth_sending(call, plan, last_sent):
    return (score(plan)[:2] < score(last_sent)[:2]
            or last_sent["cost"] - plan["cost"] >= call.get("min_saving", 0))


def audit_answer(call, messages):
    """Checks all of a call's messages, and returns its plans and the reason that it ended."""
    *offers, done = messages
    assert all(message["id"] == call["id"] for message in messages)
    names = [chiller["name"] for chiller in call["day"]["chillers"]]
    assert all(offer["type"] == "plan" and offer["chillers"] == names for offer in offers)
    plans = [offer["plan"] for offer in offers]
    for plan in plans:
        audit_plan(call["day"], plan)
    for earlier, later in zip(plans, plans[1:]):
        assert score(later) < score(earlier) and is_worth_sending(call, later, earlier)
    assert score(plans[-1]) == score(done)
    steps = [offer["tank_step"] for offer in offers[1:]]
    assert steps == sorted(steps, reverse=True)
    return plans, done["reason"]
