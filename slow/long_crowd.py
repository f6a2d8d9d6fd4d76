#!/usr/bin/env python3
"""Many of the largest calls search for two minutes, and then all reach their deadlines together.
Run it after `stet build`, on an idle machine with 2 GB free:

    PROGRAM=tmp/main PORT=7000 slow/long_crowd.py
"""
import os
import selectors
import sys
import time

sys.path.insert(0, os.path.join(os.path.dirname(__file__), "..", "test"))
from support.calls import make_hard_call
from support.client import Exchange, running_server

CALLS = 140
DEADLINE_SECONDS = 120


def seconds_from_first_plan_to_done(calls):
    """A deadline counts from when the server reads the call, which is just before its first plan.
    So each call is sent once the one before has had that plan."""
    selector = selectors.DefaultSelector()
    for call in calls:
        connection = Exchange(call).socket
        assert connection.recv(1)
        selector.register(connection, selectors.EVENT_READ, {"began": time.monotonic(), "tail": b""})
    while selector.get_map():
        for key, _ in selector.select():
            stream, received = key.data, key.fileobj.recv(1 << 16)
            assert received, "the server closed a connection"
            stream["tail"] = (stream["tail"] + received)[-200:]
            if b'"type":"done"' in stream["tail"]:
                selector.unregister(key.fileobj)
                yield time.monotonic() - stream["began"]


def main():
    calls = [make_hard_call(seed, DEADLINE_SECONDS * 1000) for seed in range(CALLS)]
    with running_server(STET_MEMORY="24G"):
        took = sorted(seconds_from_first_plan_to_done(calls))
    late_ms = [round((seconds - DEADLINE_SECONDS) * 1000, 1) for seconds in took]
    print(f"The calls ended {late_ms[0]:+} to {late_ms[-1]:+} ms from their deadlines.")

    # Searches keep every core busy, so the system may hold up the server or this script briefly.
    assert late_ms[CALLS * 9 // 10] < 0 and late_ms[-1] < 25, late_ms


if __name__ == "__main__":
    main()
