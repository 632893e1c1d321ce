#!/usr/bin/env python3
"""Prunes 200,000 tests of the longest route, and checks that radios are answered meanwhile.

It takes a few minutes, so the gate doesn't run it. After `stet build`, run it in an empty folder,
with the built program's path in PROGRAM and a free port in PORT.
"""

import pathlib
import sys
import time
from concurrent.futures import ThreadPoolExecutor
from datetime import datetime, timezone

sys.path.append(str(pathlib.Path(__file__).resolve().parent.parent / "test"))
from service import FAST_MS, call, enter_route, plan, read_all, run_test, running_server, together

route = [f"{n:040}" for n in range(32)]
pair = ["barn", "silo"]
count = 200_000


def add_canceled_test(_):
    test = call("POST", "/tests", plan(route))["id"]
    call("POST", f"/tests/{test}/cancel")


# Returns how long the whole test took, which is six changes.
def time_test():
    began = time.monotonic()
    call("POST", "/tests", plan(pair))
    run_test(pair, FAST_MS)
    return time.monotonic() - began


def prune_while_testing():
    time.sleep(0.01)
    before = datetime.now(timezone.utc).isoformat(timespec="milliseconds")
    time.sleep(0.01)
    times = []
    with ThreadPoolExecutor(1) as pool:
        pruning = pool.submit(call, "POST", "/tests/prune", {"before": before})
        while not pruning.done():
            times.append(time_test())
    print(f"the prune: {sum(times):.1f} s; the slowest of {len(times)} tests: {max(times):.3f} s")
    assert pruning.result() == {"removed": count}
    assert len(times) > 10 and max(times) < 1


with running_server():
    enter_route(route, channel=0)
    enter_route(pair, channel=1)
    together(add_canceled_test, range(count))
    prune_while_testing()

with running_server():
    assert all(test["route"] == pair for test in read_all("/tests"))
