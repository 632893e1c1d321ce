#!/usr/bin/env python3
"""Fills the built program's memory with tests, and checks that a prune makes room again."""

from service import call, enter_route, plan, running_server, together

route = [f"{n:040}" for n in range(32)]


def add_until_full():
    canceled = 0
    while test := call("POST", "/tests", plan(route), expect=[201, 507]).get("id"):
        if "error" in call("POST", f"/tests/{test}/cancel", expect=[200, 507]):
            break
        canceled += 1
    return canceled


with running_server(STET_MEMORY="96M"):
    enter_route(route, channel=0)
    canceled = sum(together(lambda _: add_until_full(), range(16)))
    canceled += add_until_full()  # Those callers' requests took some memory too.
    assert canceled > 10_000
    assert call("POST", "/tests/prune", {"before": "9999-01-01T00:00:00Z"}) == {"removed": canceled}
    call("POST", "/tests", plan(route))
