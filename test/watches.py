#!/usr/bin/env python3
"""Makes the most watches that are allowed, on the longest route, and has every one found slow."""

from service import (
    SLOW_MS, call, enter_route, plan, poll, read_all, run_test, running_server, set_link, timed,
    together, tokens,
)

route = [f"{n:040}" for n in range(32)]
spare = "spare"
names = [f"{n:040}" for n in range(1000)]


def watch(name):
    return {"name": name, "every_hours": 1, **plan(route)}


def make_watches():
    together(lambda name: call("POST", "/watches", watch(name)), names)
    assert call("POST", "/watches", watch("extra"), expect=[409])["error"] == "over_quota"
    assert call("POST", "/watches", watch(names[0]), expect=[409])["error"] == "name_taken"
    assert len(read_all("/tests")) == 1000


def check_shared_traces():
    for _ in names:
        run_test([route[-1], route[0]], SLOW_MS)
    assert len(read_all("/tests")) == 1000 + 31

    for link in zip(route, route[1:]):
        run_test(link, SLOW_MS)
    watches = read_all("/watches")
    assert [shown["name"] for shown in watches] == names
    trace = watches[0]["latest"]["trace"]
    assert trace["conclusion"] == "slow_links_found" and len(trace["suspects"]) == 31
    assert all(shown["latest"]["trace"] == trace for shown in watches)


def check_room_is_left():
    together(lambda name: call("DELETE", f"/watches/{name}"), names)
    together(lambda name: call("POST", "/watches", watch(name)), names)
    waiting = call("POST", "/tests", plan(route[-2:]))["id"]
    used = set_link(route[-2:], 0)["used_today_bytes"]
    set_link(route[-2:], 0, allowance=used + 1999)
    assert timed("a poll that every watch gives way in", "POST", "/work", token=tokens[route[0]]) is None
    call("POST", f"/tests/{waiting}/cancel")
    assert poll(route[0])["route"] == route


def check_when_queue_is_full():
    timed("removing a link that no watch crosses", "DELETE", f"/links/{route[-1]}/{spare}")
    timed("deleting a watch", "DELETE", f"/watches/{names[0]}")
    together(lambda _: call("POST", "/tests", plan(route)), range(10_000 - len(names)))
    assert call("POST", "/watches", watch(names[0]), expect=[409])["error"] == "over_quota"
    assert len(read_all(f"/watches/{names[1]}/tests")) == 1


with running_server():
    enter_route(route + [spare], channel=0)
    make_watches()
    check_shared_traces()
    check_room_is_left()
    check_when_queue_is_full()
