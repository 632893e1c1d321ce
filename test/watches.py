#!/usr/bin/env python3
"""Makes the most watches that are allowed, on the longest route, and has every one found slow."""

from service import attempt_path, call, plan, start_server, timed, together

route = [f"{n:040}" for n in range(32)]
spare = "spare"
names = [f"{n:040}" for n in range(1000)]
tokens = {}


def watch(name):
    return {"name": name, "every_hours": 1, **plan(route)}


def fill_map():
    for name in route + [spare]:
        tokens[name] = call("POST", "/radios", {"name": name})["token"]
    call("POST", "/channels", {"name": "0"})
    for link in zip(route, route[1:] + [spare]):
        call("PUT", "/links/%s/%s" % link, {"channel": "0", "daily_allowance_bytes": 10**12})


def make_watches():
    together(lambda name: call("POST", "/watches", watch(name)), names)
    assert call("POST", "/watches", watch("extra"), expect=[409])["error"] == "over_quota"
    assert call("POST", "/watches", watch(names[0]), expect=[409])["error"] == "name_taken"
    assert len(read_all("/tests")) == 1000


def measure_slow(ends):
    work = call("POST", "/work", token=tokens[ends[0]])
    for end in ends:
        call("POST", attempt_path(work) + "/accept", token=tokens[end])
    for end in ends:
        call("POST", attempt_path(work) + "/report", {"bytes": 1000, "ms": 1000}, tokens[end])


def read_all(path):
    items, page = [], {"next": ""}
    while "next" in page:
        page = timed(f"a page of {path}", "GET", f"{path}?limit=1000&from={page['next']}")
        items += page["items"]
    return items


def check_shared_traces():
    for _ in names:
        measure_slow([route[-1], route[0]])
    assert len(read_all("/tests")) == 1000 + 31

    for link in zip(route, route[1:]):
        measure_slow(link)
    watches = read_all("/watches")
    assert [shown["name"] for shown in watches] == names
    trace = watches[0]["latest"]["trace"]
    assert trace["conclusion"] == "slow_links_found" and len(trace["suspects"]) == 31
    assert all(shown["latest"]["trace"] == trace for shown in watches)


def check_room_is_left():
    together(lambda name: call("DELETE", f"/watches/{name}"), names)
    together(lambda name: call("POST", "/watches", watch(name)), names)
    waiting = call("POST", "/tests", plan(route[-2:]))["id"]
    last_link = "/links/%s/%s" % tuple(route[-2:])
    used = call("PUT", last_link, {"channel": "0", "daily_allowance_bytes": 10**12})["used_today_bytes"]
    call("PUT", last_link, {"channel": "0", "daily_allowance_bytes": used + 1999})
    assert timed("a poll that every watch gives way in", "POST", "/work", token=tokens[route[0]]) is None
    call("POST", f"/tests/{waiting}/cancel")
    assert call("POST", "/work", token=tokens[route[0]])["route"] == route


def check_when_queue_is_full():
    timed("removing a link that no watch crosses", "DELETE", f"/links/{route[-1]}/{spare}")
    timed("deleting a watch", "DELETE", f"/watches/{names[0]}")
    together(lambda _: call("POST", "/tests", plan(route)), range(10_000 - len(names)))
    assert call("POST", "/watches", watch(names[0]), expect=[409])["error"] == "over_quota"
    assert len(read_all(f"/watches/{names[1]}/tests")) == 1


server = start_server()
try:
    fill_map()
    make_watches()
    check_shared_traces()
    check_room_is_left()
    check_when_queue_is_full()
finally:
    server.kill()
    server.wait()
