#!/usr/bin/env python3
"""Fills the built program to every quota, and checks that it still answers each route quickly."""

import itertools

from service import (
    SLOW_MS, add_channel, add_earshot, add_radio, attempt_path, call, plan, report, running_server,
    set_link, start_test, timed, together, tokens,
)

# There's one route of the greatest length, some spare radios, and the rest in linked pairs. Every
# link is on one channel, which is the costliest to check.
radios = [f"{n:040}" for n in range(1000)]
route, spares = radios[:32], radios[32:92]
pairs = list(zip(radios[92::2], radios[93::2]))


def fill_map():
    together(add_radio, radios)
    together(add_channel, range(1000))
    links = list(zip(route, route[1:])) + pairs
    together(lambda link: set_link(link, 0), links)

    # The route hears only the last pair, so a search has to go to the end to find that out.
    heard = [(route[-1], pairs[-1][0])] + list(itertools.product(spares, radios[92:]))
    together(add_earshot, heard[: 50_000 - len(links)])
    call("POST", "/radios", {"name": "extra"}, expect=[409])
    call("POST", "/channels", {"name": "extra"}, expect=[409])
    add_earshot(heard[-1], expect=[409])


def fill_queue():
    for two in pairs:
        call("POST", "/tests", plan(two))
    together(lambda _: call("POST", "/tests", plan(route)), range(10_000 - len(pairs)))
    call("POST", "/tests", plan(route), expect=[409])


def check_when_full():
    runs = together(start_test, pairs)
    assert timed("a poll that every test is blocked for", "POST", "/work", token=tokens[route[0]]) is None
    report(pairs[-1], runs[-1], SLOW_MS)

    work = timed("a poll that's offered the route", "POST", "/work", token=tokens[route[0]])
    for end in route[0], route[-1]:
        timed("an acceptance", "POST", attempt_path(work) + "/accept", token=tokens[end])
    timed("earshot under a running test", "PUT", f"/earshot/{route[0]}/{route[1]}")
    report([route[0], route[-1]], work, SLOW_MS)
    assert len(call("GET", f"/tests/{work['test']}")["trace"]["suspects"]) == 31

    for name in "radios", "channels", "links", "earshot", "tests", "traces":
        timed(f"a page of {name}", "GET", f"/{name}?limit=1000")
    timed("removing a link", "DELETE", "/links/%s/%s" % pairs[-1])
    timed("removing a radio", "DELETE", f"/radios/{spares[0]}")
    return work["test"]


with running_server():
    fill_map()
    fill_queue()
    traced = check_when_full()

with running_server():
    assert call("GET", "/traces")["items"][0]["id"] == traced
