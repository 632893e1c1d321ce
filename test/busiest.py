#!/usr/bin/env python3
"""Tests every link of a full map, and checks that the radios' polls are still answered."""

from service import call, plan, start_server, together

# The radios stand along a valley, each linked to the next. The last two are far from the rest.
radios = [f"radio-{n:04}" for n in range(1000)]
valley, far = radios[:-2], radios[-2:]
links = list(zip(valley, valley[1:]))
tokens = {}


def add_radio(name):
    tokens[name] = call("POST", "/radios", {"name": name})["token"]


def set_link(ends, channel, allowance):
    settings = {"channel": str(channel), "daily_allowance_bytes": allowance}
    call("PUT", f"/links/{ends[0]}/{ends[1]}", settings)


def poll(radio):
    return call("POST", "/work", token=tokens[radio])


def fill_queue():
    together(add_radio, radios)
    together(lambda n: call("POST", "/channels", {"name": str(n)}), range(12))
    together(lambda n: set_link(links[n], n % 12, 10**12), range(len(links)))
    together(lambda link: call("POST", "/tests", plan(link)), links * 10)


def fill_earshot():
    heard = [(a, b) for n, a in enumerate(valley) for b in valley[n + 2 : n + 51]]
    together(lambda two: call("PUT", "/earshot/%s/%s" % two), heard)


server = start_server()
try:
    fill_queue()
    fill_earshot()
    for _ in range(3):
        assert any(together(poll, valley, at_once=500))
finally:
    server.kill()
    server.wait()
