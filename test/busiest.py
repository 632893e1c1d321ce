#!/usr/bin/env python3
"""Tests every link of a full map, and checks that the radios' polls are still answered."""

import timeit

from service import (
    add_channel, add_earshot, add_radio, call, plan, poll, running_server, set_link, together,
)

# The radios stand along a valley, each linked to the next. The last two are far from the rest.
radios = [f"radio-{n:04}" for n in range(1000)]
valley, far = radios[:-2], radios[-2:]
links = list(zip(valley, valley[1:]))


def fill_queue():
    together(add_radio, radios)
    together(add_channel, range(12))
    together(lambda n: set_link(links[n], n % 12), range(len(links)))
    together(lambda link: call("POST", "/tests", plan(link)), links * 10)


def fill_earshot():
    heard = [(a, b) for n, a in enumerate(valley) for b in valley[n + 2 : n + 51]]
    together(add_earshot, heard)


def keep_far_test_waiting():
    set_link(far, 0, 1000)
    call("POST", "/tests", plan(far))
    set_link(far, 0, 0)


# Times it while the valley's air is full, by the best of many tries, as the machine may be busy.
def time_far_poll():
    offered = {work["test"] for work in together(poll, valley) if work}
    best = min(timeit.repeat(lambda: poll(far[0]), number=1, repeat=300))
    together(lambda test: call("POST", f"/tests/{test}/cancel"), offered)
    return best


with running_server():
    fill_queue()
    keep_far_test_waiting()
    before = time_far_poll()
    fill_earshot()
    after = time_far_poll()
    print(f"a far radio's poll: {before * 1000:.1f} ms, and then {after * 1000:.1f} ms")
    assert after < 3 * before, "a poll pays for earshot that has nothing to do with its tests"

    for _ in range(3):
        assert any(together(poll, valley, at_once=500))
