"""What the scripts share for starting the built program and calling it."""

import contextlib
import http.client
import json
import os
import subprocess
import threading
import time
from concurrent.futures import ThreadPoolExecutor

ADMIN = "the-administrators-token"
local = threading.local()
tokens = {}  # of each radio that add_radio has entered

# Calls


def call(method, path, body=None, token=ADMIN, expect=(200, 201, 204)):
    if not hasattr(local, "connection"):
        local.connection = http.client.HTTPConnection("127.0.0.1", int(os.environ["PORT"]))
    headers = {"authorization": f"Bearer {token}", "content-type": "application/json"}
    local.connection.request(method, path, body and json.dumps(body).encode(), headers)
    reply = local.connection.getresponse()
    text = reply.read()
    assert reply.status in expect, (method, path, reply.status, text)
    return json.loads(text) if text else None


def timed(what, *args, **options):
    began = time.monotonic()
    reply = call(*args, **options)
    took = time.monotonic() - began
    print(f"{what}: {took * 1000:.0f} ms")
    assert took < 3, what
    return reply


def together(step, items, at_once=16):
    with ThreadPoolExecutor(at_once) as pool:
        return list(pool.map(step, items))


def read_all(path):
    """Returns the items from every page of a list."""
    items, page = [], {"next": ""}
    while "next" in page:
        page = timed(f"a page of {path}", "GET", f"{path}?limit=1000&from={page['next']}")
        items += page["items"]
    return items


# The server


@contextlib.contextmanager
def running_server(**settings):
    """Runs the program until the block ends, and then kills it. The next one opens its data."""
    env = dict(os.environ, ADMIN_TOKEN=ADMIN, DATA="data", **settings)
    with open("server.log", "a") as log:
        server = subprocess.Popen([os.environ["PROGRAM"]], env=env, stderr=log)
    try:
        wait_for_server()
        yield
    finally:
        server.kill()
        server.wait()


def wait_for_server():
    for _ in range(300):
        vars(local).clear()
        try:
            call("GET", "/radios")
            return
        except OSError:
            time.sleep(0.1)
    raise SystemExit("the server didn't start")


# The map


def add_radio(name):
    tokens[name] = call("POST", "/radios", {"name": name})["token"]


def add_channel(name):
    call("POST", "/channels", {"name": str(name)})


def set_link(ends, channel, allowance=10**12):
    settings = {"channel": str(channel), "daily_allowance_bytes": allowance}
    return call("PUT", f"/links/{ends[0]}/{ends[1]}", settings)


def add_earshot(ends, **options):
    call("PUT", f"/earshot/{ends[0]}/{ends[1]}", **options)


def enter_route(route, channel):
    """Enters radios in a line, on a new channel."""
    for name in route:
        add_radio(name)
    add_channel(channel)
    for link in zip(route, route[1:]):
        set_link(link, channel)


# Tests


def plan(route):
    return {"route": route, "bytes": 1000, "slow_below_kbps": 1000}


FAST_MS, SLOW_MS = 1, 1000  # for the bytes of that plan


def poll(radio):
    return call("POST", "/work", token=tokens[radio])


def attempt_path(work):
    return f"/tests/{work['test']}/attempts/{work['attempt']}"


def start_test(ends):
    """Has both ends accept the first one's next test, and returns its work."""
    work = poll(ends[0])
    for end in ends:
        last = call("POST", attempt_path(work) + "/accept", token=tokens[end])
    assert last["step"] == "run"
    return work


def report(ends, work, ms):
    for end in ends:
        call("POST", attempt_path(work) + "/report", {"bytes": work["bytes"], "ms": ms}, tokens[end])


def run_test(ends, ms):
    report(ends, start_test(ends), ms)
