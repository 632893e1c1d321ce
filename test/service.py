"""What the scripts share for starting the built program and calling it."""

import http.client
import json
import os
import subprocess
import threading
import time
from concurrent.futures import ThreadPoolExecutor

ADMIN = "the-administrators-token"
local = threading.local()


def call(method, path, body=None, token=ADMIN, expect=(200, 201, 204)):
    if not hasattr(local, "connection"):
        local.connection = http.client.HTTPConnection("127.0.0.1", int(os.environ["PORT"]))
    headers = {"authorization": f"Bearer {token}", "content-type": "application/json"}
    local.connection.request(method, path, body and json.dumps(body).encode(), headers)
    reply = local.connection.getresponse()
    text = reply.read()
    assert reply.status in expect, (method, path, reply.status, text)
    return json.loads(text) if text else None


def timed(what, *args, **options):
    began = time.monotonic()
    reply = call(*args, **options)
    took = time.monotonic() - began
    print(f"{what}: {took * 1000:.0f} ms")
    assert took < 3, what
    return reply


def together(step, items, at_once=16):
    with ThreadPoolExecutor(at_once) as pool:
        return list(pool.map(step, items))


def start_server():
    env = dict(os.environ, ADMIN_TOKEN=ADMIN, DATA="data")
    server = subprocess.Popen([os.environ["PROGRAM"]], env=env, stderr=open("server.log", "a"))
    for _ in range(300):
        vars(local).clear()
        try:
            call("GET", "/radios")
            return server
        except OSError:
            time.sleep(0.1)
    server.kill()
    raise SystemExit("the server didn't start")


def plan(route):
    return {"route": route, "bytes": 1000, "slow_below_kbps": 1000}


def attempt_path(work):
    return f"/tests/{work['test']}/attempts/{work['attempt']}"


def enter_route(route):
    """Enters radios in a line, on a channel of their own, and returns their tokens."""
    tokens = {name: call("POST", "/radios", {"name": name})["token"] for name in route}
    call("POST", "/channels", {"name": route[0]})
    for link in zip(route, route[1:]):
        call("PUT", "/links/%s/%s" % link, {"channel": route[0], "daily_allowance_bytes": 10**12})
    return tokens
