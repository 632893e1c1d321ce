# Mesh Link Test Pairing

An HTTP service that pairs rooftop radios for speed tests. It keeps interfering tests apart, holds each link to a daily allowance, and traces a slow route to the links that could explain it. The radios do the sending and timing themselves.

## Running it

    stet build
    export ADMIN_TOKEN=$(python3 -c 'import secrets; print(secrets.token_hex(16))')
    tmp/main &

It listens on `HOST:PORT` (127.0.0.1:8080), and keeps its data in the folder `DATA` (./data). Tokens are sent as bearer tokens, so put it behind TLS before radios call it over the air.

This enters three radios in a line, and runs one test across them:

    call() { curl -s -H "authorization: Bearer $1" -X "$2" "127.0.0.1:8080$3" ${4:+--json "$4"}; echo; }
    field() { python3 -c "import json, sys; print(json.load(sys.stdin)['$1'])"; }

    BARN=$(call $ADMIN_TOKEN POST /radios '{"name": "barn"}' | field token)
    SILO=$(call $ADMIN_TOKEN POST /radios '{"name": "silo"}' | field token)
    MILL=$(call $ADMIN_TOKEN POST /radios '{"name": "mill"}' | field token)
    call $ADMIN_TOKEN POST /channels '{"name": "36"}'
    call $ADMIN_TOKEN PUT /links/barn/silo '{"channel": "36", "daily_allowance_bytes": 50000000}'
    call $ADMIN_TOKEN PUT /links/silo/mill '{"channel": "36", "daily_allowance_bytes": 50000000}'
    call $ADMIN_TOKEN POST /tests '{"route": ["barn", "silo", "mill"], "bytes": 5000000, "slow_below_kbps": 2000}'

    TEST=$(call $BARN POST /work | field test)
    call $BARN POST /tests/$TEST/attempts/1/accept
    call $MILL POST /tests/$TEST/attempts/1/accept
    call $BARN POST /tests/$TEST/attempts/1/report '{"bytes": 5000000, "ms": 40000}'
    call $MILL POST /tests/$TEST/attempts/1/report '{"bytes": 5000000, "ms": 40000}'
    call $ADMIN_TOKEN GET /traces

That was 1,000 kbit/s, so both links are now suspects, and a test of each is waiting for its radios to poll.

## For the administrator

| Route | Body | What it does |
|-|-|-|
| `POST /radios` | `name` | Adds a radio, and shows its `token` once |
| `POST /radios/:name/token` | | Replaces its token |
| `POST /channels` | `name` | Adds a channel |
| `PUT /links/:a/:b` | `channel`, `daily_allowance_bytes` | Adds or changes the link between two radios |
| `PUT /earshot/:a/:b` | | Says that two radios can hear each other |
| `DELETE /radios/:name`, `/channels/:name`, `/links/:a/:b`, `/earshot/:a/:b` | | Removes one, unless a link or an unfinished test needs it |
| `POST /tests` | `route`, `bytes`, `slow_below_kbps` | Queues a test from the route's first radio to its last |
| `POST /tests/:id/cancel` | | Cancels a test that's waiting or offered |
| `GET /tests/:id` | | Shows its `status`, `measurement`, `missed_attempts` and, if it was slow, its `trace` |
| `GET /radios`, `/channels`, `/links`, `/earshot`, `/tests`, `/traces` | | Lists `items` in pages. Pass `limit`, and the last page's `next` as `from` |

A test is `waiting`, `offered` or `running`, and ends as `measured`, `failed`, `expired` or `canceled`. A refusal looks like `{"error": "in_use", "message": "…"}`.

A trace has the route's `cleared` links and its `suspects`, each with its own test and measurement. A suspect's `verdict` is `slow`, `pending` or `unmeasured`. The trace's `conclusion` is one of:
- `tracing`: some links' tests haven't ended.
- `slow_links_found`: at least one link is slow by itself.
- `inconclusive`: none was slow, but some couldn't be measured.
- `no_single_link`: every link is fast by itself, so look at the relays, or at hops that share a channel.

## For a radio

Call `POST /work` every few seconds. 204 means that there's nothing to do. Otherwise the reply has the `test`, the `attempt`, this radio's `role` (`sender` or `receiver`), its `peer`, the `route`, the `bytes` to send, a `step`, and the `ms_left` for that step.

| Step | What to do |
|-|-|
| `accept` | `POST /tests/:test/attempts/:attempt/accept`, which replies as a poll does. A receiver should start listening first. To decline, do nothing |
| `wait` | Keep polling, and send nothing |
| `run` | Send or receive at most `bytes`, stop within `ms_left`, and then report |
| `report` | Stop, and `POST /tests/:test/attempts/:attempt/report` with the `bytes` that were sent or received, even if that's 0, and the `ms` that it took |

All three calls are safe to repeat. After a 409, go back to polling.

## What's proved, and what isn't

These are proved for every route and job that changes the data. They're stated in src/invariants.stet.
- **No overlap.** A test never starts while a running one shares a radio with it, or uses the same channel within earshot. If the map only later shows that two running tests interfere, neither attempt counts. A test stops running only when both ends have reported, or its time to send is over.
- **Both ends accept.** A test starts only when each end has itself accepted the same offer.
- **Both ends report.** A measurement is made of each end's own report on one run, and never changes afterward.
- **Allowances hold.** A start adds the test's bytes to that day's usage on every link that it crosses. Usage never goes down, or over the link's allowance.
- **Slow routes are traced.** A slow result across several links is saved along with a new test of each link.

Two more are proved of the functions that decide them, and the routes around those are only tested:
- An acceptance or a report that names any attempt but the current one changes nothing.
- A link is called `clear` or `slow` only by its own test's measurement, and is a suspect unless it's `clear`.

That linked radios count as within earshot is checked on every change.

The rest is only tested: that a test which can run is offered (against a plain model), retries and timeouts, what a radio is told to do, who may call each route, recovery from crashes and disk faults, and speed with every quota full.

The service can't check that the map is true, that radios stop when they're told and report honestly, or that its own clock doesn't jump ahead during a test.
