# Mesh Link Test Pairing

This HTTP service helps volunteers measure a rural wireless network without swamping it. An administrator enters the radios and their links, and asks for speed tests. The service pairs the two ends of each test, keeps interfering tests apart, and holds each link to a daily allowance. When a route is slow, it tests each of the route's links to find the one at fault. It can also watch a route round the clock. The radios do the sending and timing themselves.

## Running it

    stet build
    export ADMIN_TOKEN=$(python3 -c 'import secrets; print(secrets.token_hex(16))')
    tmp/main &

It listens on `HOST:PORT` (127.0.0.1:8080), and keeps its data in the folder `DATA` (./data). Tokens are sent as bearer tokens, so put it behind TLS before radios call it over the air.

## Finding a slow link

Run this example in the same shell, with a service that has no data yet. It needs curl and Python. First wait for the service to start, and enter three radios in a line:

    curl -s --retry 10 --retry-connrefused 127.0.0.1:8080/healthz; echo
    call() { curl -s -H "authorization: Bearer $1" -X "$2" "127.0.0.1:8080$3" ${4:+--json} ${4:+"$4"}; echo; }
    pick() { python3 -c "import json, sys; print(json.load(sys.stdin)$1)"; }

    BARN=$(call $ADMIN_TOKEN POST /radios '{"name": "barn"}' | pick "['token']")
    SILO=$(call $ADMIN_TOKEN POST /radios '{"name": "silo"}' | pick "['token']")
    MILL=$(call $ADMIN_TOKEN POST /radios '{"name": "mill"}' | pick "['token']")
    call $ADMIN_TOKEN POST /channels '{"name": "36"}'
    call $ADMIN_TOKEN PUT /links/barn/silo '{"channel": "36", "daily_allowance_bytes": 50000000}'
    call $ADMIN_TOKEN PUT /links/silo/mill '{"channel": "36", "daily_allowance_bytes": 50000000}'

This function plays the two radios at the ends of a test. One polls for work, both accept, and both report that the bytes took so many milliseconds:

    run_test() {
      TEST=$(call $1 POST /work | pick "['test']")
      for END in $1 $2; do call $END POST /tests/$TEST/attempts/1/accept; done
      for END in $1 $2; do call $END POST /tests/$TEST/attempts/1/report "{\"bytes\": 5000000, \"ms\": $3}"; done
    }

Ask for a test of the whole route, which should reach 2,000 kbit/s. It takes 40 s, which is only 1,000 kbit/s:

    ROUTE=$(call $ADMIN_TOKEN POST /tests '{"route": ["barn", "silo", "mill"], "bytes": 5000000, "slow_below_kbps": 2000}' | pick "['id']")
    run_test $BARN $MILL 40000

The service has now queued a test of each link. Run those, and read the route's trace:

    run_test $BARN $SILO 2000
    run_test $SILO $MILL 38000
    call $ADMIN_TOKEN GET /tests/$ROUTE | pick "['trace']['conclusion']"
    call $ADMIN_TOKEN GET /tests/$ROUTE | pick "['trace']['suspects'][0]['link']"

The last two lines name the link from silo to mill as the slow one:

    slow_links_found
    ['silo', 'mill']

## For the administrator

| Route | Body | What it does |
|-|-|-|
| `POST /radios` | `name` | Adds a radio, and shows its `token` once |
| `POST /radios/:name/token` | | Replaces its token |
| `POST /channels` | `name` | Adds a channel |
| `PUT /links/:a/:b` | `channel`, `daily_allowance_bytes` | Adds or changes the link between two radios |
| `PUT /earshot/:a/:b` | | Says that two radios can hear each other |
| `DELETE /radios/:name`, `/channels/:name`, `/links/:a/:b`, `/earshot/:a/:b` | | Removes one, unless a link, a watch or an unfinished test needs it |
| `POST /tests` | `route`, `bytes`, `slow_below_kbps` | Queues a test from the route's first radio to its last. It gets 400 `too_small` if `bytes` × 8 is less than `slow_below_kbps`, since it could never pass |
| `POST /tests/:id/cancel` | | Cancels a test that's waiting or offered |
| `POST /tests/prune` | `before` | Removes finished tests that were queued before that time, and replies with how many it `removed` |
| `GET /tests/:id` | | Shows its `status`, `measurement`, `missed_attempts` and, if it was slow, its `trace` |
| `POST /watches` | `name`, `route`, `bytes`, `slow_below_kbps`, `every_hours` | Queues that test now, and again every 1 to 168 hours. Whatever would refuse the test refuses the watch |
| `GET /watches/:name` | | Shows those fields, its next turn as `next_at`, how many turns were `skipped`, and its `latest` test |
| `GET /watches/:name/tests` | | Lists the tests that it queued in pages, newest first. Each names it as `watch` |
| `DELETE /watches/:name` | | Deletes a watch. Its tests stay until they're pruned, and an unfinished one goes on |
| `GET /radios`, `/silent-radios`, `/channels`, `/links`, `/earshot`, `/tests`, `/traces`, `/watches` | | Lists `items` in pages. Pass `limit`, and the last page's `next` as `from` |

A test is `waiting`, `offered` or `running`, and ends as `measured`, `failed`, `expired` or `canceled`. A refusal looks like `{"error": "in_use", "message": "…"}`.

An attempt *breaks off* if fewer than half of the test's bytes arrive, and neither end's `ms` reaches 30,000. If it's slow, it counts. Otherwise it's missed as `incomplete`, and the test is tried again.

A trace has the route's `cleared` links and its `suspects`, each with the test that it's judged by, and that test's measurement. A suspect's `verdict` is `slow`, `pending` or `unmeasured`. The trace's `conclusion` is one of:
- `tracing`: some links' tests haven't ended.
- `slow_links_found`: at least one link is slow by itself.
- `inconclusive`: none was slow, but some couldn't be measured.
- `no_single_link`: every link is fast by itself, so look at the relays, or at hops that share a channel.

### Watches

A watch's turns fall at whole multiples of `every_hours` after it was made. A turn is skipped if the watch's previous test is unfinished, or `POST /tests` would now refuse the test. An unfinished trace doesn't skip it. After a stop or a jump of the clock, only the last overdue turn is tried, and the others count as skipped.

A watch's trace uses existing tests where it can. A test *matches* a link if it's of that link alone, with the route's direction, `bytes` and `slow_below_kbps`, whoever queued it. As the slow result is saved, each link gets the first of these that applies, for good:
1. Its last matching measurement, if that's *recent*: it started less than 30 minutes ago, and not in the future. These are used only if one of the route's links has a recent measurement that's slow.
2. Its oldest matching test that's waiting, which keeps its place, attempts and expiry.
3. A new narrower test.

A shared test is run and charged once, keeps its `route_test`, and gives every trace the same verdict. A route that's queued by `POST /tests` is always traced afresh, so use that to check a repair.

A watch's test of several links isn't offered if running it would leave one of them too little of today's allowance for a matching test that's waiting. Room for one is enough. That test may be between attempts or have a silent end, but not be a week old. The watch's test keeps its place, attempts and expiry, and no other test is held back.

### Clearing out old tests

Tests are kept in memory until you prune them:

    call $ADMIN_TOKEN POST /tests/prune '{"before": "2027-01-01T00:00:00Z"}'

That removes each finished test whose `queued_at` is earlier, whoever queued it, apart from these, which aren't counted in `removed`:
- A watch's `latest`.
- A slow route whose conclusion is still `tracing`.
- A test that a remaining trace judges a link by, so that the trace keeps its measurements. It can go in the same prune as the last slow route that needs it.
- A link's last matching measurement, for as long as an earlier one that it replaced stays, however old they are. They can go in the same prune.

A removed test is in no list, any call about it gets 404, and later traces don't use it. A narrower test that stays still names it as `route_test`. The map, silences, usage and watches' turns don't change. Removing 200,000 tests takes about 5 s, and radios are answered meanwhile. A call that's cut short may have removed only some, and can be repeated.

## For a radio

Call `POST /work` every few seconds. 204 means that there's nothing to do. Otherwise the reply has the `test`, the `attempt`, this radio's `role` (`sender` or `receiver`), its `peer`, the `route`, the `bytes` to send, a `step`, and the `ms_left` for that step.

| Step | What to do |
|-|-|
| `accept` | `POST /tests/:test/attempts/:attempt/accept`, which replies as a poll does. A receiver should start listening first. To decline, do nothing |
| `wait` | Keep polling, and send nothing |
| `run` | Send or receive at most `bytes` in the whole attempt, stop within `ms_left`, and then report |
| `report` | Stop, and `POST /tests/:test/attempts/:attempt/report` with the `bytes` that were sent or received, even if that's 0, and the `ms` that it took, which is 1 to 90,000. Any other gets 400, and may be reported again. A sender that was never told to `run` shouldn't report, since its 0 bytes would count as slow. The test is then tried again |

When an offer lapses, each end that hadn't accepted it is *silent* until it next polls, even across a restart. No test is offered while one of its ends is silent. It keeps its place and its attempts, and still expires after its week. A silent relay holds nothing up.

All three calls are safe to repeat. After a 409, go back to polling. After a 503 or a 504, try again. An acceptance or a report may also get 507 while memory or the disk is full.

## Limits

**Measurements**
- The service can't check that the map is true, or that radios stop when they're told and report honestly.
- Each end's `ms` should run from its first byte to its last. A receiver that counts its wait for the sender makes a good link look slow.
- A narrower test may run hours after its route, so `no_single_link` can also mean that a link recovered.
- A watch that outruns its allowance tests only in the first hours of each UTC day.

**The server's clock**
- Expiry, allowances and watches' turns go by the clock. So a clock that shows the wrong day gives each link that day's allowance too.
- Setting the clock back repeats no turn. If it has been far ahead, delete each watch and make it again.
- If the clock is set back, offers, runs and the pauses before retries still end in their usual real time, though a restart may begin that count again.
- If it jumps forward, a test that has started keeps the air until both ends have reported, or 90 s have really passed. The jump may cost it that attempt.
- **A restart goes by the clock, so it can give up the air early.** That can happen if the clock jumped forward while a test ran, or on a second restart just after a clock that was behind is put right. To rule it out, leave the service stopped for 90 s.

**Memory and the disk**
- Tests stay in memory until they're pruned, and each day's usage stays for good. Once three quarters of `STET_MEMORY` is used, the store is full, and writes that add data get 507.
- With memory full, an offer or a time-out can wait for a prune. If the service restarts meanwhile, radios aren't told of the attempts that were under way until there's room.
- Pruning a full store needs a `STET_MEMORY` of 64M or more. Under that, the limit may have to be raised first.
- A store from a build without pruning takes up to a quarter more memory in this one, if nearly every test was slow. If it's already full, raise `STET_MEMORY` until you've pruned it.
- A full store may need a smaller `limit` to be listed.
- `GET /healthz` says that the service answers, and not that it can save.

**Sizes**
- There can be 1,000 radios, 1,000 channels, 50,000 pairs within earshot, 1,000 watches and 10,000 unfinished tests.
- A route has at most 32 radios, and an allowance is at most 10^12 bytes.
- A page has 100 items, unless you pass a `limit` of 1 to 1,000.
- A prune is cut short after an hour.

## What's proved, and what's only tested

### Proved of every change to the data
These rules are in src/invariants.stet. They say what can't be saved, and don't promise that any test gets run. Times go by the server's clock, except that a *timer* counts real time.
- **Tests don't overlap.** None starts while a running one shares a radio with it, or uses the same channel within earshot. If the map only later shows that two running tests interfere, neither attempt counts.
- **A run keeps the air** until both ends have reported, or its 90 s timer has run out. One with no timer goes by the clock. No offer's or run's timer is cut short or put off.
- **Both ends take part.** A test starts only when each has accepted the same offer. A measurement is made of each one's own report on one run, and never changes.
- **Tests and times are possible.** A perfect link would pass any test that's asked for. No new report is of over 90 s, and no attempt that breaks off is newly measured as fast.
- **Allowances hold.** A start charges the test's bytes to every link that it crosses. Usage never goes down, or over the allowance that the link has that day.
- **Slow routes are traced.** If one has several links, each gets a new test, though a watch's route may use a matching one that's waiting or recent. It uses earlier measurements only if one of them is slow.
- **Watches keep their turns.** None has two unfinished tests. A turn never drifts, and is never early, repeated or skipped without being counted. A watch's route is offered only if it leaves room for its links' waiting tests.
- **Silent ends wait.** No test is offered while an end is silent. Only a lapsed offer begins a silence, and only the radio's own call or its removal ends one.
- **Needed tests stay.** No unfinished test, watch's `latest`, unfinished trace or evidence of a remaining trace is removed, and no removal lets a replaced measurement count again.
- **Only the administrator** changes the map or a token, makes or deletes a watch, cancels or removes a test, or adds one outside a trace or a watch's turn. Nobody else but its ends can change a test until it's overdue.

### Proved of single functions
- **A radio is told only of its own test,** and nothing once its token is revoked. It's told to `run` only for bytes that were charged, and only if the timer covers its `ms_left` and 30 s more. Two radios are never told at once to run tests that interfere (src/work.stet).
- **A poll accepts nothing,** and ends the radio's silence if it's answered. An acceptance or a report never changes a test that's on another attempt (src/work_api.stet and src/scheduler.stet).
- **Timing an attempt out ends it** if its timer has run out, whatever the date is (src/scheduler.stet).
- **A trace has just its route's links.** Each is `clear` or `slow` only by a measurement of that link alone, and the `conclusion` is as described above (src/tracing.stet and src/test_view.stet).
- **Each batch of a prune** removes only tests that were queued before `before` (src/pruning.stet).
- **Every route needs `ADMIN_TOKEN`,** apart from `GET /healthz` and the radios' three calls, which need a token (src/main.stet and src/access.stet).

### Only tested
- A test that can run is offered, and its acceptances and reports are saved.
- Time-outs, retries and watches' turns come promptly, and a restart sets the timers again. All this keeps radios apart however the clock jumps.
- Every lapse begins a silence, and a radio's other calls don't end one.
- A trace shares what it can, and picks the right test to share.
- A watch is refused, or skips a turn, only as described. Its history is right, and its links can't be removed.
- A prune removes all that it can, counts it, and works when memory is full.
- The routes send what the proved functions return, with the right JSON and lists.
- A token signs in its own radio, and changes nothing once it's replaced. None is saved, logged or shown again, and a relay can't tell that a test is waiting to cross it.
- The data survives crashes and disk faults, and an earlier build's data opens.
- The service stays quick with every quota full, or with 500 radios polling at once.

### Where the proofs stop
They trust Stet's store and HTTP server. They hold for data that began empty and that only this program has changed, and nothing checks a folder that came from elsewhere. The timers' rules go by a reading of real time, and that it's never ahead is checked on every change. A reply that has been sent can't be taken back if its attempt is then spoiled.
