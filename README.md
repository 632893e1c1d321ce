# Mesh Link Test Pairing

This HTTP service helps volunteers measure a rural wireless network without swamping it. An administrator enters the radios and their links, and asks for speed tests. The service pairs the two ends of each test, keeps interfering tests apart, and holds each link to a daily allowance. When a route is slow, it tests each of the route's links to find the one at fault. It can also watch a route round the clock. The radios do the sending and timing themselves.

## Running it

    stet build
    export ADMIN_TOKEN=$(python3 -c 'import secrets; print(secrets.token_hex(16))')
    tmp/main &

It listens on `HOST:PORT` (127.0.0.1:8080), and keeps its data in the folder `DATA` (./data). Tokens are sent as bearer tokens, so put it behind TLS before radios call it over the air.

## Finding a slow link

Run this example in the same shell, with a service that has no data yet. It needs curl and Python. First wait for the service to start, and enter three radios in a line:

    curl -s --retry 10 --retry-connrefused 127.0.0.1:8080/healthz; echo
    call() { curl -s -H "authorization: Bearer $1" -X "$2" "127.0.0.1:8080$3" ${4:+--json} ${4:+"$4"}; echo; }
    pick() { python3 -c "import json, sys; print(json.load(sys.stdin)$1)"; }

    BARN=$(call $ADMIN_TOKEN POST /radios '{"name": "barn"}' | pick "['token']")
    SILO=$(call $ADMIN_TOKEN POST /radios '{"name": "silo"}' | pick "['token']")
    MILL=$(call $ADMIN_TOKEN POST /radios '{"name": "mill"}' | pick "['token']")
    call $ADMIN_TOKEN POST /channels '{"name": "36"}'
    call $ADMIN_TOKEN PUT /links/barn/silo '{"channel": "36", "daily_allowance_bytes": 50000000}'
    call $ADMIN_TOKEN PUT /links/silo/mill '{"channel": "36", "daily_allowance_bytes": 50000000}'

This function plays the two radios at the ends of a test. One polls for work, both accept, and both report that the bytes took so many milliseconds:

    run_test() {
      TEST=$(call $1 POST /work | pick "['test']")
      for END in $1 $2; do call $END POST /tests/$TEST/attempts/1/accept; done
      for END in $1 $2; do call $END POST /tests/$TEST/attempts/1/report "{\"bytes\": 5000000, \"ms\": $3}"; done
    }

Ask for a test of the whole route, which should reach 2,000 kbit/s. It takes 40 s, which is only 1,000 kbit/s:

    ROUTE=$(call $ADMIN_TOKEN POST /tests '{"route": ["barn", "silo", "mill"], "bytes": 5000000, "slow_below_kbps": 2000}' | pick "['id']")
    run_test $BARN $MILL 40000

The service has now queued a test of each link. Run those, and read the route's trace:

    run_test $BARN $SILO 2000
    run_test $SILO $MILL 38000
    call $ADMIN_TOKEN GET /tests/$ROUTE | pick "['trace']['conclusion']"
    call $ADMIN_TOKEN GET /tests/$ROUTE | pick "['trace']['suspects'][0]['link']"

The last two lines name the link from silo to mill as the slow one:

    slow_links_found
    ['silo', 'mill']

## For the administrator

| Route | Body | What it does |
|-|-|-|
| `POST /radios` | `name` | Adds a radio, and shows its `token` once |
| `POST /radios/:name/token` | | Replaces its token |
| `POST /channels` | `name` | Adds a channel |
| `PUT /links/:a/:b` | `channel`, `daily_allowance_bytes` | Adds or changes the link between two radios |
| `PUT /earshot/:a/:b` | | Says that two radios can hear each other |
| `DELETE /radios/:name`, `/channels/:name`, `/links/:a/:b`, `/earshot/:a/:b` | | Removes one, unless a link, a watch or an unfinished test needs it |
| `POST /tests` | `route`, `bytes`, `slow_below_kbps` | Queues a test from the route's first radio to its last. It gets 400 `too_small` if `bytes` × 8 is less than `slow_below_kbps`, since it could never pass |
| `POST /tests/:id/cancel` | | Cancels a test that's waiting or offered |
| `POST /tests/prune` | `before` | Removes finished tests that were queued before that time, and replies with how many it `removed` |
| `GET /tests/:id` | | Shows its `status`, `measurement`, `missed_attempts` and, if it was slow, its `trace` |
| `POST /watches` | `name`, `route`, `bytes`, `slow_below_kbps`, `every_hours` | Queues that test now, and again every 1 to 168 hours. Whatever would refuse the test refuses the watch |
| `GET /watches/:name` | | Shows those fields, its next turn as `next_at`, how many turns were `skipped`, and its `latest` test |
| `GET /watches/:name/tests` | | Lists the tests that it queued in pages, newest first. Each names it as `watch` |
| `DELETE /watches/:name` | | Deletes a watch. Its tests stay until they're pruned, and an unfinished one goes on |
| `GET /radios`, `/silent-radios`, `/channels`, `/links`, `/earshot`, `/tests`, `/traces`, `/watches` | | Lists `items` in pages. Pass `limit`, and the last page's `next` as `from` |

A test is `waiting`, `offered` or `running`, and ends as `measured`, `failed`, `expired` or `canceled`. A refusal looks like `{"error": "in_use", "message": "…"}`.

An attempt *breaks off* if fewer than half of the test's bytes arrive, and neither end's `ms` reaches 30,000. If it's slow, it counts. Otherwise it's missed as `incomplete`, and the test is tried again.

A trace has the route's `cleared` links and its `suspects`, each with the test that it's judged by, and that test's measurement. A suspect's `verdict` is `slow`, `pending` or `unmeasured`. The trace's `conclusion` is one of:
- `tracing`: some links' tests haven't ended.
- `slow_links_found`: at least one link is slow by itself.
- `inconclusive`: none was slow, but some couldn't be measured.
- `no_single_link`: every link is fast by itself, so look at the relays, or at hops that share a channel.

### Watches

A watch's turns fall at whole multiples of `every_hours` after it was made. A turn is skipped if the watch's previous test is unfinished, or `POST /tests` would now refuse the test. An unfinished trace doesn't skip it. After a stop or a jump of the clock, only the last overdue turn is tried, and the others count as skipped.

A watch's trace uses existing tests where it can. A test *matches* a link if it's of that link alone, with the route's direction, `bytes` and `slow_below_kbps`, whoever queued it. As the slow result is saved, each link gets the first of these that applies, for good:
1. Its last matching measurement, if that's *recent*: it started less than 30 minutes ago, and not in the future. These are used only if one of the route's links has a recent measurement that's slow.
2. Its oldest matching test that's waiting, which keeps its place, attempts and expiry.
3. A new narrower test.

A shared test is run and charged once, keeps its `route_test`, and gives every trace the same verdict. A route that's queued by `POST /tests` is always traced afresh, so use that to check a repair.

A watch's test of several links isn't offered if running it would leave one of them too little of today's allowance for a matching test that's waiting. Room for one is enough. That test may be between attempts or have a silent end, but not be a week old. The watch's test keeps its place, attempts and expiry, and no other test is held back.

### Clearing out old tests

Tests are kept in memory until you prune them:

    call $ADMIN_TOKEN POST /tests/prune '{"before": "2027-01-01T00:00:00Z"}'

That removes each finished test whose `queued_at` is earlier, whoever queued it, apart from these, which aren't counted in `removed`:
- A watch's `latest`.
- A slow route whose conclusion is still `tracing`.
- A test that a remaining trace judges a link by, so that the trace keeps its measurements. It can go in the same prune as the last slow route that needs it.
- A link's last matching measurement, for as long as an earlier one that it replaced stays, however old they are. They can go in the same prune.

A removed test is in no list, any call about it gets 404, and later traces don't use it. A narrower test that stays still names it as `route_test`. The map, silences, usage and watches' turns don't change. Removing 200,000 tests takes about 5 s, and radios are answered meanwhile. A call that's cut short may have removed only some, and can be repeated.

## For a radio

Call `POST /work` every few seconds. 204 means that there's nothing to do. Otherwise the reply has the `test`, the `attempt`, this radio's `role` (`sender` or `receiver`), its `peer`, the `route`, the `bytes` to send, a `step`, and the `ms_left` for that step.

| Step | What to do |
|-|-|
| `accept` | `POST /tests/:test/attempts/:attempt/accept`, which replies as a poll does. A receiver should start listening first. To decline, do nothing |
| `wait` | Keep polling, and send nothing |
| `run` | Send or receive at most `bytes`, stop within `ms_left`, and then report |
| `report` | Stop, and `POST /tests/:test/attempts/:attempt/report` with the `bytes` that were sent or received, even if that's 0, and the `ms` that it took, which is 1 to 90,000. Any other gets 400, and may be reported again. A sender that was never told to `run` shouldn't report, since its 0 bytes would count as slow. The test is then tried again |

When an offer lapses, each end that hadn't accepted it is *silent* until it next polls, even across a restart. No test is offered while one of its ends is silent. It keeps its place and its attempts, and still expires after its week. A silent relay holds nothing up.

All three calls are safe to repeat. After a 409, go back to polling. After a 503 or a 504, try again.

## Limits

**Measurements**
- The service can't check that the map is true, or that radios stop when they're told and report honestly.
- Each end's `ms` should run from its first byte to its last. A receiver that counts its wait for the sender makes a good link look slow.
- A narrower test may run hours after its route, so `no_single_link` can also mean that a link recovered.
- A watch that outruns its allowance tests only in the first hours of each UTC day.

**The server's clock**
- Expiry, allowances and watches' turns go by the clock. So a clock that shows the wrong day gives each link that day's allowance too.
- Setting the clock back repeats no turn. If it has been far ahead, delete each watch and make it again.
- If the clock is set back, offers, runs and the pauses before retries still end in their usual real time, though a restart may begin that count again.
- If it jumps forward, a test that has started keeps the air until both ends have reported, or 90 s have really passed. The jump may cost it that attempt.
- **A restart goes by the clock, so it can give up the air early.** That can happen if the clock jumped forward while a test ran, or on a second restart just after a clock that was behind is put right. To rule it out, leave the service stopped for 90 s.

**Memory and the disk**
- Tests stay in memory until they're pruned, and each day's usage stays for good. Once three quarters of `STET_MEMORY` is used, the store is full, and writes that add data get 507.
- With memory full, an offer or a time-out can wait for a prune. If the service restarts meanwhile, radios aren't told of the attempts that were under way until there's room.
- Pruning a full store needs a `STET_MEMORY` of 64M or more. Under that, the limit may have to be raised first.
- A store from a build without pruning takes up to a quarter more memory in this one, if nearly every test was slow. If it's already full, raise `STET_MEMORY` until you've pruned it.
- A full store may need a smaller `limit` to be listed.
- `GET /healthz` says that the service answers, and not that it can save.

**Sizes**
- There can be 1,000 radios, 1,000 channels, 50,000 pairs within earshot, 1,000 watches and 10,000 unfinished tests.
- A route has at most 32 radios, and an allowance is at most 10^12 bytes.
- A page has 100 items, unless you pass a `limit` of 1 to 1,000.
- A prune is cut short after an hour.

## What's proved, and what isn't

Times and days here go by the server's clock, unless they're called real time.

**What's saved.** These are proved for every route and job that changes the data, and are stated in src/invariants.stet. They say what can't be saved, and don't promise that any test gets run.
- **No overlap.** A test never starts while a running one shares a radio with it, or uses the same channel within earshot. Linked radios always count as within earshot. If the map only later shows that two running tests interfere, neither attempt counts. A test stops running only when both ends have reported, or 90 s have passed by the clock or by its timer.
- **Both ends accept.** A test starts only when each end has itself accepted the same offer. A poll accepts nothing (src/scheduler.stet).
- **Both ends report.** A measurement is made of each end's own report on one run, and never changes afterward.
- **No attempt that breaks off is measured as fast.** Measurements that an earlier build saved stand.
- **Allowances hold.** A start adds exactly the test's bytes to that day's usage on every link that it crosses. Usage never goes down, or over the allowance that the link has that day.
- **Slow routes are traced.** A slow result across several links is saved along with a new, waiting test of each link. A watch's route may instead use a matching test that's already waiting, or was measured recently. Those tests are kept for as long as the slow result is.
- **Earlier results let no route off.** If a trace uses any earlier measurement, one of those is slow, so it never concludes `no_single_link` (src/tracing.stet). That a trace shares what it can, and picks the last measurement or the oldest waiting test, is only tested.
- **A watch never has two unfinished tests,** and each test that it queues is the one that it was made for.
- **A watch leaves room.** Its test of several links is offered only if each of them that has a matching test waiting, under a week old, has room today for both. That no other test is held back is only tested.
- **No turn is taken twice, or drifts.** After its first test, a watch queues at most one at a time, only once `next_at` has come. `next_at` then moves by whole periods to the first turn that's still ahead, and the other turns that it passes are added to `skipped`. That a turn is taken within seconds, and skipped only for the reasons above, is only tested.
- **Silent ends wait.** No test is offered while one of its ends is silent. A radio falls silent only when an offer that it hadn't accepted is 60 s old, by the clock or by its timer, and only its own call or its removal ends that. If a silent radio's poll is answered, it has ended that silence (src/work_api.stet). That every lapse begins a silence, and that a removal ends one and the radio's other calls don't, is only tested.
- **Four kinds of test are never removed:** an unfinished test, a watch's `latest`, a slow route that's still being traced, and a test that a remaining trace judges a link by.
- **A replaced measurement never counts again.** Removing a link's measurement never leaves an earlier matching one as its last.
- **A prune removes only tests whose `queued_at` is earlier than `before`,** and changes nothing else. This one is proved just of the function that removes each batch (src/pruning.stet). It's only tested that a prune does nothing more, removes all that it can and counts them, and that they stay gone after a crash.
- **No impossible tests or times.** A perfect link would pass any test that's added, apart from a trace's, which copies its route's size. No time of over 90 s is added to a run or its measurement.
- **The administrator alone** changes the map or a token, makes or deletes a watch, cancels or removes a test, or adds one that isn't part of a trace or a watch's turn. Nobody else but its two ends can change a test, until it's overdue.

**What a radio is told** (src/work.stet).
- It's told only of a test that it's an end of, with its own role and the planned size.
- It's told to `run` only in a running, unspoiled attempt that it hasn't reported on, for no more bytes than each link was charged, and to stop within 60 s of the start. Two radios are never told at once to run tests that interfere.
- It's told nothing if the token that it signed in with has since been revoked.
- No `ms_left` outlasts the offer's or the run's deadline. Until then each end is told its step.

That's proved of the function that makes the reply, for the data and the time as it reads them. That time is the clock's, or the attempt's timer's if that's further on. That the routes send its reply, and the JSON, are only tested. A repeated `run` gives the same `bytes`, which is for the whole attempt, and a reply that has been sent can't be taken back if the attempt is then spoiled.

**When the clock jumps** (src/invariants.stet, src/scheduler.stet and src/work.stet). An offer gets a timer for 60 s of real time and a start one for 90 s, and nothing shortens either or puts it off. A run that lacks a report doesn't end before its timer, and a radio is told to `run` only if the timer covers its `ms_left` and 30 s more. Timing an attempt out ends it if its timer has run out, whatever the date is. The rules go by a reading of real time that's kept with the timers, and that it's never ahead is checked on every change. It's only tested that the job times each attempt out promptly, that a retry waits no longer than its pause, that a restart sets the timers again, and that all this keeps radios apart under any mix of jumps.

**What a trace shows** (src/tracing.stet and src/test_view.stet).
- It has every link of the slow route and no other. A link is `clear` or `slow` only by the measurement of a test of that link alone, which is shown beside it, and is a suspect unless it's `clear`.
- Its `conclusion` is the one that's described above, so it's `tracing` for as long as any link is pending.

Finding the test that was asked for, putting its trace in the reply, the lists and the JSON are only tested.

**Who may call** (src/main.stet and src/access.stet). Every route needs the administrator's role, apart from `GET /healthz` and the radios' three calls, which need a token. Only `ADMIN_TOKEN` gives that role. That a radio's token signs in that radio, and can change nothing once it's replaced, is only tested.

**What's accepted** (src/work_api.stet, src/scheduler.stet, src/speed_test.stet and src/allowance.stet). An acceptance or a report that names any attempt but the current one leaves its test as it was, which is proved from the route's handler down. One that's valid and in time is taken, and a test can be charged whenever all of its links have room. Those two are proved only of the functions that decide them. The service may still refuse a start when the air is busy, or an acceptance or a report when memory or the disk is full.

**Where the proofs stop.** They trust Stet's store and HTTP server. They hold for data that began empty and that only this program has changed, and nothing checks a folder that came from elsewhere. The rules about a single change are also checked at run time, and a change that broke one wouldn't be saved.

The rest is only tested: that a test which can run is offered (against a plain model), retries and the jobs that time tests out, a watch's refusals and history, that a link stays while a watch crosses it, opening an earlier build's data, recovery from crashes and disk faults, pruning when memory is full, and speed with every quota full or with 500 radios polling at once. So is secrecy: no token is saved, logged or shown again, and a relay can't tell that a test is waiting to cross it.
