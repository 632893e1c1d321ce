# Reviews

## 2027-01-07, at f23e9a7

**Tried on the built program:** the edges and spellings of `before`; wrong tokens; repeated idempotency keys; odd cursors; and pruning a full store under limits of 32 to 128 MB, holding up to 572,000 tests, some of them after a restart, with 500 radios polling, or with three prunes at once and a kill partway. Offers and runs that fell due while memory was full were timed out after a prune. Twelve radios and three administrators also acted at random for 75 s, through six kills and 1,000 prunes: no pruned test came back, no trace lost its evidence, no running tests shared a radio, and nothing panicked. **Tried in simulation:** clock jumps, a full disk, and a watch that's pruned across a restart.

### Bug: under a small memory limit, a full store can't be pruned
- **Input.** Start with `STET_MEMORY=32M` and an empty folder, and link four radios in a line. From eight callers, queue a test of that route and cancel it, until writes fail (about 275,000 tests). Then call `POST /tests/prune` with `{"before": "9999-01-01T00:00:00Z"}`.
- **Right answer.** 200, with every canceled test removed. The ticket says "Pruning works when other writes get 507 for lack of memory", and README.md says the same, with no lowest limit.
- **What it did.** It dropped the connection, and then replied 507 `memory` to every repeat, also after two restarts. It pruned only once the limit was raised to 40M.
- **Also seen at 32M** with slow tests of watches in place of canceled ones, stopping at the radios' first 507 (about 25,600 tests of 8 radios, or 41,000 of 4). There the prune got 507 until the server was restarted.
- **How far it goes.** At 32M the log warns that the limit is small, though not that pruning may fail. At 48M a first prune got 507 in two runs, and a repeat worked. From 64M up, every store that this build had filled was pruned.

### For the owner to decide
Each of these was reproduced. Most follow from something that README.md or NOTES.md already says.
1. **A store that the build before pruning filled may not start.** With 77,600 slow watch tests of 8 radios under 64M, this build exits at startup and asks for more memory. At 72M the prune gets 507, and at 80M it works. That's the quarter more that README.md warns of, but such a store is the ticket's own reason for pruning, and the machine may have no more to give.
2. **A prune can bring back the blame on a repaired link.** A watch's trace finds ridge–mast slow. It's repaired, and a test of it is fast. A prune before tomorrow removes the fast test, but keeps the slow one as that watch's evidence. Within 30 minutes of the slow one, a second watch's slow route shows ridge–mast as `slow`, and doesn't test it again. The ticket has later traces go by what remains, but it would have removed both (NOTES.md's open question).
3. **A prune can hide a fault that's still being traced.** Prune just after a route is found slow. Its narrower tests still run, and one is slow, but `GET /traces` stays empty. That result shows only in `GET /tests`.
4. **A run that starts while the clock is far ahead can hold the air until that date.** Start a test with the clock a year ahead, put the clock right, and let only one end report. Three days and a restart later it's still `running`, a cancel gets 409, a test within earshot isn't offered, and the other end is still told to `run`. README.md's advice for such a clock covers only watches.
5. **A retry waits for a clock that was ahead.** The clock is three days ahead for 5 s, which lapses an offer. Two days after it's put right, the test that was due again in 1 minute still isn't offered.
6. **A wrong date gives a link a second allowance.** A link used its 50,000,000 bytes, the clock went a day ahead, and it was given 50,000,000 more in the same real minute.
7. **A repeated key can show a pruned test.** `POST /tests` with the same `idempotency-key` replies 201, `waiting`, for a test that's gone, and queues nothing.
8. **A full store can be hard to read.** With slow 32-radio routes under 64M, `GET /tests` and `GET /traces` get 503 at the usual page size, and work with `limit=10`.

## 2027-01-07, at d78442b

This one left pruning and memory alone, and looked at the radios' calls, the map, watches and the data folder. **It found no new bug.** The code hasn't changed since the review above, so that one's bug is still open.

**Tried on the built program:**
- README.md's example; odd names, numbers, ids, attempts and tokens; calls by a relay or a stranger; and making a token twice with one idempotency key.
- Sixty radios and two administrators acting at random for 4 minutes, through 11 kills and stops. Radios stalled, while channels, earshot, allowances, watches and tokens changed under them. No test or report was lost, each link's usage matched its attempts, every verdict was right, the pages added up, and nothing got a 5xx.
- Polls behind 9,999 blocked tests of 32 radios, with 300 other radios polling. The slowest took 0.3 s.
- A journal that was cut short, altered, missing, reached through a link, replaced while in use, or opened by a second server. Each was served whole, refused, or cut back with a line in the log.

**Tried in simulation:** days and weeks of watches, a dead relay, and a restart with the clock at 1970.

### For the owner to decide
Each of these was reproduced, and none breaks a written rule.
1. **A test that breaks off can clear a link.** A route is slow. In one link's test of 5,000,000 bytes, both ends report 1,460 bytes in 1 ms. That's 11,680 kbit/s against a threshold of 5000, so the link is `clear`, and the trace concludes `no_single_link`. So it does if 5,000,000 bytes are sent and 100,000 arrive, in 150 ms. No share of the test has to arrive for it to count.
2. **A receiver's wait can make a good link slow.** If the receiver accepts second, it's told to `run` at once, but the sender hears only at its next poll. README.md doesn't say when a receiver's `ms` begins. With one that counted from `run`, and a sender that polled every 3 s, 1,000,000 bytes that were sent in 2 ms were measured at 3,194 kbit/s, which was slow.
3. **A watch can miss the same hours every day.** An hourly watch of 5,000,000 bytes, on allowances of 50,000,000, is made with no warning. From its second day it tests from 00:00 to 09:00 UTC, and never in the other 14 hours. Only `skipped` shows it.
4. **Watches can use up the allowance that their own traces need.** Eight hourly watches cross ridge–mast, which is slow and has 40,000,000 bytes a day. The gateway polls before the relays each time. After nine days there were 80 slow routes, 64 `inconclusive` and 16 `tracing`, and none named the link. With daily watches it was found. That an old test reserves no allowance was settled before there were watches.
5. **A link can be cleared long after its route was slow.** A route is slow at 15:10, on the last of the day's allowance, and its link recovers at 22:00. The narrower tests run after midnight, and the trace concludes `no_single_link`, which README.md says to blame on the relays or a shared channel.
6. **Putting the clock right expires what was queued while it was behind.** The server restarts in 1970, as one with no clock battery may, and a route is found slow. Once the date is corrected, its narrower tests expire unrun, and the trace is `inconclusive` for good. A test that was queued meanwhile expires too, and a watch that was made then shows 501,076 `skipped`.
7. **A few seconds can cost a weekly watch a week.** A restart makes one turn 5 s late, and no radio takes its test. At the next turn that test has 5 s left, so the turn is skipped. The test then expires, and nothing is waiting for the radios until a week later.
8. **`GET /healthz` says `ok` when nothing can be saved.** After the data folder was replaced under the server, writes got 503, and it still replied 200.
