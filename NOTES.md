# Notes

## Rules that must always hold
1. Tests that share a radio, or use the same channel within earshot, never overlap, however the clock jumps. Nor does setting the clock back hold the air for more than 5 real minutes. There are two exceptions: a restart goes by the clock, and so can give up the air early, and with memory full a time-out can wait for a prune.
2. A test starts only when both ends have accepted their sending and receiving roles.
3. A test counts only when both ends report on the same attempt. No report is taken with a longer time than an attempt lasts, and no attempt that breaks off is measured as fast.
4. Bytes scheduled across a link never exceed its daily testing allowance.
5. A slow route is always traced. Each link is judged only by a matching test, measured recently or after the route was found slow, and none is cleared or called slow without a measurement that shows it. No trace concludes `no_single_link` from a measurement made before its route was found slow.
6. Only the administrator changes the map, makes or deletes a watch, prunes tests, or asks for them, which a watch does on their behalf. A radio speaks only for itself.
7. No test is asked for that a perfect link would fail.
8. No test is offered while one of its ends is silent, and a poll always ends that radio's silence.
9. A watch never has two unfinished tests, and never queues two for one turn.
10. A prune never removes an unfinished test, an unfinished trace, a watch's `latest`, or a test queued at or after `before`, and never lets a replaced measurement count again. Once it has replied, the tests that it removed never come back, even after a crash.

## Other rules

### The map
- A name is 1 to 40 lower-case letters, digits, hyphens or underscores.
- Two radios have at most one link. Both directions share its channel and its allowance.
- Earshot goes both ways. Linking two radios puts them within earshot, and they stay so when the link is removed.
- A link's channel can't be changed while a test is running across it.
- Replacing a radio's token refuses its calls that are still on their way. What it had already accepted or reported stands.

### Offers and the air
- A test occupies every radio on its route, relays included, and each link's channel at both ends of that link. Differently named channels never interfere.
- A poll is offered the oldest test that can run now, of those that the radio is an end of. So a younger test may pass one that's blocked. An old test reserves no air, nor any allowance except against a watch's route, and may expire while younger ones use them.
- A test expires once it's a week old. From then on it isn't offered or shared, and doesn't skip its watch's turn, even if it hasn't yet been marked `expired`. It's pruned only once it has been.
- If the map changes so that an offered test can't start, its second acceptance gets 409 until it can, or the offer lapses. An end whose acceptance got 409 hasn't accepted.
- New earshot spoils the tests that it shows to be interfering while they run together, and they're run again apart. It casts no doubt once one of them has ended.
- Accepting, reporting or getting a new token doesn't end a silence. Nor does a poll that's refused because nothing can be saved.

### An attempt's time
- An offer holds the air for 60 s. A test then has 60 s to send, and 30 s more to report.
- After a restart, an offer, a run or a pause has what the clock says is left of it, but never more than all of it. So a restart with the clock behind can give a run another 60 s to send.
- A jump forward can end a pause early, or lapse an offer, which makes its ends silent as any lapse does.

### Results
- An attempt doesn't count if it's `unaccepted`, `unreported`, `interfered` with, `mismatched` (more bytes received than sent) or `incomplete`. If several of the last three apply, the first is its reason. The test is tried again after 1, 5, 25 and 125 minutes, and fails after its fifth attempt.
- A report can't be changed, and can't have more bytes than the test.
- Speed is the bytes received over the longer of the two ends' times. A test that's exactly at its threshold isn't slow.
- A test, a report or a measurement that an earlier build saved stands, even if it would now be refused. Such a test is still run and traced, and such a report still counts once the other end's comes.

### Allowances
- Each attempt that starts is charged in full, with no refund. A test that doesn't fit today waits for tomorrow, and one that's larger than a link's whole allowance is refused.
- An allowance can't be cut below today's use. Cutting it to exactly that stops tests for the day.
- Days are UTC. Nothing is offered in the last two minutes of a day, so that no test runs past midnight.

### Traces
- A slow route's narrower tests have its direction, size and threshold. They join the back of the queue, even if it's full. A slow test of one link is its own evidence.
- A link's last matching measurement is the one that was saved last, whatever the clock said and whichever test was queued first. Those that an earlier build saved go by when they started. If the last isn't recent, no earlier one stands in for it. It still counts after the link is changed, or removed and entered again.

### Watches
- A watch that could be refused for several reasons gets its test's refusal first, then `name_taken`, and then `over_quota`.
- A deleted watch's unfinished test doesn't hold up a new watch of that name. It still leaves room for its links' waiting tests.
- Whether a watch's route leaves that room is decided as it's offered. A test that's queued after the offer doesn't stop it from starting.
- A turn that can't be saved, as when the disk is full, stays overdue until it can.

### Pruning
- A test that ends, or stops being needed, while a prune is under way may be left for the next one.
- A prune ignores an `idempotency-key`, so a repeat runs again. A `POST /tests` or `POST /watches` that repeats its key within a day gets its first reply and queues nothing, even if that test has been pruned.
