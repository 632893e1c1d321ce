# Notes

## Open questions
- Should every restart keep a running test on the air for a full 90 s? A restart goes by what the clock says is left, so rule 16 has one gap. If the service restarts with the clock behind, a radio may be told to `run` again. If the clock is then put right and the service restarts once more within 90 s, the air can be given up while that radio sends.
- Should offers and runs end even when memory is full? Timing one out adds data, so today it can wait for a prune, and outlast rule 16's 5 minutes.

## Rules that must always hold
1. Tests that share a radio, or use the same channel within earshot, never overlap.
2. A test starts only when both ends have accepted their sending and receiving roles.
3. A test counts only when both ends report on the same attempt.
4. Bytes scheduled across a link never exceed its daily testing allowance.
5. A slow route is always traced, and none of its links is cleared or called slow without a measurement that shows it.
6. Only the administrator changes the map, makes or deletes a watch, prunes tests, or asks for them, which a watch does on their behalf. A radio speaks only for itself.
7. No test is asked for that a perfect link would fail, and no report is taken with a longer time than an attempt lasts.
8. No test is offered while one of its ends is silent, and a poll always ends that radio's silence.
9. While the service runs, no jump of its clock lets interfering tests overlap.
10. A watch never has two unfinished tests, and never queues two for one turn.
11. A trace judges each link only by a matching test, measured recently or after the route was found slow.
12. No trace concludes `no_single_link` from a measurement made before its route was found slow.
13. Pruning never removes an unfinished test, an unfinished trace, a watch's `latest`, or a test queued at or after `before`.
14. Once a prune has replied, the tests that it removed never come back, even after a crash.
15. No attempt that breaks off is measured as fast.
16. Setting the clock back never holds the air for more than 5 real minutes, and never lets interfering tests overlap.
17. A prune never lets a replaced measurement count again.

## Other rules
- A name is 1 to 40 lower-case letters, digits, hyphens or underscores.
- Two radios have at most one link. Both directions share its channel and its allowance.
- Earshot goes both ways. Linking two radios puts them within earshot, and they stay so when the link is removed.
- A test occupies every radio on its route, relays included, and each link's channel at both ends of that link. Differently named channels never interfere.
- A poll is offered the oldest test that can run now, of those that the radio is an end of. So a younger test may pass one that's blocked. An old test reserves no air, nor any allowance except against a watch's route, and may expire while younger ones use them.
- New earshot spoils the tests that it shows to be interfering while they run together, and they're run again apart. It casts no doubt once one of them has ended.
- An offer holds the air for 60 s. A test then has 60 s to send, and 30 s more to report. Setting the clock back adds nothing to these, or to the pause before a retry.
- After a restart, an offer, a run or a pause has what the clock says is left of it, but never more than all of it. So a restart with the clock behind can give a run another 60 s to send.
- A jump forward can end a pause early, or lapse an offer, which makes its ends silent as any lapse does. An end whose acceptance got 409 hasn't accepted.
- Accepting, reporting or getting a new token doesn't end a silence. Nor does a poll that's refused because nothing can be saved.
- If the map changes so that an offered test can't start, its second acceptance gets 409 until it can, or the offer lapses.
- An attempt doesn't count if it's `unaccepted`, `unreported`, `interfered` with, `mismatched` (more bytes received than sent) or `incomplete`. If several of the last three apply, the first is its reason. The test is tried again after 1, 5, 25 and 125 minutes, and fails after its fifth attempt.
- A test isn't offered once it's a week old, and expires.
- Each attempt that starts is charged in full, with no refund. A test that doesn't fit today waits for tomorrow, and one that's larger than a link's whole allowance is refused.
- An allowance can't be cut below today's use. Cutting it to exactly that stops tests for the day.
- Days are UTC. Nothing is offered in the last two minutes of a day, so that no test runs past midnight.
- A link's channel can't be changed while a test is running across it.
- Speed is the bytes received over the longer of the two ends' times. A sender's 0 bytes counts as slow.
- Each test has its own threshold, which its narrower tests inherit. A test that's exactly at its threshold isn't slow.
- A report can't be changed, and can't have more bytes than the test.
- A test or a report that an earlier build saved stands, even if it would now be refused. Such a test is still run and traced, and such a report still counts once the other end's comes. A saved measurement stands even if its attempt broke off.
- Replacing a radio's token refuses its calls that are still on their way. What it had already accepted or reported stands.
- A slow route's narrower tests are one for each link, with the same size and direction. They join the back of the queue, even if it's full. A slow test of one link is its own evidence.
- A watch's trace gets no narrower test for a link that has a recent measurement or a waiting test that it can use.
- A link's last matching measurement is the one that was saved last, whatever the clock said and whichever test was queued first. Those that an earlier build saved go by when they started. If the last isn't recent, no earlier one stands in for it. One that has been pruned doesn't count.
- A watch that could be refused for several reasons gets its test's refusal first, then `name_taken`, and then `over_quota`.
- A test that's a week old doesn't skip its watch's turn, and isn't shared, even if it hasn't yet been marked `expired`.
- A deleted watch's unfinished test doesn't hold up a new watch of that name. It still leaves room for its links' waiting tests.
- Whether a watch's route leaves that room is decided as it's offered. A test that's queued after the offer doesn't stop it from starting.
- A turn that can't be saved, as when the disk is full, stays overdue until it can.
- A watch waits for a clock that was far ahead, since setting the clock back repeats no turn.
- Changing a link, or removing and entering it again, doesn't end its recent measurement.
- Tests are kept in memory until they're pruned, and each day's usage for good. Once three quarters of memory is used, writes that add data get 507, but pruning still works. An offer or a time-out may then wait for a prune too. If the service restarts meanwhile, radios aren't told of the attempts that were under way until there's room.
- A test that's a week old is pruned only once it has been marked `expired`.
- A test that ends, or stops being needed, while a prune is under way may be left for the next one.
- A prune is cut short after an hour, and can then be repeated.
- A prune ignores an `idempotency-key`, so a repeat runs again. A `POST /tests` or `POST /watches` that repeats its key within a day gets its first reply and queues nothing, even if that test has been pruned.
- A data folder is never imported from elsewhere, so none is checked against the rules as it's opened.
- The quotas are 1,000 radios, 1,000 channels, 50,000 pairs within earshot, 32 radios on a route, 1,000 watches and 10,000 unfinished tests. An allowance is at most 10^12 bytes.
