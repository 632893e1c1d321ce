# Notes

## Open questions
- **What if the administrator says that two radios hear each other while tests are running on both?** The overlap has already happened, and refusing the news would only cause more. So the map takes it, both attempts are spoiled, and they're run again apart.
- **What if an allowance is cut below what today has already used?** The day would then be over its allowance, so the cut is refused. Cutting it to exactly what's been used stops tests for the day.
- **Whose day is it?** The spec names no time zone, so days are UTC.
- **How slow is slow?** The spec doesn't say, so each test is given its own threshold, which its narrower tests inherit.

## Rules that must always hold
1. Tests that share a radio, or use the same channel within earshot, never overlap.
2. A test starts only when both ends have accepted their sending and receiving roles.
3. A test counts only when both ends report on the same attempt.
4. Bytes scheduled across a link never exceed its daily testing allowance.
5. A slow route is always traced, and none of its links is cleared or called slow without a measurement that shows it.
6. Only the administrator changes the map or asks for tests, and a radio speaks only for itself.
