# Notes

## Open questions
- **When does the queue end if a pair is really broken?** The spec doesn't say. A pair that keeps failing is never cleared, so the queue keeps offering it, after every pair that has failed less often. The screen says when only retests are left, and the tester decides when to stop.
- **Does a later failure take back a clearance?** We say no: a pair that has passed once stays cleared. The report lists every failed run, so such a failure isn't hidden.
- **May a repeat use unavailable equipment?** We say no. The spec excuses a repeat only from having an uncleared pair.

## Rules that must always hold
1. I'm never asked to test a forbidden pairing.
2. I'm never asked to use equipment that I've marked unavailable.
3. A pair counts as cleared only after it has appeared in a run that I passed.
4. Every setup I'm given has an uncleared pair in it, unless I asked for a repeat.
5. I'm never told that there's nothing to test while some setup I could run has an uncleared pair.
6. A result that I've keyed is never lost without my being told.
