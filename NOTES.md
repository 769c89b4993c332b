# Notes

## Open questions
- **Should a promise lapse when its feeder's estimate changes?** The spec says both that the agent reconsiders, and that a bus never leaves before a wait it has promised. The second wins here: a new estimate can lengthen a promise but never shortens it. Only the route that holds a promise can give it up, so a bus waits for nothing if that route forgets to.
- **What breaks a promise at a later stop?** It's taken to be any wait that makes the bus leave that stop later than it otherwise would. A longer wait at the promise's own stop is allowed, and the riders who are kept waiting count against it.
- **What does it cost to miss the day's last bus?** The spec doesn't say, so the timetable does, and it's an hour unless it's set.

## Rules that must always hold
1. My bus never leaves a stop before the timetable says.
2. If I was promised a wait, the bus doesn't leave before it's over, unless my own route gives it up.
3. A wait for someone else never makes the bus leave later from a stop farther along where I hold a promise.
4. The bus only waits if that saves more rider-minutes than it costs.
5. I'm not turned down for a wait that those rules allow, even if it only became possible after I asked.
6. A promise that I was told of survives a crash or a power cut.
7. No other route can change my request or release my promise, and only the bus itself can say that it's leaving.
