# Notes

## Rules that must always hold
1. My bus never leaves a stop before the timetable says.
2. If I was promised a wait, the bus doesn't leave before it's over, unless my own route gives it up.
3. While the links stay as they are, a wait that's promised after mine, at an earlier stop or on an earlier trip of the duty, never makes the bus leave my stop later than I was promised, whatever other promises are given up. This takes `slack` and `turn` on trust.
4. The bus only waits for a promise, and one is only made if the wait then saves more rider-minutes than it costs over the whole duty, both on top of the other promises and without them. A time when the bus is sure to be there anyway isn't a wait.
5. I'm not turned down for a wait that those rules allow, even if it only became possible after I asked.
6. A promise that I was told of, or a link or a STAY that got OK, survives a crash or a power cut.
7. No other route can change my request or release my promise, and only the bus itself can link its trips, say that it's leaving or has left, or take back a departure.
8. Changing the timetable, even its time zone, never costs me a promise that's still to come.
9. No departure is ever recorded before the timetable or a promise, after the present, or out of order. So once the clock has been set back, a GO that would come before the departure from the stop before is `ERR order`, until the clock catches up.
10. No command changes a request, promise or answer in a duty that it doesn't touch, apart from forgetting old days.
11. The timetable that was last taken always starts, and changes no trip.
12. STAY changes no other departure, and no request or count, and it shortens no promise.
13. A STAY gets `ERR order` once the duty's next stop has been left, even if that's on a linked trip.
14. RELEASE never makes one of my riders miss a bus that my promise held for them, and keeps no minute that none of them needs.
15. Once commands stop, a watching route isn't left with an old answer.

## Other rules
- A new estimate can lengthen a promise, but never shortens it. A promise also stands when it's no longer worth its cost, so a bus waits for nothing if the route that holds one forgets to give it up.
- A newer wait breaks a promise at a later stop if, by itself, it would make the bus leave that stop after the promised time, and later than it otherwise could. A wait that was promised first may still make the bus later. So may one that fitted my promise before I shortened it, or one that looked free because the bus was late, or seemed so until its DEPARTED came. A longer wait at the promise's own stop is allowed, and the riders who are kept waiting count against it.
- Missing the day's last bus costs `last_bus_minutes`, 60 by default. So does missing one that every later bus is due ahead of. The next day's first bus isn't counted.
- A late bus promises any time up to its projected one without weighing it, and still waits if it beats that projection.
- `turn`, like `slack`, is taken on trust. A wait that's only free because of it is still promised, so a bus that then turns faster can be late for an older promise that it would have met.
- The bus learns that a wait was given up by sending DEPART again.
- A full wait is judged as a whole, so it's promised even if a shorter one would gain more. Lengthening a wait is judged both on the added minutes and as a whole. Once the bus has been told WAIT, the whole includes the minutes that it has waited at that stop, but not any that it stayed past the time it was given. A STAY that takes back a departure ends that count, even if the minutes were waited at the next stop. One that finds no departure leaves it.
- A wait that's only cheap because of another promise is declined, even if PLAN shows the bus there until then. It's weighed again once the bus has made that other wait and left.
- ACCEPT takes any wait that could have been offered, and not just the best one.
- When several requests could be granted together, earlier stops go first, and then shorter waits.
- Riders who arrive through a range are counted in whole riders, rounded down.
- Who got on at a stop goes by the estimates as they stood when its departure was recorded. A later ASK gets `LEFT`, and a CANCEL gets `ERR left`, unless a STAY has taken that departure back. The stop is then like any that the bus hasn't left, with the requests and promises that it had.
- A departure that's taken back leaves no trace, so a DEPARTED may then give an earlier time for it.
- Trips outside the duty are taken to be on time, so a bus that's later than one of them is taken to have been overtaken by it. A delay only carries over to the next trip along a link.
- Until a bus is told GO at a stop, or reports it by DEPARTED, it's taken not to have left there, however late that makes it. It isn't told GO unless that can be saved.
- Time passing doesn't send an UPDATE by itself. Requests are reconsidered at each change to their duty, which includes every DEPART, DEPARTED, STAY, LINK and UNLINK, even a repeat, a STAY that finds no departure or an UNLINK that finds no link.
- A trip that keeps its old timetable keeps its old later buses and `last_bus_minutes` too. A later trip of its duty counts as a later bus even if that start was added since.
- LINK checks `trip` for `ERR date` and `ERR trip` before it checks `next`. A trip that has kept an old timetable is linked by its own stops and times.
- The minutes that a bus has waited count throughout its duty, and an UNLINK leaves them with the trip that it's on. A WAIT at a trip's first stop is forgotten if that trip is linked behind one that hasn't ended.
- A timetable is the one that was last taken if all its values are the same, however the file is laid out. Any other has to be saved before the server starts, so it can't be taken on a full disk.
- Once a changed zone has passed its own check, the timetable's other changes are checked by the new zone's clock, so they may still be refused. A zone on record that this build's zone data lacks counts as none.
- A new timetable removes all of its altered trips' links, and gives the other trips its later buses, before any duty is reconsidered. A day that no command can name any more keeps its answers.
- Times count from 12 hours before local noon, as in GTFS, so on a night when the clocks change, some in the small hours differ from the wall clock by an hour.
- A route may have 32 requests on one trip, counting those at stops that the bus has left. A count of riders is at most 1,000, a name is at most 40 characters, and a line at most 1,024 bytes.
- WATCH also lists the answers of recent days, until a change to a trip four or more days later removes them. It sends nothing for a canceled request.
