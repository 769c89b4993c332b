# Notes

## Rules that must always hold
1. My bus never leaves a stop before the timetable says.
2. If I was promised a wait, the bus doesn't leave before it's over, unless my own route gives it up.
3. While the links stay as they are, a wait that's promised after mine, at an earlier stop or on an earlier trip of the duty, never makes the bus leave my stop later than I was promised, whatever other promises are given up. This takes `slack` and `turn` on trust: a wait that they make look free is still promised, so a bus that then beats them can be late for my promise.
4. The bus only waits for a promise, and one is only made if the wait then saves more rider-minutes than it costs over the whole duty, both on top of the other promises and without them. A time when the bus is sure to be there anyway isn't a wait.
5. I'm not turned down for a wait that those rules allow, even if it only became possible after I asked.
6. A promise that I was told of, or a link or a STAY that got OK, survives a crash or a power cut.
7. No other route can change my request or release my promise, and only the bus itself can link its trips, say that it's leaving or has left, or take back a departure.
8. Changing the timetable, even its time zone, never costs me a promise that's still to come.
9. No departure is ever on record that's before the timetable or a promise, or out of order in its duty, and none is recorded after the present. So a STAY gets `ERR order` once the duty's next stop has been left, even on a linked trip. So does a DEPART whose GO would come before the departure from the stop before, until a clock that was set back catches up.
10. No command changes a request, promise or answer in a duty that it doesn't touch, apart from forgetting old days.
11. The timetable that was last taken always starts, and changes no trip, not even to correct its later buses.
12. STAY changes no other departure, and no request or count, and it shortens no promise.
13. RELEASE never makes one of my riders miss a bus that my promise held for them, and keeps no minute that none of them needs.
14. Once commands stop, a watching route isn't left with an old answer.

## Other rules
**Weighing a wait**
- Riders who arrive through a range are counted in whole riders, rounded down.
- The next day's first bus never counts as the next bus.
- A promise doesn't rule out a longer wait at its own stop, but its riders count against that wait.
- A newer wait can make the bus late for my promise if it fitted before I shortened that promise.
- The minutes waited don't include any that the bus stays past the time that WAIT gave it.
- The minutes waited count throughout a duty, and an UNLINK leaves them with the trip that the bus is on. A WAIT at a trip's first stop is forgotten if that trip is linked behind one that hasn't ended.
- ACCEPT takes any wait that could have been offered, and not just the best one.
- When several requests could be granted together, earlier stops go first, and then shorter waits.
- Time passing reconsiders nothing by itself, and so sends no UPDATE. Every DEPART, DEPARTED, LINK and UNLINK that isn't rejected reconsiders its duty, even a repeat or an UNLINK that finds no link.

**Departures**
- Until a bus is told GO at a stop, or reports it by DEPARTED, it's taken not to have left there, however late that makes it.
- Who got on at a stop goes by the estimates as they stood when its departure was recorded. While that departure stands, a CANCEL there gets `ERR left`.
- A departure that's taken back leaves no trace, so a DEPARTED may then give an earlier time for it.

**Timetables**
- Times count from 12 hours before local noon, as in GTFS, so on a night when the clocks change, some in the small hours differ from the wall clock by an hour.
- A timetable is the one that was last taken if all its values are the same, however the file is laid out. Any other has to be saved before the server starts, so it can't be taken on a full disk.
- Once a changed zone has passed its own check, the timetable's other changes are checked by the new zone's clock, so they may still be refused.
- A zone on record that this build's zone data lacks counts as none.
- A trip that has kept an old timetable is linked by its own stops and times. A later trip of its duty counts as a later bus, even if that start was added since.

**Commands**
- LINK checks `trip` for `ERR date` and `ERR trip` before it checks `next`.
- A route may have 32 requests on one trip, counting those at stops that the bus has left. A count of riders is at most 1,000, a name is at most 40 characters, and a line at most 1,024 bytes.
- WATCH also lists the answers of recent days, until a change to a trip four or more days later removes them. It sends nothing for a canceled request.
