# Reviews

## 2027-01-08, after STAY (d5f60cb)
I found one small bug, in WATCH. I found no lost promise, early departure or panic. The examples use the sample timetable, with T and U for the 09:10 and 10:10 trips.

### Bug: WATCH can miss a change, and leave a route with an offer that's gone
**Input,** on tomorrow's T. Red uses one connection for all of it.
1. Red sends `WATCH`.
2. Green sends `ASK T station g1 3 09:43`, and gets `PROMISE 09:43`.
3. Red sends `ASK T market r1 33 09:36`, and gets `DECLINE promise stop=station`, as a reply and then as an UPDATE.
4. Red sends `ASK T market r1 33 09:26-09:36`. Without waiting for its reply, green sends `ASK T station g2 2 09:41`.

Red gets `OFFER 09:27 saves=318 costs=84`, and green gets `PROMISE 09:41`, which rules that offer out.

**The right answer:** red is then sent `UPDATE T market r1 DECLINE promise stop=station`. README.md says that WATCH sends "the route's answers, and each change to them", and red's answer has changed since it was last told.

**What it did:** in 12 of 1,200 tries on the built server, red was sent nothing, so the last that it heard was the OFFER. Nothing came after 5 s, or after a further COUNT on the trip. Meanwhile a new WATCH on another connection listed the DECLINE, and `ACCEPT T market r1 09:27` got `ERR offer`. To try again, have green send `CANCEL T station g2`, and go back to step 3.

No promise is at risk, since an offer reserves nothing.

### For the owner to decide
README.md or NOTES.md names each of these gaps. I saw each one happen, and each could hurt a rider.
1. **A STAY and then an earlier DEPARTED can make the bus late for an older promise.** Green holds 09:41 at station, and red's `ASK T school r1 1 09:36` is refused. The bus gets `GO 09:20` at market. At 09:29 it sends `STAY T market`, and then `DEPARTED T market 09:21` to correct the time. Red now holds 09:36, and PLAN leaves station at 09:45. The same happens with no STAY, if any ASK comes at 09:27 while the bus has no signal. Should a wait that only looked free stand?
2. **A STAY can revive an estimate that its route has since corrected.** Red's `ASK T market r1 1 09:27` is declined, and the bus gets `GO 09:20`. Red corrects it to 09:50, and gets `LEFT`. After a STAY at 09:26, the bus gets `WAIT 09:27`, for a rider who isn't coming. The ticket asks for this.
3. **A report that's sent again undoes a STAY.** After `DEPARTED T depot 09:10`, `STAY T depot` and the same DEPARTED, an ASK there gets `LEFT 09:10`. README.md also calls it safe to send any change again after no reply, which holds only until the bus sends STAY.
4. **STAY gets `ERR order` once the next stop has been left,** where the ticket says `OK`. This is the open question in NOTES.md. The refusal looks right to me.
5. **A saved trip still counts on a later bus that has been withdrawn.** Link T to U, and restart without the 10:40 start. `ASK U market r1 2 10:27` gets `DECLINE cost saves=46 costs=96`, though U is now the last bus. Without the link it gets `PROMISE 10:27`. README.md advises linking early, so this is the usual case.
6. **A changed time zone breaks promises without warning.** With 09:14 promised at depot, a restart in Asia/Tokyo gave `GO 14:26` at 05:26 London time. It could be refused, as a moved start is.
7. **LINK can make the bus late for a promise.** With 10:11 promised at U's depot and 09:55 at T's station, `LINK T U 15` gets a plain `OK`, and U then leaves at 10:20.
8. **Only RELEASE shortens a promise, and the shorter time isn't protected.** Green holds 09:45 at station, and red then gets 09:28 at market. Green asks for 09:41, releases the rest and is told `PROMISE 09:41`, but the bus leaves at 09:44. If red asks again for 09:15 and doesn't release, the bus still waits until 09:28.

One more isn't written down: **a start that fails because its port is in use has already taken the new timetable.** After one with T's start moved, going back to the old timetable finds T's link and counts gone.

### What I tried, and found sound
- **Input:** far and malformed dates, huge and signed numbers, bad UTF-8, lines of 1,024 and 1,025 bytes, CRLF, a line cut short, pipelined commands, and misspelled keys in the timetable.
- **Callers:** 30 wrong tokens and then a right one, connections that were quiet for 75 s, and an UPDATE in the middle of a line.
- **Random days:** about 48,000 commands of every kind on 125 random timetables, with 747 kills and restarts, most of them with another timetable. No GO came before the timetable or a promise that had been told, and a watcher always agreed with a new WATCH. These commands came one at a time.
- **Data:** ten kills while two routes were asking lost no promise. A journal that's cut short or missing stops the start, and so does a second server on the same folder. A folder that's replaced while in use gives `ERR down`, and one behind a link works.
- **Size:** with 64 requests on every trip, a LINK that made a whole duty late took 0.5 s for 24 trips of 100 stops, and 7.5 s for 90 trips of 60.

## 2027-01-08, a second look (29d3bdf)
I found two small bugs, and no lost promise or panic. The WATCH bug above hasn't been fixed. The examples use the sample timetable, with T, U and V for the 09:10, 10:10 and 10:40 trips. Those that need a set time ran the real main on a simulated clock.

### Bug: RELEASE keeps a wait that none of the route's riders can catch
**Input,** before T sets out:
1. Red sends `ASK T market r1 8 09:26`, and gets `PROMISE 09:26`.
2. Its bus breaks down. It sends `ASK T market r1 8 10:15`, and gets `DECLINE cost saves=40 costs=1470 promised=09:26`.
3. It sends `RELEASE T market r1`, and gets `OK`.

**The right answer:** the promise is gone, and the bus gets `GO 09:20` at market. README.md says that RELEASE "gives up as much of a promise as the latest estimate doesn't need", and riders who come at 10:15 have no use for a wait until 09:26.

**What it did:** it gave up nothing. The bus got `WAIT 09:26`, for nobody. Green's `ASK T depot g1 40 09:17` got `DECLINE promise stop=market`, and only got `PROMISE 09:17` once red had sent CANCEL.

The claim about RELEASE permits this, since it takes every minute before the last rider comes as needed. If the owner means that, README.md should tell a route to CANCEL here.

### Bug: tomorrow's trips get `ERR date` for an hour, the day before the clocks go back
**Input:** at 00:30 London time on 2027-10-30, `ASK 2027-10-31/09:10 market r1 8 09:26`, or `LINK 2027-10-31/09:10 2027-10-31/10:10 15`.

**The right answer:** `PROMISE 09:26`, or `OK`. README.md allows trips "from yesterday to tomorrow". NOTES.md says that times shift on such a night, but not that a date is refused.

**What it did:** both got `ERR date`, and both worked at 01:00. Yesterday's `PLAN 2027-10-30/09:10` got `ERR date` too, at 23:30 on the 31st.

### For the owner to decide
README.md or NOTES.md names each of these gaps, and the list above has none of them. I saw each one happen.
1. **Moving the start of a bus that has set out makes a second trip, whose promises that bus never sees.** T gets `GO 09:10` at depot, and a restart moves 09:10 to 09:12. Red asks the 09:12 trip at market, and gets `PROMISE 09:26`. The bus, still on T, gets `GO 09:20` there.
2. **A bus that has gone without reporting still makes promises.** It leaves market at 09:20 with no signal, and at 09:23 `ASK T market r1 8 09:26` gets `PROMISE 09:26`. Its true report gets `ERR early`, and the one that README.md advises sends red `LEFT 09:26`, as if its riders had got on. At 09:00, the 07:10 trip that never reported promised 09:02.
3. **The minutes waited can make the last bus count on one that has gone.** U leaves depot at 10:38. At 10:48 green's `ASK U market g1 40 10:49` is promised, and the bus gets `WAIT 10:49`. At 10:50 it's still there, and V reports leaving market. `ASK U market r1 60 10:51` gets `DECLINE cost saves=0 costs=140`, so 60 riders miss the last bus by a minute. If the bus wasn't told WAIT, it's promised.
4. **A promise that's already missed blocks every earlier wait.** T leaves depot at 09:30, and green's `ASK T station g1 1 09:41` is promised, though PLAN leaves there at 09:56. Red's `ASK T market r1 60 09:41`, a one-minute wait, gets `DECLINE promise stop=station`.
5. **One route's riders can earn another's promise, which outlasts them.** Red's `ASK T market r1 1 09:35` gets `DECLINE cost saves=45 costs=336`. Green asks for 20 riders at 09:35, and cancels at once. The bus is still held 15 minutes, for red's one rider.
6. **A saved trip ignores corrected counts and added buses, without warning.** After a COUNT on V and a restart that adds a 10:50 start, `ASK V market r1 5 11:00` is promised, though the new bus is due just then. With no saved trip it gets `DECLINE cost saves=0 costs=186`. A LINK likewise keeps the old `alighting` and `slack`.
7. **Midnight.** With starts at 00:00 and 23:50, the 23:50 trip promises 8 riders 24:15 at market as the last bus, though the next day's first is due at 00:10. A route that writes `00:12` for 24:12 at school gets `ONTIME 24:08`, for riders who'll miss it. And a 00:30 start on 2027-03-28, when the clocks go forward, gets GO at 23:30 the night before.
8. **While the disk can't be written, DEPART gets `ERR down`,** even where the answer would be WAIT. README.md only tells the bus to ask until it gets GO.

Two more aren't written down:
- **The data folder isn't tied to its route.** Starting red's timetable on blue's folder, as the default `data` makes easy, is taken as a new timetable, and dropped blue's link and count.
- **The bus's WATCH gets `OK`,** not `ERR role`, though it's listed for other routes. The bus has no requests, so it can't hear of a wait that's given up that way.

### What I tried, and found sound
- **Upgrades:** data saved by builds of b665b45, 84d0c08 and 7993047 kept its promises and answers, refused a moved start and took a LINK. Each old build then refused to start on the newer data.
- **Time zones:** the local time in 598 zones agreed with Python's, except for 13 in Canada, Cuba, Morocco and Western Sahara. The program's zone data is newer (2026f against 2025b), so I didn't count those.
- **Callers:** 500 commands and then a half-close, with and without WATCH, and 100 watchers of 3,200 answers that never read. A route may have two tokens, and an empty or shared one stops the start.
- **Data:** 20 SIGTERMs while eight connections were asking lost no promise. Once failing writes worked again, the server and a watcher carried on with no restart, and the watcher wasn't sent the unsaved promise.
- **Size:** with 64 ranges on every trip of one duty, a DEPART took 0.2 s for 18 trips of 40 stops, and 0.7 s for 200 trips of 3. With every range running to 47:59 on 47 trips, it took 3 s for 100 stops, and 19 s for 500, which no real route has.
