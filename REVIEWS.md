# Reviews

## 2027-01-08, after STAY (d5f60cb)
I found one small bug, in WATCH. I found no lost promise, early departure or panic. The examples use the sample timetable, with T and U for the 09:10 and 10:10 trips.

### Bug: WATCH can miss a change, and leave a route with an offer that's gone
**Input,** on tomorrow's T. Red uses one connection for all of it.
1. Red sends `WATCH`.
2. Green sends `ASK T station g1 3 09:43`, and gets `PROMISE 09:43`.
3. Red sends `ASK T market r1 33 09:36`, and gets `DECLINE promise stop=station`, as a reply and then as an UPDATE.
4. Red sends `ASK T market r1 33 09:26-09:36`. Without waiting for its reply, green sends `ASK T station g2 2 09:41`.

Red gets `OFFER 09:27 saves=318 costs=84`, and green gets `PROMISE 09:41`, which rules that offer out.

**The right answer:** red is then sent `UPDATE T market r1 DECLINE promise stop=station`. README.md says that WATCH sends "the route's answers, and each change to them", and red's answer has changed since it was last told.

**What it did:** in 12 of 1,200 tries on the built server, red was sent nothing, so the last that it heard was the OFFER. Nothing came after 5 s, or after a further COUNT on the trip. Meanwhile a new WATCH on another connection listed the DECLINE, and `ACCEPT T market r1 09:27` got `ERR offer`. To try again, have green send `CANCEL T station g2`, and go back to step 3.

No promise is at risk, since an offer reserves nothing.

### For the owner to decide
README.md or NOTES.md names each of these gaps. I saw each one happen, and each could hurt a rider.
1. **A STAY and then an earlier DEPARTED can make the bus late for an older promise.** Green holds 09:41 at station, and red's `ASK T school r1 1 09:36` is refused. The bus gets `GO 09:20` at market. At 09:29 it sends `STAY T market`, and then `DEPARTED T market 09:21` to correct the time. Red now holds 09:36, and PLAN leaves station at 09:45. The same happens with no STAY, if any ASK comes at 09:27 while the bus has no signal. Should a wait that only looked free stand?
2. **A STAY can revive an estimate that its route has since corrected.** Red's `ASK T market r1 1 09:27` is declined, and the bus gets `GO 09:20`. Red corrects it to 09:50, and gets `LEFT`. After a STAY at 09:26, the bus gets `WAIT 09:27`, for a rider who isn't coming. The ticket asks for this.
3. **A report that's sent again undoes a STAY.** After `DEPARTED T depot 09:10`, `STAY T depot` and the same DEPARTED, an ASK there gets `LEFT 09:10`. README.md also calls it safe to send any change again after no reply, which holds only until the bus sends STAY.
4. **STAY gets `ERR order` once the next stop has been left,** where the ticket says `OK`. This is the open question in NOTES.md. The refusal looks right to me.
5. **A saved trip still counts on a later bus that has been withdrawn.** Link T to U, and restart without the 10:40 start. `ASK U market r1 2 10:27` gets `DECLINE cost saves=46 costs=96`, though U is now the last bus. Without the link it gets `PROMISE 10:27`. README.md advises linking early, so this is the usual case.
6. **A changed time zone breaks promises without warning.** With 09:14 promised at depot, a restart in Asia/Tokyo gave `GO 14:26` at 05:26 London time. It could be refused, as a moved start is.
7. **LINK can make the bus late for a promise.** With 10:11 promised at U's depot and 09:55 at T's station, `LINK T U 15` gets a plain `OK`, and U then leaves at 10:20.
8. **Only RELEASE shortens a promise, and the shorter time isn't protected.** Green holds 09:45 at station, and red then gets 09:28 at market. Green asks for 09:41, releases the rest and is told `PROMISE 09:41`, but the bus leaves at 09:44. If red asks again for 09:15 and doesn't release, the bus still waits until 09:28.

One more isn't written down: **a start that fails because its port is in use has already taken the new timetable.** After one with T's start moved, going back to the old timetable finds T's link and counts gone.

### What I tried, and found sound
- **Input:** far and malformed dates, huge and signed numbers, bad UTF-8, lines of 1,024 and 1,025 bytes, CRLF, a line cut short, pipelined commands, and misspelled keys in the timetable.
- **Callers:** 30 wrong tokens and then a right one, connections that were quiet for 75 s, and an UPDATE in the middle of a line.
- **Random days:** about 48,000 commands of every kind on 125 random timetables, with 747 kills and restarts, most of them with another timetable. No GO came before the timetable or a promise that had been told, and a watcher always agreed with a new WATCH. These commands came one at a time.
- **Data:** ten kills while two routes were asking lost no promise. A journal that's cut short or missing stops the start, and so does a second server on the same folder. A folder that's replaced while in use gives `ERR down`, and one behind a link works.
- **Size:** with 64 requests on every trip, a LINK that made a whole duty late took 0.5 s for 24 trips of 100 stops, and 7.5 s for 90 trips of 60.
