import ./commands { Session }
import ./replies
import ./samples { clock, estimate, trip_at }

const timetable_file: [u8] = embed "../timetable.json"

pub fn empty() -> State { State {} }

// Only another build could have saved such a zone, so this can't be tested through main.
test "a time zone on record that this build doesn't know counts as none" {
  sample = timetable.read(timetable_file.utf8_lossy())
  (id, moment) = (trip_at(clock("09:10")), Clock.now())  // A test starts at 09:00 on that day.
  red = Session { timetable: sample, route: "red" }
  bus = Session { timetable: sample, route: "blue" }
  var state = empty()
  reply = red.apply(edit state, moment, id, "depot", :ask("r1", estimate(8, "09:14")))
  expect replies.for_change(reply) == "PROMISE 09:14"

  state.timetable.put("taken", TimetableFile { ..sample.file, zone: "Europe/Lisbon" })
  expect state.adopt(sample, moment) fails :changes_zone(_)

  state.timetable.put("taken", TimetableFile { ..sample.file, zone: "Europe/Atlantis" })
  state.adopt(sample, moment)
  expect state.last_taken() == sample.file
  expect replies.for_change(bus.apply(edit state, moment, id, "depot", :depart)) == "WAIT 09:14"
}
