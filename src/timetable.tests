import random
import ./forecast { Wait }
import ./request { Estimate }
import ./samples { red }
import ./weighing { Balance }

const sample = """
  \{"route": "blue", "zone": "America/New_York", "starts": ["09:00", "09:45"], "stops": [
    \{"name": "depot", "minutes": 0, "alighting": 0},
    \{"name": "market", "minutes": 10, "slack": 2, "alighting": 3},
    \{"name": "school", "minutes": 20, "alighting": 5}]}
  """

pub fn read(text: Str) -> Timetable { from_file(json.decode<TimetableFile>(text)) }

fn minute_of(day: Str, moment: Str) -> Now? {
  read(sample).minute_of(try time.Date.read(day), try time.parse(moment))
}

test "a trip has its stops' times, and the gap to the next bus" {
  timetable = read(sample)
  expect timetable.trip(540).stops.map(stop => stop.scheduled) == [540, 550, 560]
  expect timetable.trip(540).headways == Headways { later: [45], after_last: 60 }
  expect timetable.trip(585).headways == Headways { later: [], after_last: 60 }
  expect timetable.trip(541) fails :trip
}

test "however late the bus is, a rider is saved the time until one they could catch" (seed: u64) {
  var rng = random.new(seed), starts: List<Minute> = [540]
  for _ in 0..rng.below(5) { starts.push(starts[starts.size - 1] + 1 + rng.below(30)) }
  timetable = Timetable { ..read(sample), starts }
  start = starts[rng.below(starts.size)]
  var duty = samples.unlinked(timetable.trip(start))
  for at in 0..duty.stops.size { duty.recount(at, 0) }

  // The bus is about to leave the depot, and the rider is a minute away.
  now = start + rng.below(120)
  until = now + 1
  duty.ask(0, red, Estimate { riders: 1, first: until, last: until })
  otherwise =
    starts.first_where(other => other >= until) else (now + timetable.file.last_bus_minutes)
  balance = Balance { saved: otherwise - until, cost: 0 }
  expect duty.scales(now).weigh(Wait { at: 0, until })
    == if balance.saved > 0 { :allowed(balance) } else { :refused(:costs_too_much(balance)) }
}

test "a timetable that makes no sense is refused" {
  (right, wrong) = each(
    ("New_York", "Nowhere"),
    ("09:45", "9:45"),
    ("09:45", "09:00"),
    ("09:45", "47:40"),
    (`"09:00", "09:45"`, ""),
    ("school", "depot"),
    (`"minutes": 20`, `"minutes": 9`),
    (`"slack": 2`, `"slack": 11`),
  )
  expect read(sample.replace(right, wrong)) fails error.Error { .. }
}

test "times are local, even on a day when the clocks change" {
  expect minute_of("2027-03-13", "2027-03-13T13:59:59.999Z") == 539
  expect minute_of("2027-03-13", "2027-03-13T14:00:00Z") == 540
  expect minute_of("2027-03-14", "2027-03-14T13:00:00Z") == 540
  expect minute_of("2027-11-07", "2027-11-07T14:00:00Z") == 540
}

test "a service day is open from the day before to the day after" {
  expect minute_of("2027-01-10", "2027-01-09T04:59:59Z") is none
  expect minute_of("2027-01-10", "2027-01-09T05:00:00Z") == -1440
  expect minute_of("2027-01-10", "2027-01-12T04:59:59Z") == 2879
  expect minute_of("2027-01-10", "2027-01-12T05:00:00Z") is none
}

test "a day is over from the moment that it closes" {
  day = time.Date { year: 2027, month: 1, day: 10 }
  (text, is_over) = each(
    ("2027-01-01T00:00:00Z", false),
    ("2027-01-12T04:59:59Z", false),
    ("2027-01-12T05:00:00Z", true),
  )
  moment = time.parse(text) else panic("that isn't a time")
  expect read(sample).is_over(day, moment) == is_over
}
