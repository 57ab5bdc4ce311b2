import ./helpers { hour, measured, pick_at, picked, reading }

test "readings that are entered out of order are kept in order of time" {
  pip = measured([(20, 30.0), (0, 5.0), (10, 12.5)])
  expect pip.readings == [reading(0, 5.0), reading(10, 12.5), reading(20, 30.0)]
  expect pip.readings[1].millimeters() == 12.5
}

test "a second reading in the same minute is refused" {
  var pip = measured([(0, 5.0)])
  expect pip.record(reading(0, 6.0)) fails Refusal.minute_taken
}

test "a correction can move a reading past another, but not onto it" {
  pip = measured([(0, 5.0), (10, 12.0)])
  moved = pip.corrected(reading(0, 5.0), reading(20, 25.0))
  expect moved.readings == [reading(10, 12.0), reading(20, 25.0)]
  expect pip.corrected(reading(0, 5.0), reading(10, 5.0)) fails Refusal.minute_taken
}

test "saved text is only read if it keeps the rules" {
  saved = json.encode(measured([(0, 5.0), (1, 6.0)]))
  expect json.try_decode<Mushroom>(saved) == measured([(0, 5.0), (1, 6.0)])
  expect json.try_decode<Mushroom>(saved.replace("30024060", "30023000")) is none
  expect json.try_decode<Mushroom>(`{"name":"Pip","tint":0,"readings":[]}`) is none
}

test "a pick may be in the minute of the last reading, but no earlier" {
  var pip = measured([(0, 5.0), (10, 12.0)])
  early = Pick { minute: hour(10) - 1, weight: none }
  expect pip.set_pick(early) fails Refusal.before_last_reading(30_024_600)
  pip.set_pick(pick_at(10))
  expect pip.pick == pick_at(10)
}

test "a reading can be recorded or corrected up to the pick's minute, even an only one" {
  var pip = picked(each(measured([(0, 5.0)]), measured([(0, 5.0), (5, 8.0)])), 10, weight: 3.0)
  late = Reading { minute: hour(10) + 1, width: 9.0 }
  expect pip.record(late) fails Refusal.after_pick(30_024_600)
  expect pip.corrected(reading(0, 5.0), late) fails Refusal.after_pick(30_024_600)
  expect pip.corrected(reading(0, 5.0), reading(10, 9.0)).pick == pick_at(10, weight: 3.0)
  expect pip.record(reading(10, 9.0)) succeeds
}

test "a saved pick is only read if no reading is later" {
  pip = picked(measured([(0, 5.0), (1, 6.0)]), 2, weight: 42.5)
  saved = json.encode(pip)
  expect json.try_decode<Mushroom>(saved) == pip
  expect json.try_decode<Mushroom>(saved.replace("30024120", "30024059")) is none
}
