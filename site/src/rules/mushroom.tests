import ./helpers { measured, reading }

test "readings that are entered out of order are kept in order of time" {
  pip = measured([(20, 30.0), (0, 5.0), (10, 12.5)])
  expect pip.readings == [reading(0, 5.0), reading(10, 12.5), reading(20, 30.0)]
  expect pip.readings[1].millimeters() == 12.5
}

test "a second reading in the same minute is refused" {
  var pip = measured([(0, 5.0)])
  expect pip.record(reading(0, 6.0)) fails Refusal.minute_taken
}

test "a correction can move a reading past another, but not onto it" {
  pip = measured([(0, 5.0), (10, 12.0)])
  moved = pip.corrected(reading(0, 5.0), reading(20, 25.0))
  expect moved.readings == [reading(10, 12.0), reading(20, 25.0)]
  expect pip.corrected(reading(0, 5.0), reading(10, 5.0)) fails Refusal.minute_taken
}

test "saved text is only read if it keeps the rules" {
  saved = json.encode(measured([(0, 5.0), (1, 6.0)]))
  expect json.try_decode<Mushroom>(saved) == measured([(0, 5.0), (1, 6.0)])
  expect json.try_decode<Mushroom>(saved.replace("30024060", "30023000")) is none
  expect json.try_decode<Mushroom>(`{"name":"Pip","tint":0,"readings":[]}`) is none
}
