import ./helpers { ann, few, hour, measured, reading }
import ./mushroom { Millimeters, Width }

test "three readings are dots, and a fourth brings the curve" {
  var cap = few()
  dotted = Growth(cap)
  expect dotted.stretches(hour(0), hour(99)).is_empty()
  expect dotted.figure_at(hour(29)) == :unseen
  expect dotted.figure_at(hour(59)) == :dots(reading(40, 20.0))
  expect dotted.figure_at(hour(99)) == :dots(reading(60, 45.0))
  cap.record(reading(80, 50.0))
  expect Growth(cap).figure_at(hour(59)) == :cap(hour(59), none)
  expect Growth(cap).has_leveled_off()
}

test "a cap that never widened gets no curve" {
  expect Growth(measured([(0, 50.0), (5, 50.0), (9, 48.0), (20, 50.0)])).curve is none
}

test "growth is measured from the first reading, to any later one" {
  expect Growth(measured([(0, 50.0), (5, 40.0), (9, 55.0), (20, 55.0)])).curve is none
  expect Growth(measured([(0, 50.0), (5, 55.1), (9, 50.0), (20, 50.0)])).curve is not none
}

test "nothing is solid or dotted until the minute of the first reading" {
  fitted = Growth(ann())
  expect fitted.figure_at(hour(0) - 1) == :cap(none, hour(0) - 1)
  expect fitted.figure_at(hour(0)) == :cap(hour(0), none)
  dotted = Growth(few())
  expect dotted.figure_at(hour(30) - 1) == :unseen
  expect dotted.figure_at(hour(30)) == :dots(reading(30, 5.0))
}

test "the guess begins the minute after the last reading" {
  fitted = Growth(ann())
  expect fitted.figure_at(hour(-1)) == :cap(none, hour(-1))
  expect fitted.figure_at(hour(30)) == :cap(hour(30), none)
  expect fitted.figure_at(hour(30) + 1) == :cap(hour(30), hour(30) + 1)
  expect fitted.stretches(hour(-5), hour(50)).map(it => it.ink) == [Ink.guess, Ink.solid, Ink.guess]
  expect fitted.has_fastest_between_readings() and not fitted.has_leveled_off()
}

test "a cap that's still speeding up has yet to show its fastest moment" {
  young = Growth(measured([(0, 2.0), (10, 4.0), (20, 8.0), (30, 16.0)]))
  expect young.curve is not none and not young.has_fastest_between_readings()
}

// Its readings run from hour 0 to hour 30, and the last is 60 mm.
fn with_curve(full_width: F64, fastest: Int) -> Growth {
  Growth { mushroom: ann(), curve: Curve { full_width, fastest, pace: 1000.0 } }
}

// Nine tenths comes ln 9 paces after the fastest moment, which is 2197.2 minutes.
test "leveling off goes by the curve, to the minute, and not by the last reading's width" {
  expect with_curve(80.0, hour(30) - 2198).has_leveled_off()
  expect not with_curve(60.0, hour(30) - 2197).has_leveled_off()
}

test "a fastest moment is known from the first reading's minute to the last's" {
  known = [hour(0) - 1, hour(0), hour(30), hour(30) + 1].map(
    fastest => with_curve(80.0, fastest).has_fastest_between_readings()
  )
  expect known == [false, true, true, false]
}

// The cap is read hourly, and has a full width of 80 mm.
fn is_caught(widths: [Width]) -> Bool {
  hourly = measured(List.filled_by(widths.size, hours => (hours, widths[hours])))
  to_eighty = Curve { full_width: 80.0, fastest: hour(1), pace: 30.0 }
  Growth { mushroom: hourly, curve: to_eighty }.was_caught_opening()
}

test is_caught {
  [8.0, 72.0, 80.0, 80.0]  => true
  [7.9, 72.0, 80.0, 80.0]  => false
  [8.0, 72.1, 80.0, 80.0]  => false
  [2.0, 4.0, 20.0, 40.0]   => true   // The widest counts.
  [4.0, 20.0, 80.0, 60.0]  => false  // What comes after it doesn't.
  [2.0, 4.0, 40.0, 40.0]   => false  // Of equals, the earliest is the widest.
  [20.0, 80.0, 60.0, 80.0] => false
}

// Each lies on a curve that's at a tenth at hour 0, and at nine tenths at hour 40.
test "readings at just a tenth and nine tenths count, though the fit is never exact" {
  (tenth, nine_tenths, full): (Width, Width, Width) =
    each((1.0, 9.0, 10.0), (8.0, 72.0, 80.0), (25.0, 225.0, 250.0))
  exact = measured([(0, tenth), (40, nine_tenths), (120, full), (140, full)])
  expect Growth(exact).was_caught_opening()
}

test "however a cap shrivels, it has the curve of one that held its width" (later: [(u8, u16); 3]) {
  var dried = measured([(10, 20.0), (30, 60.0), (70, 80.0)])
  var held = copy dried.readings
  for (gap, loss) in later {
    minute = dried.last().minute + (Int(gap) + 1) * 60
    dried.record(Reading { minute, width: Millimeters.units(800 - loss % 800) })
    held.push(Reading { minute, width: 80.0 })
    found = Growth(dried).curve else panic("it has four readings, and has grown")
    expect found == fit(held) and found.full_width.is_near(80.0, 0.5)
  }
}
