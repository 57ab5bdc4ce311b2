import random
import ./helpers { hour, measured }
import ./mushroom { Millimeters, Width }

// Reads a curve as a ruler would, to a tenth of a millimeter.
fn read_off(truth: Curve, hours: Int) -> Reading {
  tenths = (truth.width_at(hour(hours)) * 10.0).round().to_int_clamped(1, 10_000)
  Reading { minute: hour(hours), width: Millimeters.units(tenths) }
}

fn squared_misses(found: Curve, readings: [Reading]) -> F64 {
  readings.sum(it => (found.width_at(it.minute) - it.millimeters()).powi(2))
}

// The odds of being open triple every ten hours here, so the pace is 600 / ln 3 = 546 minutes.
test "a curve that was worked out by hand is found" {
  found = fit(measured([(0, 8.0), (10, 20.0), (20, 40.0), (30, 60.0), (40, 72.0)]).readings)
  expect found.fastest == hour(20)
  expect found.full_width.is_near(80.0, 0.05) and found.pace.is_near(546.1, 1.0)
  expect found.top_speed().is_near(2.197, 0.01)
  expect found.opening_minutes().is_near(2400.0, 5.0)
}

test "a curve is found again from readings at uneven times" {
  truth = Curve {
    full_width: each(30.0, 250.0),
    fastest: hour(each(25, 41, 60)),
    pace: each(300.0, 600.0, 900.0),
  }

  found = fit([0, 9, 26, 31, 50, 58, 77].map(hours => read_off(truth, hours)))
  expect (found.fastest - truth.fastest).abs() <= 20
  expect (found.full_width / truth.full_width).is_near(1.0, 0.01)

  // Rounding a small cap's readings moves the best pace itself by over one percent.
  expect (found.pace / truth.pace).is_near(1.0, 0.02)
}

test "one reading that's months late doesn't hide the growth" {
  truth = Curve { full_width: 80.0, fastest: hour(30), pace: 500.0 }
  found = fit([0, 20, 35, 50, 2000].map(hours => read_off(truth, hours)))
  expect (found.fastest - truth.fastest).abs() <= 20 and found.full_width.is_near(80.0, 0.5)
}

// These read 63.1, 67.1, 72 and 74.6 mm.
test "a cap that was found after its fastest moment gets its own curve" {
  truth = Curve { full_width: 80.0, fastest: hour(20), pace: 546.0 }
  found = fit([32, 35, 40, 44].map(hours => read_off(truth, hours)))
  expect found.full_width.is_near(80.0, 0.5)
  expect (found.fastest - truth.fastest).abs() <= 30
}

test "a cap that opened while the grower was away isn't made to jump" {
  away = each(
    measured([
      (-17, 4.1), (17, 107.4), (67, 112.8), (72, 112.8), (77, 113.4), (83, 112.8), (87, 111.9),
    ]),
    measured([
      (-22, 1.1), (17, 55.4), (21, 57.3), (35, 57.9), (422, 57.4), (428, 57.1), (435, 57.5),
      (670, 58.2),
    ]),
  )
  expect (fit(away.readings).fastest - hour(0)).abs() <= 120
}

test "a gap of ten days doesn't pull the curve away from the readings before it" {
  truth = Curve { full_width: 140.0, fastest: hour(24), pace: 300.0 }
  readings = [2, 4, 10, 18, 257, 265, 497].map(hours => read_off(truth, hours))
  expect squared_misses(fit(readings), readings) < 0.02
}

test "a cap that's still doubling isn't promised to be a giant" {
  found = fit(measured([(0, 2.0), (10, 4.0), (20, 8.0), (30, 16.0)]).readings)
  expect 16.0 < found.full_width <= 40.0
}

test "no curve on a plain grid fits rough readings better" (noise: [u8; 6]) {
  truth = Curve { full_width: 60.0, fastest: hour(30), pace: 600.0 }
  readings = List.filled_by(6, place => {
    exact = read_off(truth, place * 12)
    Reading { ..exact, width: exact.width + Millimeters.units(noise[place] % 60) }
  })

  least = squared_misses(fit(readings), readings)
  for full_width in 54..=72 by 2 {
    for hours in 26..=34 {
      for pace in 450..=850 by 50 {
        rival = Curve { full_width: F64(full_width), fastest: hour(hours), pace: F64(pace) }
        expect least <= squared_misses(rival, readings) + 0.01
      }
    }
  }
}

// The first reading is at 2% to 95% of the full width, and each is out by up to a millimeter.
test "whenever a cap is found, its fit is as close as the curve that it really grew by" (
  seed: u32,
) {
  var rng = random.new(seed)
  pace = 300 + rng.below(420)
  truth = Curve { full_width: 40.0 + rng.float() * 160.0, fastest: hour(0), pace: F64(pace) }
  var hours = (rng.below(7 * pace) - 4 * pace) / 60, readings = List<Reading>()
  for _ in 0..4 + rng.below(6) {
    tenths = max(read_off(truth, hours).width.units + rng.below(21) - 10, 1)
    readings.push(Reading { minute: hour(hours), width: Millimeters.units(tenths) })
    hours += 3 + rng.below([5, 5, 5, 48, 400][rng.below(5)])
  }

  widest = readings.map(it => it.millimeters()).max() else panic("there are readings")
  allowed = Curve { ..truth, full_width: min(truth.full_width, widest * 2.5) }
  expect squared_misses(fit(readings), readings) <= squared_misses(allowed, readings) + 0.01
}

test "any readings give a curve that can be drawn" (steps: [(u16, Width); 5]) {
  var minute = hour(0), readings = List<Reading>()
  for (gap, width) in steps {
    minute += Int(gap) + 1
    readings.push(Reading { minute, width })
  }

  found = fit(readings)
  expect 0.0 < found.full_width <= 2500.0
  expect readings.any(it => found.full_width <= it.millimeters() * 2.5)
  expect found.pace > 0.0 and found.pace.is_finite()
}
