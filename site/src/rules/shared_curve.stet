// The one curve that a patch's mushrooms share, once their clocks and sizes are set aside.
import ./curve { Curve }
import ./growth { Growth }

pub data SharedCurve {
  typical_cap: Curve,  // It has the caps' median full width and pace, and is fastest at minute 0.
  mushrooms: Size,
  readings: Size,
  mean_miss: F64,  // How far those readings are from it, as a share of their cap's full width.
}

// It takes two caps that were caught opening to share a curve.
pub fn find_shared(growths: [Growth]) -> SharedCurve? {
  spec counted = growths.filter(it => it.was_caught_opening())
  claim (result is none) == (counted.size < 2)
  claim if result is some(shared) { shared.mushrooms == counted.size }

  shared_by(growths.filter(it => it.was_caught_opening()))
}

// A cap that wasn't caught opening never changes the shared curve or its figures, wherever it's
// listed.
pub proof fn only_caught_caps_count(growths: [Growth], place: Size) {
  require place < growths.size, not growths[place].was_caught_opening()

  spec others = growths[..place] + growths[place + 1..]
  claim identical(find_shared(growths), find_shared(others))
}

// How many caps have a curve of their own, but no part in the shared one.
pub fn count_left_out(growths: [Growth]) -> Size {
  growths.count(it => it.curve is not none and not it.was_caught_opening())
}

// It has the median pace, so that one odd mushroom can't bend it.
fn shared_by(growths: [Growth]) -> SharedCurve? {
  paces = growths.filter_map(growth => growth.curve?.pace)
  if paces.size < 2 { return none }
  full_width = median(growths.filter_map(growth => growth.curve?.full_width))
  typical_cap = Curve { full_width, fastest: 0, pace: median(paces) }
  all_misses = growths.flat_map(growth => misses(growth, typical_cap))
  readings = all_misses.size
  SharedCurve {
    typical_cap,
    mushrooms: paces.size,
    readings,
    mean_miss: all_misses.sum() / F64(readings),
  }
}

fn median(values: [F64]) -> F64 {
  rising = values.sorted()
  (rising[(rising.size - 1) / 2] + rising[rising.size / 2]) / 2.0
}

fn misses(growth: Growth, typical: Curve) -> List<F64> {
  own = growth.curve else return []
  growth.mushroom.readings.map(reading => {
    openness = reading.millimeters() / own.full_width
    (openness - typical.openness_at(reading.minute - own.fastest)).abs()
  })
}
