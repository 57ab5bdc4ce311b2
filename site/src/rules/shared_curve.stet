// The one curve that a patch's mushrooms share, once their clocks and sizes are set aside.
import ./curve { Curve }
import ./growth { Growth }

pub data SharedCurve {
  shape: Curve,  // It's fastest at minute 0, and levels off at 1.
  mushrooms: Size,
  readings: Size,
  mean_miss: F64,  // How far those readings are from it, as a share of their cap's full width.
}

// It has the median pace, so that one odd mushroom can't bend it. It takes two to share a curve.
pub fn find_shared(growths: [Growth]) -> SharedCurve? {
  paces = growths.filter_map(growth => growth.curve?.pace).sorted()
  if paces.size < 2 { return none }
  pace = (paces[(paces.size - 1) / 2] + paces[paces.size / 2]) / 2.0
  shape = Curve { full_width: 1.0, fastest: 0, pace }
  all_misses = growths.flat_map(growth => misses(growth, shape))
  readings = all_misses.size
  SharedCurve {
    shape,
    mushrooms: paces.size,
    readings,
    mean_miss: all_misses.sum() / F64(readings),
  }
}

fn misses(growth: Growth, shape: Curve) -> List<F64> {
  own = growth.curve else return []
  growth.mushroom.readings.map(reading => {
    (reading.millimeters() / own.full_width - shape.width_at(reading.minute - own.fastest)).abs()
  })
}
