// Finds the curve that passes closest to some readings, by least squares. For a given fastest
// moment and pace, the best full width has a formula. So only those two are searched for, each
// within limits, and the search can't run away however odd the readings are.
import ./curve { Curve, logistic }
import ./mushroom { Reading }

// A curve has three unknowns, so it can pass through almost any three readings. The fourth is the
// first that can disagree with it.
pub const fewest_readings = 4

// Readings that are still speeding up say almost nothing about the full width, so it's held to
// this many times the widest of them.
const most_growth = 2.5

type Sample { minutes: F64, width: F64 }  // The minutes count from the first reading.
type Trial { full_width: F64, error: F64 }

pub fn fit(readings: [Reading]) -> Curve {
  require readings.size >= fewest_readings

  start = readings[0].minute
  samples = readings.map(it => Sample { minutes: F64(it.minute - start), width: it.millimeters() })
  fastest = minimize(moments_to_try(samples), moment => {
    trial(samples, moment, best_pace(samples, moment)).error
  }).round()

  pace = best_pace(samples, fastest)
  full_width = trial(samples, fastest, pace).full_width
  Curve { full_width, fastest: start + fastest.to_int_clamped(), pace }
}

// These crowd together where the readings do, and reach half of their span beyond each end.
fn moments_to_try(samples: [Sample]) -> List<F64> {
  steps = 16
  last = samples.size - 1
  span = samples[last].minutes
  var moments: List<F64> = [-0.5 * span, -0.2 * span]
  for step in 0..steps {
    (before, after) = (samples[step * last / steps], samples[step * last / steps + 1])
    part = F64(step * last % steps) / F64(steps)
    moments.push(before.minutes + (after.minutes - before.minutes) * part)
  }

  moments + [span, 1.2 * span, 1.5 * span]
}

// A pace may be minutes or days, so this searches by its logarithm.
fn best_pace(samples: [Sample], fastest: F64) -> F64 {
  span = samples[samples.size - 1].minutes
  (low, high) = (min(span / 40.0, 60.0).ln(), (span * 2.0).ln())
  logarithms = List.filled_by(9, step => low + (high - low) * F64(step) / 8.0)
  minimize(logarithms, logarithm => trial(samples, fastest, logarithm.exp()).error).exp()
}

// The best full width for this moment and pace, and the sum of the squared misses that it leaves.
fn trial(samples: [Sample], fastest: F64, pace: F64) -> Trial {
  var widest = 0.0, width_squares = 0.0, products = 0.0, openness_squares = 0.0
  for sample in samples {
    openness = max(logistic((sample.minutes - fastest) / pace), 1e-9)
    widest = max(widest, sample.width)
    width_squares += sample.width * sample.width
    products += sample.width * openness
    openness_squares += openness * openness
  }

  full_width = min(products / openness_squares, widest * most_growth)
  error = width_squares - 2.0 * full_width * products + full_width * full_width * openness_squares
  Trial { full_width, error }
}

// Takes the best of some rising candidates, and then closes in between its two neighbors by
// golden-section search.
fn minimize(candidates: [F64], cost: fn(F64) -> F64) -> F64 {
  costs = candidates.map(candidate => cost(candidate))
  var best = 0
  for place, found in costs {
    if found < costs[best] { best = place }
  }

  var low = candidates[max(best - 1, 0)], high = candidates[min(best + 1, candidates.size - 1)]
  var middle = candidates[best], least = costs[best]
  for _ in 0..18 {
    farther = if high - middle > middle - low { high } else { low }
    probe = middle + (farther - middle) * 0.382
    found = cost(probe)
    if found < least {
      if probe > middle { low = middle } else { high = middle }
      (middle, least) = (probe, found)
    } else if probe > middle {
      high = probe
    } else {
      low = probe
    }
  }

  middle
}
