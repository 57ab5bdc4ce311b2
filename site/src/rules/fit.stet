// Finds the curve that passes closest to some readings, by least squares. For a given fastest
// moment and pace, the best full width has a formula. So only those two are searched for, each
// within limits, and the search can't run away however odd the readings are.
import ./curve { Curve, logistic }
import ./mushroom { Reading }

// A curve has three unknowns, so it can pass through almost any three readings. The fourth is the
// first that can disagree with it.
pub const fewest_readings = 4

// Readings that are still speeding up say almost nothing about the full width, so it's held to
// this many times the widest of them.
const most_growth = 2.5

// A cap may be found this many minutes after its fastest moment. Looking much further back would
// let the ruler's slips on a full-grown cap stretch the whole calendar.
const look_back = 48.0 * 60.0

type Sample { minutes: F64, width: F64 }  // The minutes count from the first reading.
type Trial { full_width: F64, error: F64 }

pub fn fit(readings: [Reading]) -> Curve {
  require readings.size >= fewest_readings

  start = readings[0].minute
  samples = readings.map(it => Sample { minutes: F64(it.minute - start), width: it.millimeters() })

  // The pace is the outer search, since one early moment can suit both a quick cap that's nearly
  // level and a slow one that's half open.
  pace = minimize(log_paces_to_try(samples), log_pace => {
    trial(samples, best_moment(samples, log_pace.exp()), log_pace.exp()).error
  }).exp()

  fastest = best_moment(samples, pace)
  full_width = trial(samples, fastest, pace).full_width
  Curve { full_width, fastest: start + fastest.to_int_clamped(), pace }
}

// A pace may be minutes or days, so it's searched for by its logarithm.
fn log_paces_to_try(samples: [Sample]) -> List<F64> {
  span = samples[samples.size - 1].minutes
  (low, high) = (min(span / 40.0, 60.0).ln(), (span * 2.0).ln())
  List.filled_by(33, step => low + (high - low) * F64(step) / 32.0)
}

fn best_moment(samples: [Sample], pace: F64) -> F64 {
  minimize(moments_to_try(samples, pace), moment => trial(samples, moment, pace).error).round()
}

// These keep near the readings. Deep in a long gap, every moment fits alike, and a search that
// began there couldn't tell which way to go.
fn moments_to_try(samples: [Sample], pace: F64) -> List<F64> {
  span = samples[samples.size - 1].minutes
  (earliest, latest) = (-look_back.clamp(0.5 * span, 4.0 * span), 1.5 * span)
  var moments: List<F64> = [earliest]
  for sample in samples {
    for paces in -4..=4 by 2 {
      moment = sample.minutes + F64(paces) * pace
      if moments[moments.size - 1] + pace < moment < latest { moments.push(moment) }
    }
  }

  moments + [latest]
}

// The best full width for this moment and pace, and the sum of the squared misses that it leaves.
fn trial(samples: [Sample], fastest: F64, pace: F64) -> Trial {
  var widest = 0.0, width_squares = 0.0, products = 0.0, openness_squares = 0.0
  for sample in samples {
    openness = max(logistic((sample.minutes - fastest) / pace), 1e-9)
    widest = max(widest, sample.width)
    width_squares += sample.width * sample.width
    products += sample.width * openness
    openness_squares += openness * openness
  }

  full_width = min(products / openness_squares, widest * most_growth)
  error = width_squares - 2.0 * full_width * products + full_width * full_width * openness_squares
  Trial { full_width, error }
}

// Takes the best of some rising candidates, and then closes in between its two neighbors by
// golden-section search.
fn minimize(candidates: [F64], cost: fn(F64) -> F64) -> F64 {
  costs = candidates.map(candidate => cost(candidate))
  var best = 0
  for place, found in costs {
    if found < costs[best] { best = place }
  }

  var low = candidates[max(best - 1, 0)], high = candidates[min(best + 1, candidates.size - 1)]
  var middle = candidates[best], least = costs[best]
  for _ in 0..18 {
    farther = if high - middle > middle - low { high } else { low }
    probe = middle + (farther - middle) * 0.382
    found = cost(probe)
    if found < least {
      if probe > middle { low = middle } else { high = middle }
      (middle, least) = (probe, found)
    } else if probe > middle {
      high = probe
    } else {
      low = probe
    }
  }

  middle
}
