// Chooses the round numbers that rulers and axes are marked with.

// The first of 1, 2, 5, 10, 20, 50 and so on that's at least `least`.
pub fn round_step(least: F64) -> F64 {
  var power = 1.0
  while power * 5.0 < least { power *= 10.0 }
  if power >= least { power } else if power * 2.0 >= least { power * 2.0 } else { power * 5.0 }
}

expect [0.04, 2.0, 2.1, 6.0, 38.0].map(round_step) == [1.0, 2.0, 5.0, 10.0, 50.0]
