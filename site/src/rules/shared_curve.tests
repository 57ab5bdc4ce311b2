import ./helpers { early_and_large, late_and_small, seldom_measured, shriveled, slow }

test "one curve and some dots share nothing" {
  expect find_shared([Growth(early_and_large()), Growth(seldom_measured())]) is none
}

// The slow one misses by 0.088, 0.15, 0.15, 0.088 and 0.035, and the nine other readings by
// nothing.
test "one slow mushroom doesn't bend the curve, but counts as missing it" {
  growths = [early_and_large(), slow(), seldom_measured(), late_and_small()].map(it => Growth(it))
  found = find_shared(growths) else panic("three have curves")
  expect found.shape.opening_minutes().is_near(2400.0, 5.0)
  expect (found.mushrooms, found.readings) == (3, 14)
  expect found.mean_miss.is_near(0.51 / 14.0, 0.0005)
}

test "two mushrooms meet halfway" {
  found = find_shared([Growth(early_and_large()), Growth(slow())]) else panic("both have curves")
  expect found.shape.opening_minutes().is_near(3600.0, 10.0)
}

// Its last two readings are 0.127 and 0.315 of its 80.3 mm short, and the rest miss by 0.02 in all.
test "a shriveled cap doesn't bend the curve, but misses it by its recorded widths" {
  growths = [Growth(early_and_large()), Growth(shriveled())]
  found = find_shared(growths) else panic("both were caught opening")
  expect found.shape.opening_minutes().is_near(2400.0, 10.0)
  expect found.readings == 12 and found.mean_miss.is_near(0.46 / 12.0, 0.001)
}
