import ./helpers { ann, few, picked, shriveled, six, slow, sudden, wee }

test "one curve and some dots share nothing" {
  expect find_shared([Growth(ann()), Growth(few())]) is none
}

// The slow one misses by 0.088, 0.15, 0.15, 0.088 and 0.035, and the nine other readings by
// nothing.
test "one slow mushroom doesn't bend the curve, but counts as missing it" {
  growths = [ann(), slow(), few(), wee()].map(it => Growth(it))
  found = find_shared(growths) else panic("three have curves")
  expect found.typical_cap.opening_minutes().is_near(2400.0, 5.0)
  expect (found.mushrooms, found.readings) == (3, 14)
  expect found.mean_miss.is_near(0.51 / 14.0, 0.0005)
}

test "two mushrooms meet halfway" {
  found = find_shared([Growth(ann()), Growth(slow())]) else panic("both have curves")
  expect found.typical_cap.opening_minutes().is_near(3600.0, 10.0)
}

// Its last two readings are 0.127 and 0.315 of its 80.3 mm short, and the rest miss by 0.02 in all.
test "a shriveled cap doesn't bend the curve, but misses it by its recorded widths" {
  growths = [Growth(ann()), Growth(shriveled())]
  found = find_shared(growths) else panic("both were caught opening")
  expect found.typical_cap.opening_minutes().is_near(2400.0, 10.0)
  expect found.readings == 12 and found.mean_miss.is_near(0.46 / 12.0, 0.001)
}

// The five with curves are 80, 40, 100, 60 and 80 mm wide, and open in 40, 40, 80, 80 and 40 hours.
test "a typical cap has the median width and the median pace" {
  found = find_shared(six().map(it => Growth(it))) else panic("five were caught opening")
  expect found.typical_cap.full_width.is_near(80.0, 0.05)
  expect found.typical_cap.opening_minutes().is_near(2400.0, 5.0)
}

test "a picked cap counts toward the typical one, but one that opened unseen doesn't" {
  growths = [picked(ann(), 40), sudden(), wee()].map(it => Growth(it))
  found = find_shared(growths) else panic("two were caught opening")
  expect found.typical_cap.full_width.is_near(60.0, 0.05)
}
