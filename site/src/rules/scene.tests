import ./helpers { early_and_large, hour, late_and_small, reading, seldom_measured }

fn three(blend: Blend) -> Scene {
  Scene([early_and_large(), late_and_small(), seldom_measured()].map(it => Growth(it)), blend)
}

fn figures_at_age(hours: Int) -> List<Figure> {
  aligned = three(fully_aligned)
  frame = aligned.at(aligned.timeline.ages.progress_at(hours * 60))
  frame.tracks.map(track => frame.figure(track))
}

// The first is measured from age -20 to 10, and the second from -20 to 20.
test "at one age, each cap turns into a guess at its own last reading" {
  dots = Figure.dots(reading(60, 45.0))
  expect figures_at_age(-21) == [:cap(none, hour(-1)), :cap(none, hour(49)), dots]
  expect figures_at_age(10) == [:cap(hour(30), none), :cap(hour(80), none), dots]
  expect figures_at_age(15) == [:cap(hour(30), hour(35)), :cap(hour(85), none), dots]
}

test "dots leave the calendar for their latest reading halfway through the slide" {
  (before, after) = (three(500), three(501))
  expect before.figure(before.tracks[2]) == :unseen
  expect after.figure(after.tracks[2]) == :dots(reading(60, 45.0))
}
