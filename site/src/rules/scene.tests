import ./helpers { ann, few, hour, picked, reading, wee }
import ./mushroom { Mushroom }

fn three(blend: Blend) -> Scene { Scene([ann(), wee(), few()].map(it => Growth(it)), blend) }

fn figures_at_age(hours: Int) -> List<Figure> {
  aligned = three(fully_aligned)
  frame = aligned.at(aligned.timeline.ages.progress_at(hours * 60))
  frame.tracks.map(track => frame.figure(track))
}

// The first is measured from age -20 to 10, and the second from -20 to 20.
test "at one age, each cap turns into a guess at its own last reading" {
  dots = Figure.dots(reading(60, 45.0))
  expect figures_at_age(-21) == [:cap(none, hour(-1)), :cap(none, hour(49)), dots]
  expect figures_at_age(10) == [:cap(hour(30), none), :cap(hour(80), none), dots]
  expect figures_at_age(15) == [:cap(hour(30), hour(35)), :cap(hour(85), none), dots]
}

test "dots leave the calendar for their latest reading halfway through the slide" {
  (before, after) = (three(500), three(501))
  expect before.figure(before.tracks[2]) == :unseen
  expect after.figure(after.tracks[2]) == :dots(reading(60, 45.0))
}

fn caption_at(shown: Growth, minute: Int) -> Text {
  calendar = Scene([shown], 0)
  frame = calendar.at(calendar.timeline.calendar.progress_at(minute))
  frame.caption(frame.tracks[0])
}

test "a cap is a guess up to the minute of its pick, and a stump from the next" {
  cut = Growth(picked(ann(), 35))
  expect [hour(30), hour(35), hour(35) + 1].map(it => caption_at(cut, it))
    == ["60 mm", "maybe 67 mm", "picked"]
  dots = Growth(picked(few(), 60))
  expect [hour(60), hour(60) + 1].map(it => caption_at(dots, it)) == ["read 45 mm", "picked"]
}

test "a line that's picked at its last reading has no guess after it" {
  frame = Scene([Growth(picked(ann(), 30))], 0)
  expect frame.stretches(frame.tracks[0]).last()
    == Stretch { from: hour(0), to: hour(30), ink: :solid }
}

fn at_one_age(cap: Mushroom, percent: Int) -> Scene {
  Scene([Growth(cap), Growth(wee())], fully_aligned).at(F64(percent % 101) / 100.0)
}

test "at one age, no pick changes what's drawn" (wait: u8, percent: u8) {
  cap = each(ann(), few())
  (standing, cut) = (at_one_age(cap, percent), at_one_age(picked(cap, 60 + Int(wait)), percent))
  (was, now) = (standing.tracks[0], cut.tracks[0])
  expect (now.span, now.dots, now.scale) == (was.span, was.dots, was.scale)
  expect cut.figure(now) == standing.figure(was) and cut.stretches(now) == standing.stretches(was)
}
