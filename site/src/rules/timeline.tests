import ./helpers { ann, few, hour, measured, wee }
import ./ripening { still_to_pick }

fn three() -> List<Growth> { [Growth(ann()), Growth(wee()), Growth(few())] }

// Four paces are 36.4 hours, and the fastest moments are at hours 20 and 70.
test "the timeline reaches four paces each side of the fastest moments" {
  timeline = Timeline(three())
  expect timeline.calendar == Span { start: hour(-17), length: 124 * 60 }
  expect timeline.ages == Span { start: -37 * 60, length: 74 * 60 }
  expect timeline.cap_room.is_near(80.0, 0.1)
}

test "two mushrooms that grew alike have their dots in the same places at one age" {
  timeline = Timeline(three())
  large = timeline.track(three()[0], fully_aligned)
  small = timeline.track(three()[1], fully_aligned)
  for place, openness in [0.1, 0.25, 0.5, 0.75] {
    expect large.dots[place].offset == (17 + place * 10) * 60
    expect small.dots[place].offset == large.dots[place].offset
    expect (large.dots[place].reading.millimeters() * large.scale).is_near(openness, 0.002)
    expect (small.dots[place].reading.millimeters() * small.scale).is_near(openness, 0.002)
  }
}

test "every dot stays in view all through the slide" {
  growths = three()
  timeline = Timeline(growths)
  for blend in 0..=fully_aligned {
    for growth in growths {
      track = timeline.track(growth, blend)
      expect track.dots.all(dot => 0 <= dot.offset <= track.span.length)
    }
  }
}

test "an empty patch has a timeline too" {
  expect Timeline([]).calendar.length == 60 and Timeline([]).cap_room == 40.0
}

// From 8 mm, a typical cap of 80 takes 32.6 hours to reach 64.
test "a young cap's ready time and width stretch the chart, but not the ages or the caps' scale" {
  young = [Growth(measured([(100, 8.0)]))]
  timeline = Timeline(young, to_pick: still_to_pick(young, Growth(ann()).curve))
  expect timeline.calendar == Span { start: hour(100), length: 33 * 60 }
  expect timeline.chart_room.is_near(64.0, 0.05)
  expect timeline.cap_room == 40.0 and timeline.ages == Timeline(young).ages
}

test "the calendar reaches a slow cap's ready time, though it was only watched briefly" {
  brief = [Growth(measured([(0, 20.0), (5, 22.0), (10, 24.0), (15, 26.0)]))]
  caps = still_to_pick(brief, none)
  expect Timeline(brief).calendar.end() < caps[0].ready_at
  expect 0 < Timeline(brief, to_pick: caps).calendar.end() - caps[0].ready_at <= 60
}
