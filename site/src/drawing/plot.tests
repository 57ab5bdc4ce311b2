import ../rules/curve { Curve }
import ../rules/growth { Growth }
import ../rules/helpers { ann, few, hour, slow, wee }
import ../rules/mushroom { Mushroom, Width }
import ../rules/ripening { still_to_pick }
import ../rules/timeline { Blend, fully_aligned }

// Halfway, the chart spans 99 hours in 990 pixels, and is 200 high above a shelf of 11. The second
// mushroom's window starts at hour 8, and the third's at hour -4.5.
test "halfway through the slide, the dots are where they were worked out by hand" {
  growths = [ann(), wee(), few()].map(it => Growth(it))
  halfway = Scene(growths, 500)
  chart = Plot(1082.0, 251.0, halfway)
  for (place, x, y) in [(1, 688.0, 139.0), (2, 713.0, 161.05)] {
    track = halfway.tracks[place]
    point = chart.place(halfway, track, track.dots[2])
    expect point.x.is_near(x, 0.01) and point.y.is_near(y, 0.2)
  }
}

fn odd_cap(steps: [(u16, Width)]) -> Growth {
  var odd = Mushroom("Odd", 1, Reading { minute: hour(0), width: steps[0].1 })
  for (gap, width) in steps[1..] {
    odd.record(Reading { minute: odd.last().minute + Int(gap) + 1, width })
  }

  Growth(odd)
}

test "any readings stay between the chart's top and its shelf" (
  steps: [(u16, Width); 6],
  count: u8,
  blend: Blend,
) {
  frame = Scene([odd_cap(steps[..1 + count % 6]), Growth(ann())], blend)
  chart = Plot(800.0, 250.0, frame)
  for track in frame.tracks {
    for dot in track.dots { expect 13.999 <= chart.place(frame, track, dot).y <= 224.0 }
  }
}

// The widest reading is 45 mm, and the ready width is 80.
test "the chart makes room for a ready width, and has given it all back at one age" {
  growths = [Growth(few()), Growth(wee())]
  caps = still_to_pick(growths, Growth(slow()).curve)
  expect Plot(800.0, 250.0, Scene(growths, 0, to_pick: caps)).top_level.is_near(80.0 / 45.0, 0.002)
  (marked, plain) = (Scene(growths, fully_aligned, to_pick: caps), Scene(growths, fully_aligned))
  expect Plot(800.0, 250.0, marked) == Plot(800.0, 250.0, plain) and marked.tracks == plain.tracks
}

test "any cap's diamond is on the chart, and on its line if it has one" (
  steps: [(u16, Width); 6],
  count: u8,
  usual: Width,
  slowness: u16,
) {
  odd = odd_cap(steps[..1 + count % 6])
  typical = Curve { full_width: F64(usual.units) / 4.0, fastest: 0, pace: F64(slowness) + 0.1 }
  frame = Scene([odd], 0, to_pick: still_to_pick([odd], typical))
  chart = Plot(800.0, 250.0, frame)
  for cap in frame.diamonds() {
    point = chart.place_diamond(frame, cap)
    expect 68.0 <= point.x <= 776.0 and 13.999 <= point.y <= 224.0
    if odd.curve is some(curve) {
      expect curve.width_at(cap.ready_at - 1) <= cap.ready_width <= curve.width_at(cap.ready_at + 1)
    }
  }
}
