// Where things go on the chart.
import ../rules/mushroom { Reading }
import ../rules/ripening { Ripening }
import ../rules/scene { Scene }
import ../rules/timeline { Dot, Track, share }

pub data Point { x: F64, y: F64 }

pub data Plot {
  left: F64,
  right: F64,
  top: F64,
  bottom: F64,
  top_level: F64,  // A cap's room is level 1. A reading or a ready width can take this higher.
  shelf: F64,      // The height of the strip below the curves, for the dots that can't be aligned.
}

pub fn Plot.new(width: F64, height: F64, scene: Scene) -> Plot {
  has_strays = scene.tracks.any(track => track.growth.curve is none)
  shelf = if has_strays { 22.0 * share(scene.blend) } else { 0.0 }
  levels =
    scene.tracks.flat_map(track => track.dots.map(dot => dot.reading.millimeters() * track.scale))

  // The room that's made for ready widths is given back as the patch slides to one age.
  headroom =
    (scene.timeline.chart_room / scene.timeline.cap_room - 1.0) * (1.0 - share(scene.blend))
  top_level = max(levels.max() else 1.0, 1.0 + headroom)
  Plot {
    left: 68.0,
    right: width - 24.0,
    top: 14.0,
    bottom: height - 26.0 - shelf,
    top_level,
    shelf,
  }
}

pub fn Plot.width(self) -> F64 { max(@right - @left, 1.0) }

pub fn Plot.x(self, progress: F64) -> F64 { @left + progress * @width() }

pub fn Plot.progress_at(self, x: F64) -> F64 { (x - @left) / @width() }

pub fn Plot.y(self, level: F64) -> F64 { @bottom - level / @top_level * (@bottom - @top) }

pub fn Plot.place(self, scene: Scene, track: Track, dot: Dot) -> Point {
  proved require track.dots.has(dot)

  // A dot is at its recorded time, on the same clock as its mushroom's curve.
  claim identical(result.x, @x(track.span.progress_at(dot.reading.minute)))

  // It's at its recorded width too, unless it has no curve and has left for the shelf.
  spec height = @y(dot.reading.millimeters() * track.scale)
  claim if track.growth.curve is not none or scene.blend == 0 { identical(result.y, height) }

  x = @x(F64(dot.offset) / F64(track.span.length))
  y = @y(dot.reading.millimeters() * track.scale)
  if track.growth.curve is not none or scene.blend == 0 { return Point { x, y } }
  Point { x, y: y + (@bottom + @shelf * 0.6 - y) * share(scene.blend) }
}

// All through the slide, a mushroom's dots are on the chart, from left to right in order of time.
// Floats round, so this is for a chart of up to 100,000 pixels and 190,000 years.
pub proof fn dots_keep_order(plot: Plot, scene: Scene, place: Size, earlier: Size, later: Size) {
  require place < scene.tracks.size, earlier < later < scene.tracks[place].dots.size
  require 0.0 <= plot.left <= 100.0, 1.0 <= plot.width() <= 100_000.0
  require scene.tracks[place].span.length <= 100_000_000_000

  spec track = scene.tracks[place]
  spec from = plot.place(scene, track, track.dots[earlier]).x
  spec to = plot.place(scene, track, track.dots[later]).x
  claim from < to
  claim plot.left <= from
  claim to <= plot.left + plot.width() + 0.001

  rounding_keeps_order(
    plot,
    track.dots[earlier].offset,
    track.dots[later].offset,
    track.span.length,
  )
}

proof fn rounding_keeps_order(plot: Plot, earlier: Int, later: Int, length: Int) {
  require 0.0 <= plot.left <= 100.0, 1.0 <= plot.width() <= 100_000.0
  require 0 <= earlier < later <= length <= 100_000_000_000

  spec from = F64(earlier) / F64(length)
  spec to = F64(later) / F64(length)
  claim plot.left <= plot.x(from)
  claim plot.x(from) < plot.x(to)
  claim plot.x(to) <= plot.left + plot.width() + 0.001
}

// A diamond marks a time on the calendar, so it stays with those axes as the curves slide away.
pub fn Plot.place_diamond(self, scene: Scene, cap: Ripening) -> Point {
  Point {
    x: @x(scene.timeline.calendar.progress_at(cap.ready_at)),
    y: @y(cap.ready_width / scene.timeline.cap_room),
  }
}

pub data Hit { name: Text, reading: Reading, point: Point }

spec fn is_recorded(scene: Scene, hit: Hit) -> Bool {
  any track in scene.tracks {
    track.growth.mushroom.name == hit.name and track.growth.mushroom.readings.has(hit.reading)
  }
}

// The nearest dot to the pointer, if one is within reach.
pub fn Plot.dot_near(self, scene: Scene, pointer: Point) -> Hit? {
  // Its label tells of a reading as it was recorded, under the right name.
  claim if result is some(hit) { is_recorded(scene, hit) }

  var nearest: Hit? = none, reach = 14.0
  for track in scene.tracks {
    for dot in track.dots {
      point = @place(scene, track, dot)
      distance = (point.x - pointer.x).hypot(point.y - pointer.y)
      if distance >= reach { continue }
      reach = distance
      nearest = Hit { name: track.growth.mushroom.name, reading: dot.reading, point }
    }
  }

  nearest
}
