// Where things go on the chart.
import ../rules/mushroom { Reading }
import ../rules/scene { Scene }
import ../rules/timeline { Dot, Track, share }

pub data Point { x: F64, y: F64 }

pub data Plot {
  left: F64,
  right: F64,
  top: F64,
  bottom: F64,
  ceiling: F64,  // The level at the top. It's over 1 if a reading overshoots its curve.
  shelf: F64,    // The height of the strip below the curves, for the dots that can't be aligned.
}

pub fn Plot.new(width: F64, height: F64, scene: Scene) -> Plot {
  has_strays = scene.tracks.any(track => track.growth.curve is none)
  shelf = if has_strays { 22.0 * share(scene.blend) } else { 0.0 }
  levels =
    scene.tracks.flat_map(track => track.dots.map(dot => dot.reading.millimeters() * track.scale))
  ceiling = max(levels.max() else 1.0, 1.0)
  Plot { left: 68.0, right: width - 24.0, top: 14.0, bottom: height - 26.0 - shelf, ceiling, shelf }
}

pub fn Plot.width(self) -> F64 { max(@right - @left, 1.0) }

pub fn Plot.x(self, progress: F64) -> F64 { @left + progress * @width() }

pub fn Plot.progress_at(self, x: F64) -> F64 { (x - @left) / @width() }

pub fn Plot.y(self, level: F64) -> F64 { @bottom - level / @ceiling * (@bottom - @top) }

pub fn Plot.place(self, scene: Scene, track: Track, dot: Dot) -> Point {
  x = @x(F64(dot.offset) / F64(track.span.length))
  y = @y(dot.reading.millimeters() * track.scale)
  if track.growth.curve is not none { return Point { x, y } }
  Point { x, y: y + (@bottom + @shelf * 0.6 - y) * share(scene.blend) }
}

pub data Hit { name: Text, reading: Reading, point: Point }

// The nearest dot to the pointer, if one is within reach.
pub fn Plot.dot_near(self, scene: Scene, pointer: Point) -> Hit? {
  var nearest: Hit? = none, reach = 14.0
  for track in scene.tracks {
    for dot in track.dots {
      point = @place(scene, track, dot)
      distance = (point.x - pointer.x).hypot(point.y - pointer.y)
      if distance >= reach { continue }
      reach = distance
      nearest = Hit { name: track.growth.mushroom.name, reading: dot.reading, point }
    }
  }

  nearest
}
