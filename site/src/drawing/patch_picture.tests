import math { pi }
import random
import ../rules/growth { Growth }
import ../rules/helpers { ann, few, measured, named, slow, wee }
import ../rules/timeline { Blend }

// A cap as it's painted, with the middle of its rim at x and y.
type Dome { name: Text, x: F64, y: F64, radius: F64, height: F64 }

fn domes(planted: Planted, frame: Scene) -> List<Dome> {
  (shapes, leans) = match frame.figure(planted.track) {
    :unseen | :stump => return []
    :dots(read) => (List.filled(1, planted.dotted(read)), false)
    :cap(solid, guess) =>
      ([solid, guess].filter_map(it => it.map(at => planted.on_curve(at))), true)
  }

  shapes.map(shape => Dome {
    name: planted.track.growth.mushroom.name,
    x: planted.spot.x + (if leans { shape.lean() } else { 0.0 }),
    y: planted.spot.y - shape.stem_height(),
    radius: shape.radius,
    height: shape.cap_height(),
  })
}

// The gills reach at most a fifth of the radius below the rim.
fn Dome.may_cover(self, x: F64, y: F64) -> Bool {
  ((x - @x) / @radius).hypot((y - @y) / (if y < @y { @height } else { @radius * 0.2 })) <= 1.0
}

test "a click on any cap chooses a mushroom whose cap is under the pointer" (
  seed: u32,
  blend: Blend,
) {
  var rng = random.new(seed)
  kinds = [ann(), wee(), slow(), few(), measured([(0, 90.0)])]
  growths = List.filled_by(1 + rng.below(20), place => {
    Growth(named("{place}", kinds[rng.below(kinds.size)]))
  })

  frame = Scene(growths, blend).at(rng.float())
  plot = Bed { count: growths.size, width: 340.0 + rng.float() * 800.0, height: 368.0 }
  all = back_to_front(plot, frame).flat_map(it => domes(it, frame)).filter(it => it.radius > 0.001)
  for dome in all {
    (angle, reach) = (rng.float() * pi, rng.float().sqrt() * 0.99)
    (x, y) =
      (dome.x + angle.cos() * reach * dome.radius, dome.y - angle.sin() * reach * dome.height)
    chosen = name_at(plot, frame, x, y)
    expect all.any(it => it.name == chosen and it.may_cover(x, y))
  }
}
