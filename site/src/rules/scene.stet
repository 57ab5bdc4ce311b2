// One frame of the time-lapse. It's all that the painters are told.
import ./curve { Curve }
import ./growth { Figure }
import ./timeline { Blend, Timeline, Track, fully_aligned }

pub data Scene {
  timeline: Timeline,
  tracks: List<Track>,
  blend: Blend,
  progress: F64,
  shared: Curve?,
  chosen: Text?,
}

pub fn Scene.is_chosen(self, track: Track) -> Bool { @chosen == track.growth.mushroom.name }

// Words and labels change over halfway through the slide.
pub fn Scene.is_aligned(self) -> Bool { @blend > fully_aligned / 2 }

// A mushroom with no curve has no age, so at one age it stays at its latest reading.
pub fn Scene.figure(self, track: Track) -> Figure {
  if @is_aligned() and track.growth.curve is none { return :dots(track.growth.mushroom.last()) }
  track.growth.figure_at(track.span.minute_at(@progress))
}

// The words under a mushroom's name.
pub fn Scene.caption(self, track: Track) -> Text {
  match (@figure(track), track.growth.curve) {
    (:dots(reading), _) => "read {reading.width_text()}"
    (:cap(some(_), some(guess)), some(curve)) => "maybe {curve.width_at(guess).to_fixed(0)} mm"
    (:cap(some(solid), none), some(curve)) => "{curve.width_at(solid).to_fixed(0)} mm"
    else => "not seen yet"
  }
}

// The picture, for someone who can't see it.
pub fn Scene.description(self) -> Text {
  if @tracks.is_empty() { return "An empty patch" }
  @tracks.map(track => "{track.growth.mushroom.name}: {@caption(track)}").join(". ")
}
