// One frame of the time-lapse. It's all that the painters are told.
import ./curve { Curve }
import ./growth { Figure, Growth, Stretch }
import ./ripening { Ripening }
import ./timeline { Blend, Timeline, Track, fully_aligned }

pub type Scene {
  pub readonly timeline: Timeline,
  pub readonly tracks: List<Track>,
  pub readonly blend: Blend,
  pub readonly progress: F64 = 0.0,
  pub readonly shared: Curve?,
  pub readonly to_pick: List<Ripening>,
  pub readonly chosen: Text? = none,
}
  // No reading is ever out of view.
  claim every track in @tracks {
    track.span.length > 0 and every dot in track.dots { 0 <= dot.offset <= track.span.length }
  }
  // Nor is a ready time.
  claim every cap in @to_pick {
    0 <= cap.ready_at - @timeline.calendar.start < @timeline.calendar.length
  }
  // With the switch off, all share the calendar. With it on, each counts from its fastest moment.
  claim every track in @tracks {
    if @blend == 0 { track.span == @timeline.calendar }
  }
  claim every track in @tracks {
    if @blend == fully_aligned and track.growth.curve is some(curve) {
      track.span.start == curve.fastest + @timeline.ages.start
        and track.span.length == @timeline.ages.length
    }
  }

pub fn Scene.new(
  growths: [Growth],
  blend: Blend,
  shared: Curve? = none,
  to_pick: [Ripening] = [],
) -> Scene {
  // Aligning neither drops, adds nor alters a mushroom.
  claim result.tracks.size == growths.size and result.blend == blend
  claim every place, track in result.tracks { identical(track.growth, growths[place]) }
  claim identical(result.to_pick[..], to_pick)

  timeline = Timeline(growths, to_pick: to_pick)
  tracks = growths.map(growth => timeline.track(growth, blend))
  Scene { timeline, tracks, blend, shared, to_pick }
}

// The playhead moves at every frame, so this leaves the mushrooms where they were placed.
pub fn Scene.at(self, progress: F64, chosen: Text? = none) -> Scene {
  claim identical(result.tracks, @tracks) and identical(result.timeline, @timeline)
  claim result.blend == @blend and identical(result.progress, progress)
  claim identical(result.to_pick, @to_pick)

  Scene { ..self, progress, chosen }
}

pub fn Scene.is_chosen(self, track: Track) -> Bool { @chosen == track.growth.mushroom.name }

// Words and labels change over halfway through the slide.
pub fn Scene.is_aligned(self) -> Bool { @blend > fully_aligned / 2 }

// At one age, mushrooms are drawn as if they'd never been picked.
fn Scene.cut_at(self, track: Track) -> Int? {
  if @is_aligned() { none } else { track.growth.mushroom.pick?.minute }
}

// A mushroom's line on the chart.
pub fn Scene.stretches(self, track: Track) -> List<Stretch> {
  spec growth = track.growth
  claim if @is_aligned() or growth.mushroom.pick is none {
    result == growth.stretches(track.span.start, track.span.end())
  }

  // On the calendar, it runs as far as the pick, and none of it is later.
  claim if not @is_aligned() and growth.mushroom.pick is some(pick) {
    result == growth.stretches(track.span.start, min(track.span.end(), pick.minute))
      and every stretch in result { stretch.to <= pick.minute }
  }

  end = track.span.end()
  track.growth.stretches(track.span.start, min(end, @cut_at(track) else end))
}

// The caps that the chart marks with a diamond.
pub fn Scene.diamonds(self) -> [Ripening] {
  claim if @blend == 0 { identical(result, @to_pick[..]) }
  claim if @blend == fully_aligned { result.is_empty() }

  if @is_aligned() { [] } else { @to_pick }
}

// A mushroom with no curve has no age, so at one age it stays at its latest reading.
pub fn Scene.figure(self, track: Track) -> Figure {
  spec mushroom = track.growth.mushroom
  spec has_curve = track.growth.curve is not none
  spec minute = track.span.minute_at(@progress)
  spec is_cut = not @is_aligned() and mushroom.pick is some(pick) and pick.minute < minute
  spec has_cap = has_curve and not is_cut

  // It's a stump just when the switch is off and the minute of its pick has passed.
  claim (result is :stump) == is_cut

  // Wherever the switch and the playhead are, too few readings never get a cap, and dots show a
  // width that was really measured.
  claim if mushroom.readings.size < 4 { result is :unseen | :dots(_) | :stump }
  claim (result is :cap(_, _)) == has_cap
  claim if result is :dots(shown) { mushroom.readings.has(shown) }
  claim if @blend == 0 and not is_cut { result == track.growth.figure_at(minute) }
  claim if @blend == fully_aligned and not has_curve { result == :dots(mushroom.last()) }

  // A cap is solid only as far as its readings go, and the rest is a guess.
  claim if has_cap and minute < mushroom.first().minute { result == :cap(none, minute) }
  claim if has_cap and mushroom.first().minute <= minute <= mushroom.last().minute {
    result == :cap(minute, none)
  }

  claim if has_cap and minute > mushroom.last().minute {
    result == :cap(mushroom.last().minute, minute)
  }

  if @is_aligned() and track.growth.curve is none { return :dots(track.growth.mushroom.last()) }
  playhead = track.span.minute_at(@progress)
  if @cut_at(track) is some(cut) and playhead > cut { return :stump }
  track.growth.figure_at(playhead)
}

// With the switch off, every mushroom is shown at one minute. With it on, every cap is shown the
// same time after its own fastest moment.
pub proof fn all_keep_time(scene: Scene, place: Size) {
  require place < scene.tracks.size

  spec track = scene.tracks[place]
  claim if scene.blend == 0 and track.span.minute_at(scene.progress) returns minute {
    minute == scene.timeline.calendar.minute_at(scene.progress)
  }

  claim if scene.blend == fully_aligned and track.growth.curve is some(curve) {
    if track.span.minute_at(scene.progress) returns minute
        and scene.timeline.ages.minute_at(scene.progress) returns age {
      minute == curve.fastest + age
    }
  }
}

// The words under a mushroom's name.
pub fn Scene.caption(self, track: Track) -> Text {
  claim if @figure(track) is :cap(some(_), some(_)) { result.starts_with("maybe ") }

  match (@figure(track), track.growth.curve) {
    (:dots(reading), _) => "read {reading.width_text()}"
    (:cap(some(_), some(guess)), some(curve)) => "maybe {curve.width_at(guess).to_fixed(0)} mm"
    (:cap(some(solid), none), some(curve)) => "{curve.width_at(solid).to_fixed(0)} mm"
    (:stump, _) => "picked"
    else => "not seen yet"
  }
}

// The picture, for someone who can't see it.
pub fn Scene.description(self) -> Text {
  if @tracks.is_empty() { return "An empty patch" }
  @tracks.map(track => "{track.growth.mushroom.name}: {@caption(track)}").join(". ")
}
