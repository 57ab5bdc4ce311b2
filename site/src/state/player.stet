// Where the time-lapse has got to, and how far the patch is aligned. This file never changes the
// notebook.
import ../rules/scene { Scene }
import ../rules/timeline { Blend, fully_aligned, up_to_date_at }
import ./caps
import ./choice
import ./flushes
import ./notebook

const slide_ms = 1400.0

pub var is_aligned = false
var blend: Blend = 0

// Until it's moved, the playhead rests where every reading and every stump is in sight.
var moved_to: F64? = none

live placed = Scene(caps.growths, @blend, shared: caps.shared?.typical_cap, to_pick: caps.to_pick)

live timeline = @placed.timeline
live latest = caps.growths.map(up_to_date_at).max()

live rest = if @latest is some(minute) and not @is_aligned {
  @timeline.calendar.progress_at(minute)
} else {
  1.0
}

live progress = @moved_to else @rest

// The playhead is a minute of the calendar, or at one age, the minutes since the fastest moment.
pub live span = if @is_aligned { @timeline.ages } else { @timeline.calendar }
pub live playhead = @span.minute_at(@progress)
pub live is_playing = play.running or (wind.running and @is_aligned)

pub live scene = @placed.at(@progress, chosen: choice.mushroom?.name)

// A change is shown at once, wherever the time-lapse had got to.
task show_changes {
  restart on notebook.open.patch, flushes.shown

  pause()
  @moved_to = none
}

fn pause() {
  wind.stop()
  play.stop()
}

pub fn play_or_pause() {
  if @is_playing { return pause() }
  pause()
  if @moved_to is none or @progress >= 1.0 { @moved_to = 0.0 }
  play()
}

pub fn seek(wanted: F64) {
  pause()
  @moved_to = wanted.clamp(0.0, 1.0)
}

pub fn set_aligned(wanted: Bool) {
  seek(@progress)
  @is_aligned = wanted
  goal = if wanted { fully_aligned } else { 0 }
  if Window.matches_media("(prefers-reduced-motion: reduce)") {
    slide.stop()
    (@blend, @moved_to) = (goal, none)
  } else {
    slide(goal)
    wind()
  }
}

action play() {
  skip if running

  whole_ms = if @is_aligned { 7000.0 } else { 16_000.0 }
  var last_frame = await Window.next_frame()
  while @progress < 1.0 {
    now = await Window.next_frame()

    // A hidden tab gets no frames, so a long gap counts as a short one.
    @moved_to = min(@progress + min(now - last_frame, 100.0) / whole_ms, 1.0)
    last_frame = now
  }
}

action slide(goal: Blend) {
  restart if running

  await ease(
    F64(@blend),
    F64(goal),
    value => @blend = value.round().to_int_clamped(0, fully_aligned),
  )
}

// While the clocks slide together the caps close, so that they can then all open at once.
action wind() {
  restart if running

  await ease(@progress, if @is_aligned { 0.0 } else { @rest }, value => @moved_to = value)
  if @is_aligned { play() } else { @moved_to = none }
}

fn ease(from: F64, to: F64, show: fn(F64)) {
  start = await Window.next_frame()
  loop {
    part = min((await Window.next_frame() - start) / slide_ms, 1.0)
    show(from + (to - from) * part * part * (3.0 - 2.0 * part))
    if part >= 1.0 { return }
  }
}
