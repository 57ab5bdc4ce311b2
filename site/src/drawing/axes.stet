// The chart's two sets of axes, of which one fades out and the other fades in.
import browser
import ../rules/scene { Scene }
import ../rules/timeline { Timeline, share }
import ../wall_clock
import ../words
import ./plot { Plot }
import ./surface { faded, small_font, stroke_line }
import ./ticks { minutes_a_day, multiples, round_step, time_step }

const label_width = 64.0

// One set has gone by halfway through the slide, where the other begins to show.
pub fn axes_opacity(scene: Scene) -> F64 { (share(scene.blend) * 2.0 - 1.0).abs() }

pub fn paint_axes(pen: CanvasRenderingContext2D, plot: Plot, scene: Scene) {
  pen.save()
  pen.font = small_font
  pen.fill_style = faded
  pen.stroke_style = "rgb(244 234 213 / 0.08)"
  pen.line_width = 1
  pen.global_alpha = axes_opacity(scene)
  if scene.is_aligned() {
    paint_ages(pen, plot, scene.timeline)
  } else {
    paint_calendar(pen, plot, scene.timeline)
  }

  pen.restore()
}

fn paint_calendar(pen: CanvasRenderingContext2D, plot: Plot, timeline: Timeline) {
  Timeline { calendar, cap_room, chart_room, .. } = timeline
  for width in multiples(
    round_step(chart_room / 5.0).to_int_clamped(),
    0,
    chart_room.round().to_int_clamped(),
  ) {
    mark_level(pen, plot, F64(width) / cap_room, "{width} mm")
  }

  // The marks are at round times on the grower's own clock.
  step = time_step(F64(calendar.length) * label_width / plot.width())
  for local in multiples(
    step,
    wall_clock.to_local(calendar.start),
    wall_clock.to_local(calendar.end()),
  ) {
    minute = wall_clock.from_local(local)
    label = if local % minutes_a_day == 0 { words.day(minute) } else { words.time_of_day(minute) }
    mark_time(pen, plot, calendar.progress_at(minute), label)
  }
}

fn paint_ages(pen: CanvasRenderingContext2D, plot: Plot, timeline: Timeline) {
  for (level, label) in [(0.0, "0"), (0.5, "half"), (1.0, "full")] {
    mark_level(pen, plot, level, label)
  }

  if plot.shelf > 0.0 {
    pen.fill_text("no curve", plot.left - 8.0, plot.bottom + plot.shelf * 0.6 + 4.0)
  }

  ages = timeline.ages
  step = time_step(F64(ages.length) * label_width / plot.width())
  for age in multiples(step, ages.start, ages.end()) {
    mark_time(pen, plot, ages.progress_at(age), age_label(age))
  }
}

fn age_label(age: Int) -> Text {
  if age == 0 { return "fastest" }
  sign = if age < 0 { "−" } else { "+" }
  if age % 60 == 0 { "{sign}{age.abs() / 60} h" } else { "{sign}{age.abs()} min" }
}

fn mark_level(pen: CanvasRenderingContext2D, plot: Plot, level: F64, label: Str) {
  y = plot.y(level)
  stroke_line(pen, plot.left, y, plot.right, y)
  pen.text_align = :right
  pen.fill_text(label, plot.left - 8.0, y + 4.0)
}

fn mark_time(pen: CanvasRenderingContext2D, plot: Plot, progress: F64, label: Str) {
  x = plot.x(progress)
  stroke_line(pen, x, plot.top, x, plot.bottom)
  pen.text_align = :center
  farthest = plot.right + 20.0 - pen.measure_text(label).width / 2.0
  pen.fill_text(label, min(x, farthest), plot.bottom + plot.shelf + 19.0)
}
