// Paints the readings, their curves, and the diamonds that say when to pick.
import browser
import ../rules/growth { Ink, Stretch }
import ../rules/scene { Scene }
import ../rules/timeline { Span, Track, share }
import ./axes { axes_opacity, paint_axes }
import ./plot { Plot, Point }
import ./surface { Surface, color, fill_circle, stroke_line }

pub fn paint_chart(surface: Surface, scene: Scene) {
  pen = surface.pen
  plot = Plot(surface.width, surface.height, scene)
  chosen_last = scene.tracks.sorted_by(track => scene.is_chosen(track))
  for track in chosen_last { paint_curve(pen, plot, scene, track, :guess) }

  paint_diamonds(pen, plot, scene, :guess)
  surface.fade_to_guess()
  paint_axes(pen, plot, scene)
  paint_shared(pen, plot, scene)
  paint_playhead(pen, plot, scene.progress)
  for track in chosen_last { paint_curve(pen, plot, scene, track, :solid) }

  paint_diamonds(pen, plot, scene, :solid)
  for track in chosen_last { paint_dots(pen, plot, scene, track) }
}

// The shared curve is a faint band, which comes up as the others close in on it.
fn paint_shared(pen: CanvasRenderingContext2D, plot: Plot, scene: Scene) {
  typical = scene.shared else return
  ages = scene.timeline.ages
  pen.stroke_style = "rgb(255 214 130 / {0.16 * share(scene.blend).powi(4)})"
  pen.line_width = 20
  whole = Stretch { from: ages.start, to: ages.end(), ink: :guess }
  stroke_curve(pen, plot, ages, whole, age => typical.openness_at(age))
}

fn paint_playhead(pen: CanvasRenderingContext2D, plot: Plot, progress: F64) {
  pen.stroke_style = "rgb(244 234 213 / 0.55)"
  pen.line_width = 1
  stroke_line(pen, plot.x(progress), 0.0, plot.x(progress), plot.bottom)
}

// Paints the parts of a curve that take this ink.
fn paint_curve(pen: CanvasRenderingContext2D, plot: Plot, scene: Scene, track: Track, ink: Ink) {
  curve = track.growth.curve else return
  pen.stroke_style = color(track.growth.mushroom.tint)
  pen.line_width = if scene.is_chosen(track) { 4.5 } else { 2.5 }
  for stretch in scene.stretches(track) {
    if stretch.ink != ink { continue }
    stroke_curve(pen, plot, track.span, stretch, minute => curve.width_at(minute) * track.scale)
  }
}

fn stroke_curve(
  pen: CanvasRenderingContext2D,
  plot: Plot,
  span: Span,
  stretch: Stretch,
  level_at: fn(Int) -> F64,
) {
  Stretch { from, to, .. } = stretch
  pixels = F64(to - from) / F64(span.length) * plot.width()
  steps = (pixels / 3.0).to_int_clamped(8, 1000)
  pen.begin_path()
  for step in 0..=steps {
    minute = from + (to - from) * step / steps
    pen.line_to(plot.x(span.progress_at(minute)), plot.y(level_at(minute)))
  }

  pen.stroke()
}

// Paints the parts of the diamonds that take this ink. A guess has a solid outline, without which
// its color would be too faint to tell. They fade with the calendar's axes.
fn paint_diamonds(pen: CanvasRenderingContext2D, plot: Plot, scene: Scene, ink: Ink) {
  pen.save()
  pen.global_alpha = axes_opacity(scene)
  pen.line_width = 1.5
  for cap in scene.diamonds().sorted_by(it => scene.chosen == it.name) {
    pen.fill_style = color(cap.tint)
    pen.stroke_style = color(cap.tint, lightness: 74)

    // It's just large enough to show around a dot, which a young cap may have in the same place.
    trace_diamond(
      pen,
      plot.place_diamond(scene, cap),
      if scene.chosen == cap.name { 10.0 } else { 7.5 },
    )
    if cap.ink == ink { pen.fill() }
    if ink == :solid { pen.stroke() }
  }

  pen.restore()
}

fn trace_diamond(pen: CanvasRenderingContext2D, middle: Point, reach: F64) {
  pen.begin_path()
  pen.move_to(middle.x, middle.y - reach)
  pen.line_to(middle.x + reach, middle.y)
  pen.line_to(middle.x, middle.y + reach)
  pen.line_to(middle.x - reach, middle.y)
  pen.close_path()
}

fn paint_dots(pen: CanvasRenderingContext2D, plot: Plot, scene: Scene, track: Track) {
  radius = if scene.is_chosen(track) { 5.4 } else { 3.6 }
  for dot in track.dots {
    point = plot.place(scene, track, dot)
    pen.fill_style = "#151d1a"
    fill_circle(pen, point.x, point.y, radius + 1.4)
    pen.fill_style = color(track.growth.mushroom.tint, lightness: 74)
    fill_circle(pen, point.x, point.y, radius)
  }
}
