// Draws one mushroom, standing on the origin. Its cap's width is the only measured thing about it.
// The stem and the spots are for looks.
import browser
import math { pi }
import ./surface { color, fill_circle, fill_oval, stroke_line }

pub data Toadstool {
  radius: F64,  // Half the cap's width, in pixels.
  openness: F64,
  stature: F64,  // How tall its stem is, beside others of its size.
  tint: Size,
}

// The stem shoots up early, and the cap then opens on top of it.
pub fn Toadstool.stem_height(self) -> F64 { @radius * @stature / max(@openness, 0.05).pow(0.5) }

// A young cap is a tall egg, and an old one is a shallow dome.
pub fn Toadstool.cap_height(self) -> F64 { @radius * (0.6 + 1.5 * (1.0 - @openness).pow(1.2)) }

// How far the cap is to one side of the foot.
pub fn Toadstool.lean(self) -> F64 { @stem_height() * (F64(@tint * 3 % 5) - 2.0) * 0.03 }

pub fn Toadstool.has_cap_at(self, x: F64, y: F64) -> Bool { @has_upright_cap_at(x - @lean(), y) }

// A dotted mushroom doesn't lean.
pub fn Toadstool.has_upright_cap_at(self, x: F64, y: F64) -> Bool {
  above_rim = -y - @stem_height()
  reach = if above_rim >= 0.0 { @cap_height() } else { @underside() }
  (x / @radius).hypot(above_rim / reach) <= 1.0
}

fn Toadstool.stem_radius(self) -> F64 { @radius * (0.5 - 0.37 * @openness.sqrt()) }

// The gills come into view as the cap lifts.
fn Toadstool.underside(self) -> F64 { @radius * 0.2 * @openness * @openness }

pub fn Toadstool.paint(self, pen: CanvasRenderingContext2D) {
  pen.save()
  pen.translate(@lean(), -@stem_height())
  @paint_gills(pen)
  @paint_stem(pen)
  @paint_cap(pen)
  pen.restore()
}

fn Toadstool.paint_gills(self, pen: CanvasRenderingContext2D) {
  pen.fill_style = "#c9b08a"
  fill_oval(pen, 0.0, 0.0, @radius * 0.99, @underside())
  pen.stroke_style = "#8d7353"
  pen.line_width = @underside() * 0.06 + 0.01
  for gill in 0..44 {
    angle = F64(gill) * pi / 22.0
    stroke_line(pen, 0.0, 0.0, angle.cos() * @radius * 0.95, angle.sin() * @underside() * 0.92)
  }
}

fn Toadstool.paint_stem(self, pen: CanvasRenderingContext2D) {
  (half, height, foot) = (@stem_radius(), @stem_height(), -@lean())
  shading = pen.create_linear_gradient(foot / 2.0 - half * 2.0, 0, foot / 2.0 + half * 1.5, 0)
  shading.add_color_stop(0, "#a8977a")
  shading.add_color_stop(0.7, "#f6ecd6")
  pen.fill_style = shading
  pen.begin_path()
  pen.move_to(-half * 0.8, 0)
  pen.quadratic_curve_to(foot - half * 0.7, height * 0.55, foot - half * 1.4, height - half * 0.4)
  pen.quadratic_curve_to(foot, height + half * 0.9, foot + half * 1.4, height - half * 0.4)
  pen.quadratic_curve_to(foot + half * 0.7, height * 0.55, half * 0.8, 0)
  pen.quadratic_curve_to(0, -@underside() * 0.6, -half * 0.8, 0)
  pen.fill()
}

// The foot of the stem, with its cut ringed in the cap's color. Even a tiny one can be seen.
pub fn Toadstool.paint_stump(self, pen: CanvasRenderingContext2D) {
  half = max(@stem_radius() * 1.3, 4.5)
  height = half * 1.8
  pen.fill_style = "#c9b896"
  pen.begin_path()
  pen.move_to(-half, -height)
  pen.line_to(-half * 1.25, -half * 0.3)
  pen.quadratic_curve_to(0, half * 0.8, half * 1.25, -half * 0.3)
  pen.line_to(half, -height)
  pen.fill()
  pen.fill_style = color(@tint)
  fill_oval(pen, 0.0, -height, half, half * 0.42)
  pen.fill_style = "#f6ecd6"
  fill_oval(pen, 0.0, -height, half * 0.7, half * 0.26)
}

// Each spot's place across and up the cap, and its size, as shares of the cap's own.
const spots = [
  (-0.66, 0.42, 0.07), (-0.36, 0.72, 0.09), (-0.2, 0.42, 0.06), (0.06, 0.86, 0.06),
  (0.2, 0.55, 0.1), (0.5, 0.7, 0.05), (0.68, 0.38, 0.07),
]

fn Toadstool.paint_cap(self, pen: CanvasRenderingContext2D) {
  (radius, height) = (@radius, @cap_height())
  shading = pen.create_radial_gradient(
    radius * 0.35,
    -height,
    0,
    0,
    -height * 0.6,
    max(radius, height) * 1.15,
  )
  shading.add_color_stop(0, color(@tint, lightness: 74))
  shading.add_color_stop(0.55, color(@tint, lightness: 54))
  shading.add_color_stop(1, color(@tint, lightness: 32))

  // The rim hangs down round the stem at first, and ends up arched above the gills.
  rim = radius * 0.3 * (1.0 - @openness) - @underside() * 0.9
  pen.fill_style = shading
  pen.begin_path()
  pen.ellipse(0, 0, radius, height, 0, pi, 0)
  pen.bezier_curve_to(radius * 0.8, rim, -radius * 0.8, rim, -radius, 0)
  pen.fill()

  side = if @tint % 2 == 0 { 1.0 } else { -1.0 }
  pen.fill_style = "rgb(255 248 230 / 0.8)"
  for (across, up, size) in spots {
    x = across * side
    fill_oval(pen, x * radius, -up * height, size * radius, size * height, turn: x * 0.7)
  }
}

// The same outline in dots, for a mushroom that has no curve.
pub fn Toadstool.paint_dots(self, pen: CanvasRenderingContext2D) {
  (stem, gap) = (@stem_height(), 8.0)
  pen.fill_style = color(@tint)
  around = ((@radius + @cap_height()) * pi / 2.0 / gap).to_int_clamped(2, 60)
  for dot in 0..=around {
    angle = pi * F64(dot) / F64(around)
    fill_circle(pen, angle.cos() * @radius, -stem - angle.sin() * @cap_height(), 2.2)
  }

  across = (@radius * 2.0 / gap).to_int_clamped(1, 60)
  for dot in 1..across {
    fill_circle(pen, @radius * (2.0 * F64(dot) / F64(across) - 1.0), -stem, 2.2)
  }

  up = (stem / gap).to_int_clamped(1, 60)
  for dot in 0..up { fill_circle(pen, 0.0, -stem * F64(dot) / F64(up), 2.2) }
}
