// The woods behind the patch. They're only scenery, and come from a fixed seed.
import browser
import random { Rng }
import ./surface { Surface, fill_oval }

const ground_depth = 112.0

pub fn paint_woods(surface: Surface) {
  var rng = random.new(11)
  paint_dusk(surface)
  paint_trunks(surface, edit rng, 9.0, "rgb(16 42 42 / 0.3)")
  paint_trunks(surface, edit rng, 24.0, "rgb(10 28 28 / 0.5)")
  paint_light(surface)
  for _ in 0..(surface.width / 60.0).to_int_clamped() { paint_fern(surface, edit rng) }
  paint_ground(surface, edit rng)
}

fn paint_dusk(surface: Surface) {
  Surface { pen, width, height } = surface
  (x, y) = (width * 0.5, height - ground_depth)
  sky = pen.create_radial_gradient(x, y, 0, x, y, max(width * 0.65, height))
  sky.add_color_stop(0, "#47725f")
  sky.add_color_stop(0.5, "#214441")
  sky.add_color_stop(1, "#0e2024")
  pen.fill_style = sky
  pen.fill_rect(0, 0, width, height)
}

fn paint_trunks(surface: Surface, edit rng: Rng, girth: F64, shade: Str) {
  Surface { pen, width, height } = surface
  pen.fill_style = shade
  var x = rng.float() * girth
  while x < width {
    half = girth * (0.4 + rng.float() * 0.6)
    top = x + (rng.float() - 0.5) * 50.0
    pen.begin_path()
    pen.move_to(top - half * 0.7, 0)
    pen.quadratic_curve_to(x - half * 0.6, height * 0.6, x - half * 1.8, height)
    pen.line_to(x + half * 1.8, height)
    pen.quadratic_curve_to(x + half * 0.6, height * 0.6, top + half * 0.7, 0)
    pen.fill()
    x += girth * (5.0 + rng.float() * 6.0)
  }
}

fn paint_light(surface: Surface) {
  Surface { pen, width, height } = surface
  light = pen.create_linear_gradient(0, 0, 0, height)
  light.add_color_stop(0, "rgb(255 240 190 / 0.08)")
  light.add_color_stop(0.8, "rgb(255 240 190 / 0)")
  pen.fill_style = light
  for (start, breadth) in [(0.52, 0.05), (0.61, 0.02), (0.67, 0.07)] {
    pen.begin_path()
    pen.move_to(width * start, 0)
    pen.line_to(width * (start + breadth), 0)
    pen.line_to(width * (start + breadth * 2.5) - height * 0.6, height)
    pen.line_to(width * start - height * 0.6, height)
    pen.fill()
  }
}

fn paint_fern(surface: Surface, edit rng: Rng) {
  Surface { pen, width, height } = surface
  bend = (rng.float() - 0.5) * 0.24
  size = 0.55 + rng.float() * 0.6
  pen.save()
  pen.translate(rng.float() * width, height - ground_depth + 14.0)
  pen.scale(size, size)
  pen.rotate(bend * 3.0)
  pen.fill_style = "#17352c"
  for _ in 0..18 {
    fill_oval(pen, -11.0, -3.0, 12.0, 2.8, turn: 0.35)
    fill_oval(pen, 11.0, -3.0, 12.0, 2.8, turn: -0.35)
    pen.fill_rect(-1, -10, 2, 11)
    pen.translate(0, -9)
    pen.rotate(bend)
    pen.scale(0.91, 0.93)
  }

  pen.restore()
}

fn paint_ground(surface: Surface, edit rng: Rng) {
  Surface { pen, width, height } = surface
  top = height - ground_depth
  earth = pen.create_linear_gradient(0, top - 10.0, 0, height)
  earth.add_color_stop(0, "#2f4d2c")
  earth.add_color_stop(0.35, "#1e2e1d")
  earth.add_color_stop(1, "#14170f")
  pen.fill_style = earth
  pen.fill_rect(0, top + 12.0, width, ground_depth)
  for x in 0..width.to_int_clamped() + 40 by 40 {
    fill_oval(pen, F64(x), top + 16.0, 60.0, 10.0 + rng.float() * 14.0)
  }

  // The moss is thickest and brightest at the back, which leaves the names easy to read.
  for _ in 0..width.to_int_clamped() {
    depth = rng.float().powi(3)
    pen.fill_style = "hsl({75 + rng.below(50)} 38% 40% / {0.4 - depth * 0.3})"
    size = 1.0 + rng.float() * 2.0
    fill_oval(
      pen,
      rng.float() * width,
      top + 2.0 + depth * ground_depth + rng.normal() * 3.0,
      size * 1.4,
      size,
    )
  }
}
