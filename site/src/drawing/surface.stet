// What all of the painters share.
import browser
import math { tau }

// A canvas to paint on. Its size, and all that's drawn on it, are in CSS pixels.
pub data Surface { pen: CanvasRenderingContext2D, width: F64, height: F64 }

// Wipes a canvas, and gives it a pixel for each of the screen's.
pub fn wipe(canvas: HTMLCanvasElement) -> Surface? {
  (width, height) = (F64(canvas.client_width), F64(canvas.client_height))
  ratio = window.device_pixel_ratio
  canvas.width = (width * ratio).round().to_int_clamped()
  canvas.height = (height * ratio).round().to_int_clamped()
  pen = try canvas.get_context("2d")
  pen.scale(ratio, ratio)
  Surface { pen, width, height }
}

// Turns all that's been painted so far translucent. Guesses are painted first and faded together,
// since several that were faded one by one would add up to solid ink where they overlap.
pub fn Surface.fade_to_guess(self) {
  @pen.save()
  @pen.global_composite_operation = :destination_in
  @pen.fill_style = "rgb(0 0 0 / 0.35)"
  @pen.fill_rect(0, 0, @width, @height)
  @pen.restore()
}

pub const cream = "#f4ead5"
pub const faded = "#a9b8ab"
pub const small_font = "12px system-ui, sans-serif"

const hues = [46, 2, 325, 200, 270, 24, 150, 72, 298, 178, 230, 110]

pub fn hue(tint: Size) -> Int { hues[tint % hues.size] }

pub fn color(tint: Size, lightness: Int = 66) -> Text { "hsl({hue(tint)} 60% {lightness}%)" }

pub fn fill_circle(pen: CanvasRenderingContext2D, x: F64, y: F64, radius: F64) {
  fill_oval(pen, x, y, radius, radius)
}

pub fn fill_oval(
  pen: CanvasRenderingContext2D,
  x: F64,
  y: F64,
  across: F64,
  up: F64,
  turn: F64 = 0.0,
) {
  pen.begin_path()
  pen.ellipse(x, y, across, up, turn, 0, tau)
  pen.fill()
}

pub fn stroke_line(pen: CanvasRenderingContext2D, x: F64, y: F64, to_x: F64, to_y: F64) {
  pen.begin_path()
  pen.move_to(x, y)
  pen.line_to(to_x, to_y)
  pen.stroke()
}
