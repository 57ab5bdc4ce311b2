// Paints a frame of the time-lapse, on a clear canvas that lies over the woods.
import browser
import ../rules/mushroom { Reading }
import ../rules/scene { Scene }
import ../rules/timeline { Track, share }
import ./bed { Bed, Spot }
import ./surface { Surface, cream, faded, fill_circle, fill_oval, small_font, stroke_line }
import ./ticks { round_step }
import ./toadstool { Toadstool }

const soil = "#1a2417"

// A mushroom in its place in the bed.
type Planted { track: Track, spot: Spot, room: F64 }

pub fn paint_patch(surface: Surface, scene: Scene) {
  if scene.tracks.is_empty() { return }
  pen = surface.pen
  bed = Bed { count: scene.tracks.size, width: surface.width, height: surface.height }
  all = back_to_front(bed, scene)
  for planted in all { planted.at_foot(pen, () => planted.paint_guess(pen, scene)) }

  surface.fade_to_guess()
  for planted in all { planted.at_foot(pen, () => planted.paint_known(pen, scene)) }

  for planted in all.sorted_by(it => scene.is_chosen(it.track)) {
    planted.at_foot(pen, () => planted.paint_label(pen, scene, bed))
  }

  paint_ruler(pen, scene, bed.room())
}

// The name of the frontmost cap at a point, or else of the mushroom whose foot is nearest to it.
pub fn name_at(bed: Bed, scene: Scene, x: F64, y: F64) -> Text? {
  all = back_to_front(bed, scene)
  found = all.last_where(planted => planted.has_cap_at(scene, x, y))
    else (try all.min_by(planted => (planted.spot.x - x).abs()))
  found.track.growth.mushroom.name
}

fn Planted.has_cap_at(self, scene: Scene, x: F64, y: F64) -> Bool {
  match scene.figure(@track) {
    :unseen | :stump => false
    :dots(reading) => @dotted(reading).has_upright_cap_at(x - @spot.x, y - @spot.y)
    :cap(solid, guess) => [solid, guess].any(shown => {
      shown is some(minute) and @on_curve(minute).has_cap_at(x - @spot.x, y - @spot.y)
    })
  }
}

fn Planted.at_foot(self, pen: CanvasRenderingContext2D, paint: fn()) {
  pen.save()
  pen.translate(@spot.x, @spot.y)
  paint()
  pen.restore()
}

// Dots go on top, where no cap can hide them.
fn back_to_front(bed: Bed, scene: Scene) -> List<Planted> {
  List
    .filled_by(scene.tracks.size, place => {
      Planted { track: scene.tracks[place], spot: bed.spot(place), room: bed.room() }
    })
    .sorted_by(it => (it.track.growth.curve is none, -it.spot.row))
}

fn Planted.toadstool(self, millimeters: F64, openness: F64) -> Toadstool {
  radius = millimeters * @track.scale * @room / 2.0
  Toadstool { radius, openness, stature: @spot.stature, tint: @track.growth.mushroom.tint }
}

fn Planted.on_curve(self, minute: Int) -> Toadstool {
  curve = @track.growth.curve else panic("only a mushroom with a curve has a cap")
  @toadstool(curve.width_at(minute), curve.openness_at(minute))
}

// With no curve, there's no telling how open a cap is, so the dots always take this shape.
fn Planted.dotted(self, reading: Reading) -> Toadstool { @toadstool(reading.millimeters(), 0.7) }

fn Planted.paint_guess(self, pen: CanvasRenderingContext2D, scene: Scene) {
  if scene.figure(@track) is :cap(_, some(guess)) { @on_curve(guess).paint(pen) }
}

fn Planted.paint_known(self, pen: CanvasRenderingContext2D, scene: Scene) {
  pen.fill_style = "rgb(0 0 0 / 0.3)"
  fill_oval(pen, 0.0, 0.0, @room * 0.16, @room * 0.035)
  match scene.figure(@track) {
    :unseen | :cap(none, _) => {}
    :dots(reading) => @dotted(reading).paint_dots(pen)
    :stump => @toadstool(@track.growth.mushroom.widest().millimeters(), 1.0).paint_stump(pen)
    :cap(some(solid), guess) => {
      if guess is none { paint_glow(pen, @on_curve(solid)) }
      @on_curve(solid).paint(pen)
    }
  }
}

// A cap glows as it passes its fastest moment, so at one age they all light up together.
fn paint_glow(pen: CanvasRenderingContext2D, toadstool: Toadstool) {
  speed = 4.0 * toadstool.openness * (1.0 - toadstool.openness)
  (x, y) = (toadstool.lean(), -toadstool.stem_height() - toadstool.cap_height() * 0.4)
  reach = toadstool.radius * 2.6
  glow = pen.create_radial_gradient(x, y, 0, x, y, reach)
  glow.add_color_stop(0, "rgb(255 226 150 / {0.8 * speed.powi(6)})")
  glow.add_color_stop(0.55, "rgb(255 226 150 / {0.2 * speed.powi(6)})")
  glow.add_color_stop(1, "rgb(255 226 150 / 0)")
  pen.fill_style = glow
  fill_circle(pen, x, y, reach)
}

// The chosen mushroom has its name however crowded the bed is.
fn Planted.paint_label(self, pen: CanvasRenderingContext2D, scene: Scene, bed: Bed) {
  is_chosen = scene.is_chosen(@track)
  pen.text_align = :center
  if is_chosen or bed.fits_names() {
    pen.font = "600 {small_font}"
    paint_name(pen, shortened(pen, @track.growth.mushroom.name, max(@room, 70.0)), is_chosen)
  }

  if bed.fits_captions() or (bed.fits_stump_captions() and scene.figure(@track) is :stump) {
    pen.font = small_font
    pen.fill_style = faded
    pen.fill_text(scene.caption(@track), 0, 35)
  }
}

fn paint_name(pen: CanvasRenderingContext2D, name: Str, has_tag: Bool) {
  pen.fill_style = cream
  if has_tag {
    width = pen.measure_text(name).width + 14.0
    pen.begin_path()
    pen.round_rect(-width / 2.0, 6, width, 17, 8)
    pen.fill()
    pen.fill_style = soil
  } else {
    // An outline keeps a name readable where it crosses a stem.
    pen.stroke_style = soil
    pen.line_width = 3.5
    pen.line_join = :round
    pen.stroke_text(name, 0, 19)
  }

  pen.fill_text(name, 0, 19)
}

fn shortened(pen: CanvasRenderingContext2D, name: Str, width: F64) -> Text {
  if pen.measure_text(name).width <= width { return name }
  var kept = ""
  for letter in name.chars {
    if pen.measure_text("{kept}{letter}…").width > width { break }
    kept.push_char(letter)
  }

  "{kept}…"
}

// The ruler fades at one age, where each mushroom has a scale of its own.
fn paint_ruler(pen: CanvasRenderingContext2D, scene: Scene, room: F64) {
  millimeters = round_step(scene.timeline.cap_room / 2.5)
  length = millimeters / scene.timeline.cap_room * room
  (left, y) = (19.5, 66.5)
  pen.save()
  pen.global_alpha = 1.0 - share(scene.blend)
  pen.stroke_style = faded
  stroke_line(pen, left, y, left + length, y)
  for mark in 0..=10 {
    x = left + length * F64(mark) / 10.0
    stroke_line(pen, x, y, x, y - if mark % 5 == 0 { 9.0 } else { 5.0 })
  }

  pen.font = small_font
  pen.fill_style = faded
  pen.fill_text("{millimeters} mm", left + length + 8.0, y)
  pen.restore()
}
