// Aligning. Every mushroom is seen through a window onto its own clock. On the calendar, the
// windows all begin at the same minute. At one age, each begins the same time before its mushroom's
// fastest moment. So aligning only slides the windows, and never touches a reading.
import ./growth { Growth }
import ./mushroom { Reading }
import ./ripening { Ripening }

pub const fully_aligned = 1000

// There's always room for this many millimeters, so that a first small cap doesn't fill the
// picture.
const least_room = 40.0

// How far the patch has slid from the calendar to one age.
pub type Blend = Int where 0 <= it <= fully_aligned

pub data Span { start: Int, length: Int }

pub fn Span.end(self) -> Int { @start + @length }

// Progress runs from 0 at the start of a span to 1 at its end.
pub fn Span.progress_at(self, minute: Int) -> F64 { F64(minute - @start) / F64(@length) }

pub fn Span.minute_at(self, progress: F64) -> Int {
  @start + (progress * F64(@length)).round().to_int_clamped()
}

// How much time the whole patch needs, and how much room, in millimeters.
pub data Timeline {
  calendar: Span,
  ages: Span,       // This counts from the fastest moment, so it starts below zero.
  cap_room: F64,    // Every cap fits in this, so it sets the scale of both pictures.
  chart_room: F64,  // That, or a young cap's ready width if it's more.
}

// Whether all of a mushroom's readings are in view, both on the calendar and at one age.
pub spec fn Timeline.has_room_for(self, growth: Growth) -> Bool {
  every reading in growth.mushroom.readings {
    0 <= reading.minute - @calendar.start < @calendar.length
      and 0 <= reading.minute - anchor(growth) - @ages.start < @ages.length
  }
}

pub fn Timeline.new(growths: [Growth], to_pick: [Ripening] = []) -> Timeline {
  claim every growth in growths { result.has_room_for(growth) }
  claim every cap in to_pick {
    0 <= cap.ready_at - result.calendar.start < result.calendar.length
  }

  cap_room = max(growths.map(room_needed).max() else 0.0, least_room)
  Timeline {
    calendar: calendar_for(growths, to_pick),
    ages: span_around(growths.flat_map(it => landmarks(it).map(minute => minute - anchor(it)))),
    cap_room,
    chart_room: max(to_pick.map(it => it.ready_width).max() else cap_room, cap_room),
  }
}

fn calendar_for(growths: [Growth], to_pick: [Ripening]) -> Span {
  claim every growth in growths {
    result.start <= growth.mushroom.first().minute
      and growth.mushroom.last().minute < result.start + result.length
  }

  claim every cap in to_pick { 0 <= cap.ready_at - result.start < result.length }

  known = growths.flat_map(landmarks) + growths.map(up_to_date_at)
  span_around(known + to_pick.map(it => it.ready_at))
}

// The first minute that shows all that's known of a mushroom. For one that was picked, that's the
// first in which it's a stump.
pub fn up_to_date_at(growth: Growth) -> Int {
  if growth.mushroom.pick is some(pick) { pick.minute + 1 } else { growth.mushroom.last().minute }
}

// The minute that's moved to age zero. A mushroom with no curve has no age, and is just centered.
fn anchor(growth: Growth) -> Int {
  growth.curve?.fastest else ((growth.mushroom.first().minute + growth.mushroom.last().minute) / 2)
}

// The minutes that have to be in view. A guess is followed until it's nearly level, or for twice as
// long as the mushroom was watched.
fn landmarks(growth: Growth) -> List<Int> {
  first: Int = growth.mushroom.first().minute
  last: Int = growth.mushroom.last().minute
  curve = growth.curve else return [first, last]
  reach = (curve.pace * 4.0).to_int_clamped(0, 2 * (last - first))
  [first, last, curve.fastest - reach, curve.fastest + reach]
}

// The whole hours that hold all of these minutes.
fn span_around(minutes: [Int]) -> Span {
  claim result.length >= 60
  claim every minute in minutes { result.start <= minute < result.start + result.length }

  first_hour = (minutes.min() else 0).floor_div(60)
  last_hour = (minutes.max() else 0).floor_div(60)
  Span { start: first_hour * 60, length: (last_hour - first_hour + 1) * 60 }
}

fn room_needed(growth: Growth) -> F64 {
  measured = growth.mushroom.readings.map(it => it.millimeters()).max() else 0.0
  max(measured, growth.curve?.full_width else 0.0)
}

// A reading, and how many minutes from the chart's left edge it's drawn.
pub data Dot { reading: Reading, offset: Int }

// A mushroom, as it's placed for drawing.
pub type Track {
  pub readonly growth: Growth,
  pub readonly span: Span,
  pub readonly dots: List<Dot>,
  // A width times this is its level, the share of a cap's room that it takes.
  pub readonly scale: F64,
}
  claim @dots.map(dot => dot.reading) == @growth.mushroom.readings
  claim every dot in @dots { @span.start + dot.offset == dot.reading.minute }

pub fn Timeline.track(self, growth: Growth, blend: Blend) -> Track {
  spec readings = growth.mushroom.readings

  // At every point of the slide, the mushroom is as it was, and a Track has a dot for each reading.
  claim identical(result.growth, growth)

  // They're drawn in their order, as far apart as they were taken.
  claim every later in 0..readings.size {
    every earlier in 0..later {
      0 < result.dots[later].offset - result.dots[earlier].offset
        and result.dots[later].offset - result.dots[earlier].offset
          == readings[later].minute - readings[earlier].minute
    }
  }

  // No reading slides out of view.
  claim if @has_room_for(growth) {
    result.span.length > 0 and every dot in result.dots { 0 <= dot.offset <= result.span.length }
  }

  // With the switch off, all share the calendar. With it on, all are fastest at the same offset.
  claim if blend == 0 { result.span == @calendar }
  claim if blend == fully_aligned and growth.curve is some(curve) {
    curve.fastest - result.span.start == -@ages.start and result.span.length == @ages.length
  }

  span = Span {
    start: slide(@calendar.start, anchor(growth) + @ages.start, blend),
    length: slide(@calendar.length, @ages.length, blend),
  }

  dots =
    growth.mushroom.readings.map(reading => Dot { reading, offset: reading.minute - span.start })
  own_width = growth.curve?.full_width else @cap_room
  scale = (1.0 - share(blend)) / @cap_room + share(blend) / own_width
  Track { growth, span, dots, scale }
}

pub fn share(blend: Blend) -> F64 { F64(blend) / F64(fully_aligned) }

fn slide(from: Int, to: Int, blend: Blend) -> Int { from + (to - from) * blend / fully_aligned }
