// Decides what may be drawn of a mushroom, and in which ink. The painters only follow these
// answers.
import ./curve { Curve }
import ./fit { fewest_readings, fit }
import ./mushroom { Mushroom, Reading }

pub type Growth { pub readonly mushroom: Mushroom, pub readonly curve: Curve? }
  // A mushroom with too few readings has no curve.
  claim if @mushroom.readings.size < 4 { @curve is none }

pub fn Growth.new(mushroom: Mushroom) -> Growth {
  spec all = mushroom.readings
  claim identical(result.mushroom, mushroom)
  claim (result.curve is not none)
    == (all.size >= 4 and all.any(it => it.width.units * 10 > all[0].width.units * 11))

  // The fit is given every reading at its own time, but none after the widest is any narrower.
  claim before fit(given) {
    widest = mushroom.widest()
    given.size == all.size and every place, taken in all {
      given[place].minute == taken.minute
        and given[place].width == (if taken.minute > widest.minute { widest } else { taken }).width
    }
  }

  // Up to a tenth may be the ruler's slip, and a cap that hasn't grown has no fastest moment.
  at_first = mushroom.first().width.units
  has_grown = mushroom.readings.any(it => it.width.units - at_first > at_first / 10)
  if mushroom.readings.size < fewest_readings or not has_grown {
    return Growth { mushroom, curve: none }
  }

  Growth { mushroom, curve: fit(without_shriveling(mushroom)) }
}

// A mushroom's own curve comes from its readings alone, so picking it can't change that.
pub proof fn only_readings_shape_a_curve(one: Mushroom, other: Mushroom) {
  require one.readings == other.readings

  claim identical(Growth(one).curve, Growth(other).curve)
}

// A curve can only rise, so a cap that shrivels is fitted as if it had held its widest width.
fn without_shriveling(mushroom: Mushroom) -> List<Reading> {
  widest = mushroom.widest()
  mushroom.readings.map(it => {
    if it.minute > widest.minute { Reading { ..it, width: widest.width } } else { it }
  })
}

pub type Ink = solid | guess

// A part of a mushroom's curve, between two minutes.
pub data Stretch { from: Int, to: Int, ink: Ink }

// The curve from one minute to another, cut where the readings begin and end.
pub fn Growth.stretches(self, from: Int, to: Int) -> List<Stretch> {
  claim if @mushroom.readings.size < 4 { result.is_empty() }
  claim result.is_empty() == (@curve is none)
  claim every stretch in result { stretch.from <= stretch.to }

  // Solid ink always has a reading on each side of it.
  claim every stretch in result {
    if stretch.ink == :solid {
      @mushroom.readings.any(it => it.minute <= stretch.from)
        and @mushroom.readings.any(it => stretch.to <= it.minute)
    }
  }

  claim if @curve is not none {
    result.has(Stretch { from: @mushroom.first().minute, to: @mushroom.last().minute, ink: :solid })
  }

  claim if @curve is not none and from < @mushroom.first().minute {
    result.has(Stretch { from, to: @mushroom.first().minute, ink: :guess })
  }

  claim if @curve is not none and @mushroom.last().minute < to {
    result.has(Stretch { from: @mushroom.last().minute, to, ink: :guess })
  }

  var stretches = List<Stretch>()
  if @curve is none { return stretches }
  (first, last) = (@mushroom.first().minute, @mushroom.last().minute)
  if from < first { stretches.push(Stretch { from, to: first, ink: :guess }) }
  stretches.push(Stretch { from: first, to: last, ink: :solid })
  if last < to { stretches.push(Stretch { from: last, to, ink: :guess }) }
  stretches
}

// How a mushroom appears in the time-lapse. A cap is given by the minute of the curve that it
// shows.
pub type Figure = unseen | dots(Reading) | cap(solid: Int?, guess: Int?) | stump

// This is as if it were never picked, since a stump depends on the switch too.
pub fn Growth.figure_at(self, minute: Int) -> Figure {
  spec first = @mushroom.first().minute
  spec last = @mushroom.last().minute
  claim if @mushroom.readings.size < 4 { result is :unseen | :dots(_) }
  claim (result is :unseen) == (@curve is none and minute < first)
  claim (result is :cap(_, _)) == (@curve is not none)

  // Dots show the latest reading that had been taken by then.
  claim if result is :dots(shown) {
    @mushroom.readings.has(shown)
      and shown.minute <= minute
      and not @mushroom.readings.any(it => shown.minute < it.minute <= minute)
  }

  // Nothing is solid before it was first measured, or shows growth that's yet to come.
  claim if result is :cap(some(solid), _) { first <= solid <= min(minute, last) }
  claim if @curve is not none and minute < first { result == :cap(none, minute) }
  claim if @curve is not none and first <= minute <= last { result == :cap(minute, none) }

  // The solid cap stops growing at the last reading, and a guess goes on around it.
  claim if @curve is not none and minute > last { result == :cap(last, minute) }

  if @curve is none {
    return :dots(@mushroom.readings.last_where(it => it.minute <= minute) else return :unseen)
  }

  if minute < @mushroom.first().minute { return :cap(solid: none, guess: minute) }
  if minute > @mushroom.last().minute { return :cap(solid: @mushroom.last().minute, guess: minute) }
  :cap(solid: minute, guess: none)
}

// Whether the readings reach the level top of the curve. Until then, the full width is a guess.
pub fn Growth.has_leveled_off(self) -> Bool {
  @curve is some(curve) and curve.openness_at(@mushroom.last().minute) >= 0.9
}

// Whether the readings show how fast the cap opened. If not, almost any pace would fit them.
pub fn Growth.was_caught_opening(self) -> Bool {
  curve = @curve else return false

  // This is in tenths of a millimeter, as readings are, so that the fit's last digits can't put
  // 8 mm under a tenth of 80.
  full = (curve.full_width * 10.0).round()
  widest = @mushroom.widest()
  part_open = @mushroom.readings.count(it => {
    it.minute <= widest.minute and full <= F64(it.width.units * 10) <= full * 9.0
  })

  part_open >= 2
}

// Whether there are readings on both sides of the fastest moment. If not, that's a guess too.
pub fn Growth.has_fastest_between_readings(self) -> Bool {
  @curve is some(curve) and @mushroom.first().minute <= curve.fastest <= @mushroom.last().minute
}

pub fn Growth.is_fastest_guessed(self) -> Bool {
  not (@has_fastest_between_readings() and @was_caught_opening())
}
