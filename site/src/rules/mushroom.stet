// A mushroom is a name, the ruler readings that were taken of its cap, and in the end its pick.
import fields
import json { Json }
import ./refusal { Refusal }

// A time, in minutes since 1970 began in UTC. The range is the years 2000 to 9999, so that a year
// that was typed as "27" is caught.
pub type Minute = Int where 15_778_080 <= it <= 4_223_371_679

pub type Millimeters = Decimal(1)

// The widest caps known are about a meter across.
pub type Width = Millimeters where 0.1 <= it <= 1000.0, "Give a width from 0.1 to 1000 mm."

pub data Reading { minute: Minute, width: Width }
pub Reading is Json, fields.Fields

pub fn Reading.millimeters(self) -> F64 { F64(@width.units) / 10.0 }

pub fn Reading.width_text(self) -> Text { "{@millimeters()} mm" }

pub type Grams = Decimal(1)
pub type Weight = Grams where 0.1 <= it <= 5000.0, "Give a weight from 0.1 to 5000 g."

pub fn weight_text(grams: Grams) -> Text { "{F64(grams.units) / 10.0} g" }

pub data Pick { minute: Minute, weight: Weight? }
pub Pick is Json

pub type Mushroom {
  pub name: Text,
  pub readonly tint: Size,  // This picks its color, and serves as its tag. It never changes.
  pub readonly readings: List<Reading>,
  pub readonly pick: Pick? = none,
}
  claim @readings.size >= 1
  // The readings are in order of time, and no two share a minute.
  // allow(slow-guard): Readings are taken by hand, so a mushroom has tens of them.
  claim every later in 0..@readings.size {
    every earlier in 0..later { @readings[earlier].minute < @readings[later].minute }
  }
  // No reading is later than the pick.
  claim if @pick is some(pick) { @readings.all(it => it.minute <= pick.minute) }

pub Mushroom is Json

pub fn Mushroom.new(name: Str, tint: Size, first: Reading) -> Mushroom {
  Mushroom { name, tint, readings: [first] }
}

// This tells it from the others in its patch, even after a rename, since each is given a tint that
// no other has. Once it has gone, a new mushroom may get the same one, so a tag only identifies a
// mushroom that has been there all along.
pub fn Mushroom.tag(self) -> Size { @tint }

pub fn Mushroom.first(self) -> Reading {
  claim @readings.has(result) and every reading in @readings { result.minute <= reading.minute }

  @readings[0]
}

pub fn Mushroom.last(self) -> Reading {
  claim @readings.has(result) and every reading in @readings { reading.minute <= result.minute }

  @readings[@readings.size - 1]
}

// Of equal readings, the earliest is the widest.
pub fn Mushroom.widest(self) -> Reading {
  claim @readings.has(result) and every reading in @readings { reading.width <= result.width }
  claim every reading in @readings {
    if reading.minute < result.minute { reading.width < result.width }
  }

  @readings.max_by(it => it.width) else panic("a mushroom has a reading")
}

// Adds a reading, wherever it belongs in time. It never replaces one.
pub fn Mushroom.record(edit self, reading: Reading) {
  spec is_too_late = old @pick is some(pick) and pick.minute < reading.minute
  claim fails == (is_too_late or (old @readings).any(other => other.minute == reading.minute))
  claim if fails { identical(self, old self) }
  claim if succeeds { is_permutation(@readings, old @readings + [reading]) }

  if @readings.any(other => other.minute == reading.minute) { fail Refusal.minute_taken }
  @refuse_after_pick(reading)
  place = @readings.find_where(other => other.minute > reading.minute) else @readings.size
  @readings.insert(place, reading)
}

// Picks it, or corrects its pick. None takes the pick back.
pub fn Mushroom.set_pick(edit self, wanted: Pick?) {
  claim fails == (wanted is some(pick) and (old @readings).any(it => it.minute > pick.minute))
  claim if fails { identical(self, old self) } else { @pick == wanted }
  claim identical(@readings, old @readings)

  last = @last().minute
  if wanted is some(pick) and pick.minute < last { fail Refusal.before_last_reading(last) }
  @pick = wanted
}

// The mushroom with one reading taken out, or none if that was its only one.
pub fn Mushroom.without(self, reading: Reading) -> Mushroom? {
  claim succeeds == @readings.has(reading)
  claim if succeeds { (result is none) == (@readings.size == 1) }
  claim if succeeds and result is some(rest) {
    is_permutation(rest.readings + [reading], @readings)
  }

  place = @readings.find(reading) else fail Refusal.no_such_reading
  if @readings.size == 1 { return none }
  var readings = @readings
  _ = readings.remove(place)
  Mushroom { ..self, readings }
}

// The mushroom with one reading put right.
pub fn Mushroom.corrected(self, wrong: Reading, right: Reading) -> Mushroom {
  claim if succeeds {
    is_permutation(result.readings + [wrong], @readings + [right])
  }

  var rest = @without(wrong) else {
    @refuse_after_pick(right)
    return Mushroom { ..self, readings: [right] }
  }

  rest.record(right)
  rest
}

pub fn Mushroom.refuse_after_pick(self, reading: Reading) {
  if @pick is some(pick) and reading.minute > pick.minute { fail Refusal.after_pick(pick.minute) }
}
