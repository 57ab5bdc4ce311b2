// When each cap that's still standing is ready to pick.
import ./curve { Curve }
import ./fit { fewest_readings }
import ./growth { Growth, Ink }
import ./mushroom { Mushroom }
import ./shared_curve { find_shared, only_caught_caps_count }

// A time comes from a cap's own curve, which may be a guess, or else roughly from a typical cap's.
pub type Certainty = sure | guessed | rough

pub data Ripening {
  name: Text,
  tint: Size,
  ready_at: Int,
  ready_width: F64,
  certainty: Certainty,
  ink: Ink,  // This is for its diamond on the chart.
}

// The sort is stable, so ties stay in the patch's order.
pub fn still_to_pick(growths: [Growth], typical: Curve?) -> List<Ripening> {
  // It lists just the caps with no pick that have a curve, or are young and have a typical cap to
  // go by, each at its own time, earliest first.
  claim result.size == growths.count(it => {
    it.mushroom.pick is none
      and (it.curve is not none or (it.mushroom.readings.size <= 3 and typical is not none))
  })

  claim every growth in growths {
    if growth.curve is some(curve) and growth.mushroom.pick is none {
      result.any(it => it.name == growth.mushroom.name and it.ready_at == curve.ready_at())
    }
  }

  claim every growth in growths {
    if growth.mushroom.readings.size <= 3
        and growth.mushroom.pick is none
        and typical is some(cap) {
      result.any(it => identical(it, roughly(growth.mushroom, cap)))
    }
  }

  claim every place in 1..result.size { result[place - 1].ready_at <= result[place].ready_at }

  growths.filter_map(it => ripening(it, typical)).sorted_by(it => it.ready_at)
}

fn ripening(growth: Growth, typical: Curve?) -> Ripening? {
  claim if result is some(cap) and growth.curve is some(own) {
    identical(cap.ready_width, own.full_width * 0.8)
  }

  claim if result is some(cap) {
    cap.tint == growth.mushroom.tint and cap.ink == ink_at(growth.mushroom, cap.ready_at)
  }

  mushroom = growth.mushroom
  if mushroom.pick is not none { return none }
  if mushroom.readings.size < fewest_readings { return roughly(mushroom, try typical) }
  curve = try growth.curve
  is_guessed = not growth.has_leveled_off() or growth.is_fastest_guessed()
  Ripening {
    name: mushroom.name,
    tint: mushroom.tint,
    ready_at: curve.ready_at(),
    ready_width: curve.ready_width(),
    certainty: if is_guessed { :guessed } else { :sure },
    ink: ink_at(mushroom, curve.ready_at()),
  }
}

// A young cap is taken to grow on from its latest reading as a typical cap would.
fn roughly(young: Mushroom, typical: Curve) -> Ripening {
  spec last = young.last()
  claim result.name == young.name and result.tint == young.tint and result.certainty == :rough
  claim every reading in young.readings { reading.minute <= result.ready_at }
  claim if last.millimeters() >= typical.full_width * 0.8 {
    result.ready_at == last.minute and identical(result.ready_width, last.millimeters())
  } else {
    result.ready_at == last.minute + typical.minutes_to_ready(last.millimeters())
      and identical(result.ready_width, typical.full_width * 0.8)
  }

  (read_at, width) = (Int(young.last().minute), young.last().millimeters())
  (ready_at, ready_width) = if width >= typical.ready_width() {
    (read_at, width)
  } else {
    (read_at + typical.minutes_to_ready(width), typical.ready_width())
  }

  ink = ink_at(young, ready_at)
  Ripening { name: young.name, tint: young.tint, ready_at, ready_width, certainty: :rough, ink }
}

// As on a line, solid ink has a reading on each side of it.
fn ink_at(mushroom: Mushroom, minute: Int) -> Ink {
  spec all = mushroom.readings
  claim (result == :solid)
    == (all.any(it => it.minute <= minute) and all.any(it => minute <= it.minute))

  if mushroom.first().minute <= minute <= mushroom.last().minute { :solid } else { :guess }
}

// A young cap never changes the shared curve or another cap's time, wherever it is in the patch.
pub proof fn young_caps_teach_nothing(patch: [Growth], place: Size, other: Growth) {
  require place < patch.size, patch[place].mushroom.readings.size <= 3

  spec with_it = find_shared(patch)
  spec without_it = find_shared(patch[..place] + patch[place + 1..])
  claim identical(with_it, without_it)
  claim identical(ripening(other, with_it?.typical_cap), ripening(other, without_it?.typical_cap))

  only_caught_caps_count(patch, place)
}
