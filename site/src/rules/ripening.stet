// When each cap that's still standing is ready to pick.
import ./growth { Growth }

pub data Ripening { name: Text, tint: Size, ready_at: Int, is_guessed: Bool }

// The sort is stable, so ties stay in the patch's order.
pub fn still_to_pick(growths: [Growth]) -> List<Ripening> {
  // It lists just the caps that have a curve and no pick, each at its own time, earliest first.
  claim result.size == growths.count(it => it.curve is not none and it.mushroom.pick is none)
  claim every growth in growths {
    if growth.curve is some(curve) and growth.mushroom.pick is none {
      result.any(it => it.name == growth.mushroom.name and it.ready_at == curve.ready_at())
    }
  }

  claim every place in 1..result.size { result[place - 1].ready_at <= result[place].ready_at }

  growths.filter_map(ripening).sorted_by(it => it.ready_at)
}

fn ripening(growth: Growth) -> Ripening? {
  if growth.mushroom.pick is not none { return none }
  Ripening {
    name: growth.mushroom.name,
    tint: growth.mushroom.tint,
    ready_at: (try growth.curve).ready_at(),
    is_guessed: not growth.has_leveled_off() or growth.is_fastest_guessed(),
  }
}
