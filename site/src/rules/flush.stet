// Mushrooms come up in waves, called flushes, which are worked out afresh from the readings.
import ../state/flushes
import ./mushroom { Mushroom }

// A mushroom that's first read more than this many minutes after all before it begins a flush.
pub const longest_lull = 96 * 60

// The minutes of a flush's first reading and its last.
pub data Flush { first: Int, last: Int }

pub fn Flush.holds(self, mushroom: Mushroom) -> Bool { @first <= mushroom.first().minute <= @last }

pub fn Flush.members(self, patch: [Mushroom]) -> List<Mushroom> { patch.filter(it => @holds(it)) }

spec fn begins_a_flush(mushroom: Mushroom, patch: [Mushroom]) -> Bool {
  every other in patch {
    if other.first().minute < mushroom.first().minute {
      mushroom.first().minute - other.last().minute > 96 * 60
    }
  }
}

// The oldest comes first, and more than 96 hours lie between any two.
spec fn are_apart(flushes: [Flush]) -> Bool {
  every later in 0..flushes.size {
    every earlier in 0..later { flushes[later].first - flushes[earlier].last > 96 * 60 }
  }
}

pub fn find_flushes(patch: [Mushroom]) -> List<Flush> {
  // Every mushroom is in exactly one flush, with all of its readings.
  claim every mushroom in patch { result.count(it => it.holds(mushroom)) == 1 }
  claim every mushroom in patch {
    any flush in result {
      flush.holds(mushroom) and mushroom.last().minute <= flush.last
    }
  }

  // A flush begins just where the rule says, and both of its ends are readings.
  claim every mushroom in patch {
    result.any(it => it.first == mushroom.first().minute) == begins_a_flush(mushroom, patch)
  }

  claim every flush in result {
    patch.any(it => it.first().minute == flush.first)
      and patch.any(it => it.last().minute == flush.last)
  }

  claim are_apart(result)

  var flushes = List<Flush>()
  in_order = patch.sorted_by(it => it.first().minute)
  for done, mushroom in in_order {
    invariant every flush in flushes {
      in_order[..done].any(it => it.first().minute == flush.first)
    }

    invariant every flush in flushes { in_order[..done].any(it => it.last().minute == flush.last) }
    invariant every seen in in_order[..done] {
      any flush in flushes { flush.holds(seen) and seen.last().minute <= flush.last }
    }

    invariant every seen in in_order[..done] {
      flushes.any(it => it.first == seen.first().minute) or not begins_a_flush(seen, patch)
    }

    (first, last) = (mushroom.first().minute, mushroom.last().minute)
    if flushes.last() is some(latest) and first - latest.last <= longest_lull {
      flushes[flushes.size - 1].last = max(latest.last, last)
    } else {
      flushes.push(Flush { first, last })
    }
  }

  prove every mushroom in patch { flushes.count(it => it.holds(mushroom)) <= 1 } by {
    is_held_at_most_once(flushes, mushroom)
  }

  prove every flush in flushes {
    every other in patch {
      if other.first().minute < flush.first { flush.first - other.last().minute > 96 * 60 }
    }
  }

  flushes
}

proof fn is_held_at_most_once(flushes: [Flush], mushroom: Mushroom) {
  require are_apart(flushes)

  claim flushes.count(it => it.holds(mushroom)) <= 1

  if flushes.size > 0 { is_held_at_most_once(flushes[..flushes.size - 1], mushroom) }
}
