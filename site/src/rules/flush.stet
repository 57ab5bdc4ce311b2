// Mushrooms come up in waves, called flushes, which are worked out afresh from the readings.
import ./mushroom { Mushroom }

// A mushroom that's first read more than this many minutes after all before it begins a flush.
const longest_lull = 96 * 60

// The minutes of a flush's first reading and its last.
pub data Flush { first: Int, last: Int }

pub fn Flush.holds(self, mushroom: Mushroom) -> Bool { @first <= mushroom.first().minute <= @last }

pub fn Flush.members(self, patch: [Mushroom]) -> List<Mushroom> { patch.filter(it => @holds(it)) }

spec fn begins_a_flush(mushroom: Mushroom, patch: [Mushroom]) -> Bool {
  every other in patch {
    if other.first().minute < mushroom.first().minute {
      mushroom.first().minute - other.last().minute > 96 * 60
    }
  }
}

pub fn find_flushes(patch: [Mushroom]) -> List<Flush> {
  // Every mushroom is in exactly one flush, with all of its readings.
  claim every mushroom in patch { result.count(it => it.holds(mushroom)) == 1 }
  claim every mushroom in patch {
    any flush in result {
      flush.holds(mushroom) and mushroom.last().minute <= flush.last
    }
  }

  // A flush begins just where the rule says, and both of its ends are readings.
  claim every mushroom in patch {
    result.any(it => it.first == mushroom.first().minute) == begins_a_flush(mushroom, patch)
  }

  claim every flush in result {
    patch.any(it => it.first().minute == flush.first)
      and patch.any(it => it.last().minute == flush.last)
  }

  // The oldest comes first, and more than 96 hours lie between any two.
  claim every later in 0..result.size {
    every earlier in 0..later { result[later].first - result[earlier].last > 96 * 60 }
  }

  var flushes = List<Flush>()
  for mushroom in patch.sorted_by(it => it.first().minute) {
    (first, last) = (mushroom.first().minute, mushroom.last().minute)
    if flushes.last() is some(latest) and first - latest.last <= longest_lull {
      flushes[flushes.size - 1].last = max(latest.last, last)
    } else {
      flushes.push(Flush { first, last })
    }
  }

  flushes
}
