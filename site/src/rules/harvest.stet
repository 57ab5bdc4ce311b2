// What some mushrooms have yielded.
import ../state/flushes
import ./flush { Flush, find_flushes }
import ./mushroom { Grams, Mushroom }

pub data Harvest { mushrooms: Int, picked: Int, not_weighed: Int, total: Grams? }

pub fn harvest_of(patch: [Mushroom]) -> Harvest {
  claim every tally: Tally { result.figure(tally) == patch.sum(it => part_in(tally, it)) }
  claim (result.total is none) == patch.all(it => it.pick?.weight is none)

  is_any_weighed = patch.any(it => it.pick?.weight is not none)
  Harvest {
    mushrooms: patch.size,
    picked: patch.count(it => it.pick is not none),
    not_weighed: patch.count(is_picked_unweighed),
    total: if is_any_weighed { Grams.units(patch.sum(tenths_of_a_gram)) } else { none },
  }
}

fn is_picked_unweighed(mushroom: Mushroom) -> Bool {
  mushroom.pick is some(pick) and pick.weight is none
}

fn tenths_of_a_gram(mushroom: Mushroom) -> Int { mushroom.pick?.weight?.units else 0 }

// The four figures on a line of the yield.
type Tally = mushrooms | picked | not_weighed | total

spec fn Harvest.figure(self, tally: Tally) -> Int {
  match tally {
    :mushrooms => @mushrooms
    :picked => @picked
    :not_weighed => @not_weighed
    :total => @total?.units else 0
  }
}

// What one mushroom adds to a figure.
spec fn part_in(tally: Tally, mushroom: Mushroom) -> Int {
  if tally == :mushrooms { return 1 }
  pick = mushroom.pick else return 0
  if tally == :picked { return 1 }
  weight = pick.weight else return Int(tally == :not_weighed)
  if tally == :total { weight.units } else { 0 }
}

pub fn harvests_by_flush(patch: [Mushroom]) -> List<(Flush, Harvest)> {
  claim result.map(it => it.0) == find_flushes(patch)

  // Each flush has the yield of its own mushrooms, and a total just if one of them was weighed.
  claim every line in result {
    every tally: Tally { line.1.figure(tally) == share_of(line.0, patch, tally) }
  }

  claim every line in result {
    (line.1.total is none)
      == patch.filter(it => line.0.holds(it)).all(it => it.pick?.weight is none)
  }

  // In each figure, the flushes' yields add up to the patch's.
  claim every tally: Tally {
    result.sum(it => it.1.figure(tally)) == patch.sum(it => part_in(tally, it))
  }

  flushes = find_flushes(patch)
  var harvests = List<(Flush, Harvest)>()
  for done, flush in flushes {
    invariant every tally: Tally {
      harvests.sum(it => it.1.figure(tally))
        == flushes[..done].sum(it => share_of(it, patch, tally))
    }

    harvests.push((flush, harvest_of(flush.members(patch))))
  }

  prove every tally: Tally {
    flushes.sum(it => share_of(it, patch, tally)) == patch.sum(it => part_in(tally, it))
  } by {
    is_shared_out(flushes, patch, tally)
  }

  harvests
}

spec fn share_of(flush: Flush, patch: [Mushroom], tally: Tally) -> Int {
  patch.filter(it => flush.holds(it)).sum(it => part_in(tally, it))
}

// With each mushroom in one flush, a sum over the patch can be taken flush by flush.
proof fn is_shared_out(flushes: [Flush], patch: [Mushroom], tally: Tally) {
  require every mushroom in patch { flushes.count(it => it.holds(mushroom)) == 1 }

  claim flushes.sum(it => share_of(it, patch, tally)) == patch.sum(it => part_in(tally, it))

  sum_by_rows_or_columns(
    flushes,
    patch,
    (flush, mushroom) => if flush.holds(mushroom) { part_in(tally, mushroom) } else { 0 },
    it => share_of(it, patch, tally),
    it => part_in(tally, it),
  )
}
