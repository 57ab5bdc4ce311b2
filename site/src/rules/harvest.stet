// What some mushrooms have yielded.
import ./flush { Flush, find_flushes }
import ./mushroom { Grams, Mushroom }

pub data Harvest { mushrooms: Int, picked: Int, not_weighed: Int, total: Grams? }

pub fn harvest_of(patch: [Mushroom]) -> Harvest {
  claim (result.total is none) == patch.all(it => it.pick?.weight is none)

  picked = patch.count(it => it.pick is not none)
  weighed = patch.count(it => it.pick?.weight is not none)
  total = if weighed > 0 { some(Grams.units(patch.sum(it => it.pick?.weight?.units else 0))) } else { none }
  Harvest { mushrooms: patch.size, picked, not_weighed: picked - weighed, total }
}

// In each of their four figures, the flushes' yields add up to the patch's.
pub proof fn yields_add_up(patch: [Mushroom]) {
  spec flushes = find_flushes(patch)
  spec whole = harvest_of(patch)
  claim flushes.sum(it => harvest_of(it.members(patch)).mushrooms) == whole.mushrooms
  claim flushes.sum(it => harvest_of(it.members(patch)).picked) == whole.picked
  claim flushes.sum(it => harvest_of(it.members(patch)).not_weighed) == whole.not_weighed
  claim flushes.sum(it => harvest_of(it.members(patch)).total?.units else 0) == (whole.total?.units else 0)
}
