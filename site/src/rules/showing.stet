// Which of a patch's flushes is shown.
import ../state/flushes
import ./flush { Flush, find_flushes }
import ./mushroom { Mushroom }

// A flush is remembered by its days, since its number changes as earlier ones come and go.
pub type Showing = latest | during(Flush) | all

// None stands for the whole patch. A flush that has gone gives way to the latest.
pub fn Showing.flush_among(self, flushes: [Flush]) -> Flush? {
  claim (result is none) == (self is :all or flushes.is_empty())
  claim if result is some(shown) { flushes.has(shown) }

  if self is :all { return none }
  latest = try flushes.last()
  :during(was) = self else return latest
  flushes.last_where(it => it.first <= was.last and was.first <= it.last) else latest
}

// Turns to the flush of these mushrooms, or to the latest of theirs, unless all are shown.
pub fn Showing.follow(edit self, followed: [Mushroom], flushes: [Flush]) {
  if self is :all { return }
  self = :during(flushes.last_where(it => followed.any(one => it.holds(one))) else return)
}

// Follows the mushrooms whose readings have changed. They're known by their tags, which a rename
// leaves alone.
pub fn Showing.follow_change(edit self, before: [Mushroom], after: [Mushroom]) {
  changed = after.filter(
    now => not before.any(was => was.tag() == now.tag() and was.readings == now.readings)
  )
  @follow(changed, find_flushes(after))
}
