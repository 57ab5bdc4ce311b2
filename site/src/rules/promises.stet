// What each change to a patch has to do, and when it has to be accepted. `Patch.apply` is proved to
// keep to this, and shares no code with it.
import unicode
import ./mushroom { Mushroom, Pick, Reading }
import ./patch { Change, Row }

pub spec fn is_allowed(change: Change, patch: [Mushroom]) -> Bool {
  match change {
    :record(name, reading) =>
      can_record(patch, name, reading) and not seems_new(patch, name, reading)
    :correct(name, wrong, right) => can_correct(patch, name, wrong, right)
    :erase(name, reading) => has_reading(patch, name, reading)
    :rename(name, new_name) => can_rename(patch, name, new_name)
    :pick(name, seen, pick) => has_pick(patch, name, seen) and can_pick(patch, name, pick)
    :remove(seen) => patch.has(seen)
    :merge(rows) => can_merge(patch, rows)
    :clear(seen) => patch == seen
  }
}

pub spec fn was_made(change: Change, before: [Mushroom], after: [Mushroom]) -> Bool {
  match change {
    :record(name, reading) => was_recorded(before, after, name, reading)
    :correct(name, wrong, right) => was_corrected(before, after, name, wrong, right)
    :erase(name, reading) => was_erased(before, after, name, reading)
    :rename(name, new_name) => was_renamed(before, after, name, new_name)
    :pick(name, _, pick) => was_picked(before, after, name, pick)
    :remove(seen) => was_removed(before, after, seen)
    :merge(rows) => were_added(before, after, rows)
    :clear(_) => after.is_empty()
  }
}

// A pick is only lost to a change that was made in sight of it, or with its mushroom's only
// reading. No one change both frees a tag and gives one out, so the same tag is the same mushroom.
pub spec fn spares_unseen_picks(change: Change, before: [Mushroom], after: [Mushroom]) -> Bool {
  every was in before {
    was.pick is none
      or after.any(now => now.tag() == was.tag() and now.pick == was.pick)
      or match change {
        :pick(_, seen, _) => seen == was.pick
        :remove(seen) => seen == was
        :clear(seen) => seen.has(was)
        :erase(_, reading) => was.readings == [reading]
        else => false
      }
  }
}

spec fn key_of(typed: Str) -> Text { unicode.name_key(unicode.trim(typed)) }

pub spec fn answers_to(listed: Mushroom, name: Str) -> Bool {
  unicode.name_key(listed.name) == key_of(name)
}

pub spec fn has_mushroom(patch: [Mushroom], name: Str) -> Bool {
  any listed in patch { answers_to(listed, name) }
}

pub spec fn has_reading(patch: [Mushroom], name: Str, reading: Reading) -> Bool {
  any listed in patch { answers_to(listed, name) and listed.readings.has(reading) }
}

spec fn has_pick(patch: [Mushroom], name: Str, pick: Pick?) -> Bool {
  any listed in patch { answers_to(listed, name) and listed.pick == pick }
}

spec fn is_blank(name: Str) -> Bool { unicode.trim(name).is_empty() }

pub spec fn is_in_time(reading: Reading, pick: Pick?) -> Bool {
  given = pick else return true
  reading.minute <= given.minute
}

pub spec fn can_record(patch: [Mushroom], name: Str, reading: Reading) -> Bool {
  not is_blank(name) and every listed in patch {
    if answers_to(listed, name) {
      is_in_time(reading, listed.pick)
        and every other in listed.readings { other.minute != reading.minute }
    }
  }
}

// It comes more than 96 hours after all of its mushroom's readings, and is under half of one.
pub spec fn seems_new(patch: [Mushroom], name: Str, reading: Reading) -> Bool {
  any listed in patch {
    answers_to(listed, name)
      and listed.readings.all(it => reading.minute - it.minute > 96 * 60)
      and listed.readings.any(it => reading.width.units * 2 < it.width.units)
  }
}

pub spec fn can_correct(patch: [Mushroom], name: Str, wrong: Reading, right: Reading) -> Bool {
  any listed in patch {
    answers_to(listed, name)
      and listed.readings.has(wrong)
      and is_in_time(right, listed.pick)
      and every other in listed.readings { other == wrong or other.minute != right.minute }
  }
}

pub spec fn can_rename(patch: [Mushroom], name: Str, new_name: Str) -> Bool {
  patch.any(it => answers_to(it, name) and it.name == name)
    and not is_blank(new_name)
    and every listed in patch {
      if answers_to(listed, new_name) { answers_to(listed, name) }
    }
}

pub spec fn can_pick(patch: [Mushroom], name: Str, pick: Pick?) -> Bool {
  any listed in patch {
    answers_to(listed, name) and every reading in listed.readings { is_in_time(reading, pick) }
  }
}

spec fn agree(one: Reading, other: Reading) -> Bool { one.minute != other.minute or one == other }

spec fn picks_agree(one: Pick?, other: Pick?) -> Bool {
  one is none or other is none or one == other
}

// No row may disagree with the patch, or with another row.
pub spec fn can_merge(patch: [Mushroom], rows: [Row]) -> Bool {
  every row in rows {
    fits(patch, row) and every other in rows {
      if key_of(other.name) == key_of(row.name) {
        agree(row.reading, other.reading)
          and picks_agree(row.pick, other.pick)
          and is_in_time(row.reading, other.pick)
      }
    }
  }
}

// The row on this line is the first that disagrees with the patch, or with the rows above it.
pub spec fn is_first_clash(patch: [Mushroom], rows: [Row], line: Int) -> Bool {
  any place, row in rows {
    row.line == line and can_merge(patch, rows[..place]) and not can_merge(patch, rows[..place + 1])
  }
}

pub spec fn fits(patch: [Mushroom], row: Row) -> Bool {
  not is_blank(row.name) and every listed in patch {
    if answers_to(listed, row.name) {
      picks_agree(row.pick, listed.pick)
        and is_in_time(row.reading, listed.pick)
        and every other in listed.readings {
          agree(row.reading, other) and is_in_time(other, row.pick)
        }
    }
  }
}

pub spec fn was_recorded(
  before: [Mushroom],
  after: [Mushroom],
  name: Text,
  reading: Reading,
) -> Bool {
  were_added(before, after, [Row { line: 0, name, reading, pick: none }])
}

// Every old reading and pick stays where it was, each row's are under its name, and nothing else
// appears.
pub spec fn were_added(before: [Mushroom], after: [Mushroom], rows: [Row]) -> Bool {
  keeps_all(before, after)
    and adds_only(before, after, rows)
    and picks_only(before, after, rows)
    and every row in rows {
      has_reading(after, row.name, row.reading) and has_its_pick(after, row)
    }
}

spec fn has_its_pick(patch: [Mushroom], row: Row) -> Bool {
  row.pick is none or every listed in patch {
    if answers_to(listed, row.name) { listed.pick == row.pick }
  }
}

spec fn looks_same(was: Mushroom, now: Mushroom) -> Bool {
  now.name == was.name and now.tint == was.tint
}

spec fn same_but_for_readings(was: Mushroom, now: Mushroom) -> Bool {
  looks_same(was, now) and now.pick == was.pick
}

spec fn keeps_all(before: [Mushroom], after: [Mushroom]) -> Bool {
  before.size <= after.size and every place, was in before {
    looks_same(was, after[place])
      and (was.pick is none or after[place].pick == was.pick)
      and every reading in was.readings { after[place].readings.has(reading) }
  }
}

spec fn adds_only(before: [Mushroom], after: [Mushroom], rows: [Row]) -> Bool {
  every place, now in after {
    every reading in now.readings {
      (place < before.size and before[place].readings.has(reading))
        or any row in rows { answers_to(now, row.name) and row.reading == reading }
    }
  }
}

spec fn picks_only(before: [Mushroom], after: [Mushroom], rows: [Row]) -> Bool {
  every place, now in after {
    now.pick is none
      or (place < before.size and before[place].pick == now.pick)
      or any row in rows { answers_to(now, row.name) and row.pick == now.pick }
  }
}

pub spec fn was_corrected(
  before: [Mushroom],
  after: [Mushroom],
  name: Str,
  wrong: Reading,
  right: Reading,
) -> Bool {
  after.size == before.size and every place, was in before {
    now = after[place]
    if answers_to(was, name) {
      same_but_for_readings(was, now)
        and is_permutation(now.readings + [wrong], was.readings + [right])
    } else {
      now == was
    }
  }
}

// A mushroom goes with its only reading.
pub spec fn was_erased(before: [Mushroom], after: [Mushroom], name: Str, reading: Reading) -> Bool {
  if before.any(it => answers_to(it, name) and it.readings.size == 1) {
    return after == before.filter(it => not answers_to(it, name))
  }

  after.size == before.size and every place, was in before {
    now = after[place]
    if answers_to(was, name) {
      same_but_for_readings(was, now) and is_permutation(now.readings + [reading], was.readings)
    } else {
      now == was
    }
  }
}

pub spec fn was_renamed(before: [Mushroom], after: [Mushroom], name: Str, new_name: Str) -> Bool {
  after.size == before.size and every place, was in before {
    now = after[place]
    if answers_to(was, name) {
      now.name == unicode.trim(new_name)
        and now.tint == was.tint
        and now.readings == was.readings
        and now.pick == was.pick
    } else {
      now == was
    }
  }
}

pub spec fn was_picked(before: [Mushroom], after: [Mushroom], name: Str, pick: Pick?) -> Bool {
  after.size == before.size and every place, was in before {
    now = after[place]
    if answers_to(was, name) {
      now.name == was.name
        and now.tint == was.tint
        and now.readings == was.readings
        and now.pick == pick
    } else {
      now == was
    }
  }
}

pub spec fn was_removed(before: [Mushroom], after: [Mushroom], seen: Mushroom) -> Bool {
  after == before.filter(it => it != seen)
}
