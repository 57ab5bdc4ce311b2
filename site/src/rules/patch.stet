// A patch is all that the grower has recorded. Everything else on the page is worked out from it.
import format
import json { Json }
import unicode
import ./flush { longest_lull }
import ./mushroom { Mushroom, Pick, Reading }
import ./promises
import ./refusal { Refusal }

pub type Patch { pub readonly mushrooms: List<Mushroom> }
  // No two mushrooms answer to one name, or the second could never be chosen or put right.
  claim has_distinct_names(@mushrooms)

spec fn has_distinct_names(mushrooms: [Mushroom]) -> Bool {
  every later in 0..mushrooms.size {
    every earlier in 0..later {
      unicode.name_key(mushrooms[earlier].name) != unicode.name_key(mushrooms[later].name)
    }
  }
}

// A patch as it's saved, before its names have been checked.
data SavedPatch { mushrooms: List<Mushroom> }
pub SavedPatch is Json

pub Patch is Json {
  fn put_to(self, edit out: json.Out, levels: format.Levels) {
    SavedPatch { mushrooms: @mushrooms }.put_to(edit out, levels)
  }

  fn get_from<I: format.Reader of json.In>(edit input: I, levels: format.Levels) -> Patch? {
    saved = try SavedPatch.get_from(edit input, levels)
    input.read_or_unfit(saved.checked(), "must have each name once")
  }
}

fn SavedPatch.checked(self) -> Patch? {
  claim (result is not none) == has_distinct_names(@mushrooms)
  claim if result is some(patch) { patch.mushrooms == @mushrooms }

  var seen = Set<Text>()
  for listed in @mushrooms {
    if not seen.add(unicode.name_key(listed.name)) { return none }
  }

  Patch { mushrooms: @mushrooms }
}

// A line of a file. With no pick, it leaves its mushroom's pick alone.
pub data Row { line: Int, name: Text, reading: Reading, pick: Pick? }

pub type Change =
  | record(name: Text, reading: Reading)
  | correct(name: Text, wrong: Reading, right: Reading)
  | erase(name: Text, reading: Reading)
  | rename(name: Text, new_name: Text)  // The old name has to be spelled as it is in the patch.
  | pick(name: Text, seen: Pick?, pick: Pick?)  // This replaces `seen`. None takes it back.
  | remove(seen: Mushroom)
  | merge(rows: List<Row>)
  | clear(seen: List<Mushroom>)

pub fn Patch.new() -> Patch { Patch { mushrooms: [] } }

// Names are matched whatever their case, so that "pip" doesn't start a second Pip.
fn Patch.place_of(self, name: Str) -> Size? {
  claim if result is some(place) { place < @mushrooms.size }
  claim every place, listed in @mushrooms { promises.answers_to(listed, name) == (result == place) }

  // It looks from the end, since a row of a file is mostly about the newest mushroom.
  wanted = unicode.name_key(unicode.trim(name))
  @mushrooms.find_last_where(other => unicode.name_key(other.name) == wanted)
}

pub fn Patch.named(self, name: Str) -> Mushroom? {
  claim (result is not none) == promises.has_mushroom(@mushrooms, name)
  claim every listed in @mushrooms {
    if promises.answers_to(listed, name) { result == listed }
  }

  @mushrooms[try @place_of(name)]
}

pub fn Patch.apply(edit self, change: Change) {
  claim succeeds == promises.is_allowed(change, old @mushrooms)
  claim if succeeds { promises.was_made(change, old @mushrooms, @mushrooms) }
  claim if fails { identical(self, old self) }
  claim promises.spares_unseen_picks(change, old @mushrooms, @mushrooms)

  match change {
    :record(name, reading) => @add_typed_reading(name, reading)
    :correct(name, wrong, right) => @correct(name, wrong, right)
    :erase(name, reading) => @erase(name, reading)
    :rename(name, new_name) => @rename(name, new_name)
    :pick(name, seen, pick) => @replace_pick(name, seen, pick)
    :remove(seen) => @remove(seen)
    :merge(rows) => self = @merged(rows)
    :clear(seen) => @clear(seen)
  }
}

fn Patch.existing(self, name: Str) -> Size { @place_of(name) else fail Refusal.no_such_mushroom }

// A grower may use a name again in a later flush.
fn Patch.add_typed_reading(edit self, name: Text, reading: Reading) {
  if @named(name) is some(known) and seems_new(reading, known) {
    // After a pick, she's told of the pick instead, as she is for any reading that's later than it.
    known.refuse_after_pick(reading)
    fail Refusal.seems_new(known.last().minute, @unused_name(known.name))
  }

  @add_reading(name, reading)
}

// A reading that's late enough to begin a flush, and this small, is more likely a new cap's than a
// shriveled one's.
fn seems_new(reading: Reading, known: Mushroom) -> Bool {
  reading.minute - known.last().minute > longest_lull
    and reading.width.units * 2 < known.widest().width.units
}

// A file isn't held to `seems_new`, or an export might not import.
fn Patch.add_imported_reading(edit self, row: Row) {
  claim succeeds == promises.fits(old @mushrooms, Row { ..row, pick: none })
  claim if succeeds {
    promises.was_recorded(old @mushrooms, @mushrooms, row.name, row.reading)
  }

  // Even a row that would be skipped needs a name.
  refuse_blank(row.name)
  if @named(row.name) is some(known) and known.readings.has(row.reading) { return }
  @add_reading(row.name, row.reading) catch :minute_taken { fail Refusal.rows_disagree }
}

// Every reading ends up here, typed or imported. A name that the patch doesn't have yet starts a
// new mushroom.
fn Patch.add_reading(edit self, name: Text, reading: Reading) {
  claim succeeds == promises.can_record(old @mushrooms, name, reading)
  claim if succeeds {
    promises.was_recorded(old @mushrooms, @mushrooms, name, reading)
  }

  refuse_blank(name)
  if @place_of(name) is some(place) {
    @mushrooms[place].record(reading)
  } else {
    @mushrooms.push(Mushroom(unicode.trim(name), @unused_tint(), reading))
  }
}

// What the patch already has is skipped, so a file can safely be imported twice.
fn Patch.merged(self, rows: [Row]) -> Patch {
  claim succeeds == promises.can_merge(@mushrooms, rows)
  claim if succeeds { promises.were_added(@mushrooms, result.mushrooms, rows) }
  claim succeeds or (fails :on_line(line, _) and promises.is_first_clash(@mushrooms, rows, line))

  var both = copy self
  for done, row in rows {
    invariant promises.were_added(@mushrooms, both.mushrooms, rows[..done])
    invariant promises.can_merge(@mushrooms, rows[..done])

    both.add_row(row) catch reason { fail Refusal.on_line(row.line, reason) }
  }

  both
}

fn Patch.add_row(edit self, row: Row) {
  claim succeeds
    == (promises.fits(old @mushrooms, row) and promises.is_in_time(row.reading, row.pick))
  claim if succeeds { promises.were_added(old @mushrooms, @mushrooms, [row]) }

  @add_imported_reading(row)
  @add_imported_pick(row)
}

// A file can give a mushroom its pick, but never changes one.
fn Patch.add_imported_pick(edit self, row: Row) {
  given = row.pick else return
  if @named(row.name)?.pick is some(known) and known != given { fail Refusal.picks_disagree }
  @set_pick(row.name, given)
}

fn Patch.correct(edit self, name: Str, wrong: Reading, right: Reading) {
  claim succeeds == promises.can_correct(old @mushrooms, name, wrong, right)
  claim if succeeds {
    promises.was_corrected(old @mushrooms, @mushrooms, name, wrong, right)
  }

  place = @existing(name)
  @mushrooms[place] = @mushrooms[place].corrected(wrong, right)
}

// A mushroom goes with its only reading.
fn Patch.erase(edit self, name: Str, reading: Reading) {
  claim succeeds == promises.has_reading(old @mushrooms, name, reading)
  claim if succeeds {
    promises.was_erased(old @mushrooms, @mushrooms, name, reading)
  }

  place = @existing(name)
  if @mushrooms[place].without(reading) is some(rest) {
    @mushrooms[place] = rest
  } else {
    _ = @mushrooms.remove(place)
  }
}

fn Patch.rename(edit self, name: Str, new_name: Str) {
  claim succeeds == promises.can_rename(old @mushrooms, name, new_name)
  claim if succeeds {
    promises.was_renamed(old @mushrooms, @mushrooms, name, new_name)
  }

  place = @existing(name)
  if @mushrooms[place].name != name { fail Refusal.name_changed }
  if @place_of(new_name) is some(other) and other != place { fail Refusal.name_taken }
  refuse_blank(new_name)
  @mushrooms[place].name = unicode.trim(new_name)
}

fn Patch.replace_pick(edit self, name: Str, seen: Pick?, pick: Pick?) {
  place = @existing(name)
  if @mushrooms[place].pick != seen { fail Refusal.pick_changed }
  @set_pick(name, pick)
}

fn Patch.set_pick(edit self, name: Str, pick: Pick?) {
  claim succeeds == promises.can_pick(old @mushrooms, name, pick)
  claim if succeeds { promises.was_picked(old @mushrooms, @mushrooms, name, pick) }

  place = @existing(name)
  @mushrooms[place].set_pick(pick)
}

// The patch can change while the grower is being asked, and her yes was only to what she saw.
fn Patch.remove(edit self, seen: Mushroom) {
  claim succeeds == (old @mushrooms).has(seen)
  claim if succeeds { promises.was_removed(old @mushrooms, @mushrooms, seen) }

  _ = @mushrooms.remove(@mushrooms.find(seen) else fail Refusal.remove_of_changed_mushroom)
}

fn Patch.clear(edit self, seen: [Mushroom]) {
  if @mushrooms != seen { fail Refusal.clear_of_changed_patch }
  @mushrooms.clear()
}

fn Patch.unused_tint(self) -> Size {
  used = Set.of(@mushrooms.map(it => it.tint))
  for tint in 0..@mushrooms.size {
    if not used.has(tint) { return tint }
  }

  @mushrooms.size
}

fn Patch.unused_name(self, stem: Str) -> Text {
  claim not promises.has_mushroom(@mushrooms, result)

  var number = 2
  while @place_of("{stem} {number}") is not none { number += 1 }
  "{stem} {number}"
}

fn refuse_blank(name: Str) {
  if unicode.trim(name).is_empty() { fail Refusal.blank_name }
}
