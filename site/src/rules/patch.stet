// A patch is all that the grower has recorded. Everything else on the page is worked out from it.
import format
import json { Json }
import unicode
import ./mushroom { Mushroom, Reading, Refusal }

pub type Patch { pub readonly mushrooms: List<Mushroom> }
  // No two mushrooms answer to one name, or the second could never be chosen or put right.
  claim has_distinct_names(@mushrooms)

spec fn has_distinct_names(mushrooms: [Mushroom]) -> Bool {
  every later in 0..mushrooms.size {
    every earlier in 0..later {
      unicode.name_key(mushrooms[earlier].name) != unicode.name_key(mushrooms[later].name)
    }
  }
}

// A patch as it's saved, before its names have been checked.
data SavedPatch { mushrooms: List<Mushroom> }
pub SavedPatch is Json

pub Patch is Json {
  fn put_to(self, edit out: json.Out, levels: format.Levels) {
    SavedPatch { mushrooms: @mushrooms }.put_to(edit out, levels)
  }

  fn get_from<I: format.Reader of json.In>(edit input: I, levels: format.Levels) -> Patch? {
    saved = try SavedPatch.get_from(edit input, levels)
    input.read_or_unfit(saved.checked(), "must have each name once")
  }
}

fn SavedPatch.checked(self) -> Patch? {
  claim (result is not none) == has_distinct_names(@mushrooms)
  claim if result is some(patch) { patch.mushrooms == @mushrooms }

  var seen = Set<Text>()
  for listed in @mushrooms {
    if not seen.add(unicode.name_key(listed.name)) { return none }
  }

  Patch { mushrooms: @mushrooms }
}

pub type Change =
  | record(name: Text, reading: Reading)
  | correct(name: Text, wrong: Reading, right: Reading)
  | erase(name: Text, reading: Reading)
  | rename(name: Text, new_name: Text)
  | remove(name: Text)
  | merge(rows: List<(Text, Reading)>)
  | clear

pub fn Patch.new() -> Patch { Patch { mushrooms: [] } }

// Names are matched whatever their case, so that "pip" doesn't start a second Pip.
fn Patch.place_of(self, name: Str) -> Size? {
  wanted = unicode.name_key(unicode.trim(name))
  @mushrooms.find_where(other => unicode.name_key(other.name) == wanted)
}

pub fn Patch.named(self, name: Str) -> Mushroom? { @mushrooms[try @place_of(name)] }

pub fn Patch.apply(edit self, change: Change) {
  claim if fails { identical(self, old self) }

  match change {
    :record(name, reading) => @record(name, reading)
    :correct(name, wrong, right) => {
      place = @existing(name)
      @mushrooms[place] = @mushrooms[place].corrected(wrong, right)
    }
    :erase(name, reading) => @erase(@existing(name), reading)
    :rename(name, new_name) => @rename(@existing(name), new_name)
    :remove(name) => _ = @mushrooms.remove(@existing(name))
    :merge(rows) => self = @merged(rows)
    :clear => @mushrooms.clear()
  }
}

fn Patch.existing(self, name: Str) -> Size { @place_of(name) else fail Refusal.no_such_mushroom }

// A name that the patch doesn't have yet starts a new mushroom.
fn Patch.record(edit self, name: Str, reading: Reading) {
  // The new reading is kept, and no mushroom loses an earlier one.
  claim if succeeds { @mushrooms.any(it => it.readings.has(reading)) }
  claim every place, before in old @mushrooms {
    place < @mushrooms.size and before.readings.all(it => @mushrooms[place].readings.has(it))
  }

  if @place_of(name) is some(place) {
    @mushrooms[place].record(reading)
  } else {
    @mushrooms.push(Mushroom(tidy(name), @unused_tint(), reading))
  }
}

// Readings that the patch already has are skipped, so a file can safely be imported twice.
fn Patch.merged(self, rows: [(Text, Reading)]) -> Patch {
  var both = copy self
  for (name, reading) in rows {
    if both.named(name) is some(known) and known.readings.has(reading) { continue }
    both.record(name, reading) catch :minute_taken { fail Refusal.rows_disagree }
  }

  both
}

// A mushroom goes with its only reading.
fn Patch.erase(edit self, place: Size, reading: Reading) {
  if @mushrooms[place].without(reading) is some(rest) {
    @mushrooms[place] = rest
  } else {
    _ = @mushrooms.remove(place)
  }
}

fn Patch.rename(edit self, place: Size, name: Str) {
  if @place_of(name) is some(other) and other != place { fail Refusal.name_taken }
  @mushrooms[place].name = tidy(name)
}

fn Patch.unused_tint(self) -> Size {
  for tint in 0..@mushrooms.size {
    if not @mushrooms.any(other => other.tint == tint) { return tint }
  }

  @mushrooms.size
}

fn tidy(name: Str) -> Text {
  trimmed = unicode.trim(name)
  if trimmed.is_empty() { fail Refusal.blank_name }
  trimmed
}
