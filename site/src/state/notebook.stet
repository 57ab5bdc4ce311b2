// The grower's own patch, which the browser saves, and the sample, which lasts until a reload.
import storage
import extra/undo { History }
import ../rules/flush { find_flushes }
import ../rules/growth { Growth }
import ../rules/mushroom { Reading }
import ../rules/patch { Change, Patch, Row }
import ../rules/refusal { Refusal }
import ../rules/ripening { still_to_pick }
import ../rules/sample { sample_patch }
import ../rules/shared_curve { find_shared }
import ../rules/showing { Showing }
import ../wall_clock
import ./files
import ./notices
import ./other_tabs

pub table Book | label: Str {
  own          | "My patch"
  sample       | "Sample patch"
}

live saved =
  storage.slot("patch", Patch(), area: :unsent, on.outside_change: @saved_history.clear())

var saved_history = History<Patch>.new()
var sandbox = sample_patch(wall_clock.this_minute())
var sandbox_history = History<Patch>.new()
var opened: Book? = none
var on_show = Showing.latest

// A key or a click that has waited for an import arrives ahead of the news from other tabs, so it
// mustn't save anything.
live is_importing = files.import_sheet.running

pub live is_unreadable = @saved.is_unreadable
pub live has_failed = @saved.has_failed

pub live book =
  @opened else (if @saved.found is none and not @is_unreadable { Book.sample } else { Book.own })

pub live open_patch = if @book == :own { @saved.value } else { @sandbox }
pub live flushes = find_flushes(@open_patch.mushrooms)

// This is none while the whole patch is shown.
pub live shown_flush = @on_show.flush_among(@flushes)

// Every cap is fitted before any is left out, so showing a flush can't change a curve.
live fitted = @open_patch.mushrooms.map(mushroom => Growth(mushroom))
pub live growths = @fitted.filter(it => @shown_flush?.holds(it.mushroom) else true)
pub live shared = find_shared(@growths)

// The typical cap is the whole patch's, so that a new flush learns from the old ones.
live typical = find_shared(@fitted)?.typical_cap()
pub live to_pick = still_to_pick(@growths, @typical)

// The name in the form is also what chooses a mushroom, so the two can't disagree.
pub var name = ""
pub live chosen = @open_patch.named(@name)

pub fn choose(wanted: Str) {
  @name = wanted
  show_chosen()
}

fn show_chosen() {
  if @chosen is some(mushroom) { @on_show.follow([mushroom], @flushes) }
}

pub fn show(wanted: Showing) { @on_show = wanted }

pub fn open(wanted: Book) {
  if wanted == @book { return }
  if @chosen is not none { @name = "" }
  (@opened, @on_show) = (wanted, :latest)
}

// A name that the sample doesn't have is a real mushroom's, so its reading has to be saved.
pub fn record(reading: Reading) {
  change = Change.record(@name, reading)
  if @book == :own or @chosen is not none { return apply(change) }

  // The sample stays open after a refusal, even one that brings news of another tab's first save.
  @opened = :sample
  _ = apply_in(:own, change)
  (@opened, @on_show) = (:own, :latest)
  show_chosen()
}

pub fn apply(change: Change) {
  before = apply_in(@book, change)
  @on_show.follow_change(before.mushrooms, @open_patch.mushrooms)
}

// Returns the patch as it was just before, with whatever another tab had saved by then.
fn apply_in(target: Book, change: Change) -> Patch {
  match target {
    :own => {
      if @is_importing { fail Refusal.still_importing }
      before = @saved.change(it => {
        unchanged = copy it
        it.apply(change)
        unchanged
      })

      if before != @saved.value { @saved_history.record(before) }
      before
    }
    :sample => {
      before = copy @sandbox
      @sandbox_history.change(edit @sandbox, it => it.apply(change))
      before
    }
  }
}

// Adds a file's rows to My patch, and returns the patch as it was just before. That can take
// seconds, so it works on a copy, and starts over if another tab has saved meanwhile.
pub fn merge(rows: List<Row>) -> Patch {
  change = Change.merge(rows)

  // As in `record`, a refusal leaves the sample open, though it finds another tab's first save.
  @opened = @book
  loop {
    @saved.read_again()
    before = copy @saved.value
    var merged = copy before
    merged.apply(change)
    await other_tabs.catch_up()
    if replace_own(before, merged) { return before }
  }
}

// Returns false, and saves nothing, if My patch is no longer as it was before.
fn replace_own(before: Patch, after: Patch) -> Bool {
  @saved.change(it => {
    if it != before { fail Refusal.patch_changed }
    it = after
  }) catch :patch_changed {
    return false
  }

  if after != before { @saved_history.record(before) }
  true
}

// For a button, which has no form to show a refusal in.
pub fn apply_or_tell(change: Change) {
  apply(change) catch refusal { notices.tell(refusal) }
}

// A yes is only to the patch that was asked about, since the other may hold the very same
// mushrooms.
pub fn apply_if_open(asked_about: Book, change: Change, otherwise: Refusal) {
  if @book == asked_about { apply_or_tell(change) } else { notices.tell(otherwise) }
}

pub type Direction = back | forward

pub live can_undo = if @book == :own {
  @saved_history.can_undo()
} else {
  @sandbox_history.can_undo()
}

pub live can_redo = if @book == :own {
  @saved_history.can_redo()
} else {
  @sandbox_history.can_redo()
}

// Undoes or redoes a change.
pub fn retrace(direction: Direction) {
  before = copy @open_patch
  match @book {
    :own => {
      if @is_importing { return notices.tell(:still_importing) }

      // If another tab has saved since, this hears of it and clears the history.
      @saved.read_again()
      var restored = copy @saved.value
      if step(edit @saved_history, edit restored, direction) { @saved.set(restored) }
    }
    :sample => _ = step(edit @sandbox_history, edit @sandbox, direction)
  }

  @on_show.follow_change(before.mushrooms, @open_patch.mushrooms)
}

fn step(edit history: History<Patch>, edit value: Patch, direction: Direction) -> Bool {
  if direction == :back { history.undo(edit value) } else { history.redo(edit value) }
}
