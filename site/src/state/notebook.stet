// The grower's own patch, which the browser saves, and the sample, which lasts until a reload.
import storage
import extra/undo { History }
import ../rules/patch { Change, Patch, Row }
import ../rules/refusal { Refusal }
import ../rules/sample { sample_patch }
import ../wall_clock
import ./other_tabs

pub table Book | label: Str {
  own          | "My patch"
  sample       | "Sample patch"
}

live saved =
  storage.slot("patch", Patch(), area: :unsent, on.outside_change: @saved_history.clear())

var saved_history = History<Patch>.new()
var sandbox = sample_patch(wall_clock.this_minute())
var sandbox_history = History<Patch>.new()
var opened: Book? = none

pub live is_unreadable = @saved.is_unreadable
pub live has_failed = @saved.has_failed

pub live book =
  @opened else (if @saved.found is none and not @is_unreadable { Book.sample } else { Book.own })

pub live open_patch = if @book == :own { @saved.value } else { @sandbox }

pub fn turn_to(wanted: Book) { @opened = wanted }

// Changing My patch may find another tab's first save, which would turn a first visit away from the
// sample. Call this first, and a refusal leaves the page as it was.
pub fn hold_open() { turn_to(@book) }

// Returns the patch as it was just before, with whatever another tab had saved by then.
pub fn apply_in(target: Book, change: Change) -> Patch {
  match target {
    :own => {
      before = @saved.change(it => {
        unchanged = copy it
        it.apply(change)
        unchanged
      })

      if before != @saved.value { @saved_history.record(before) }
      before
    }
    :sample => {
      before = copy @sandbox
      @sandbox_history.change(edit @sandbox, it => it.apply(change))
      before
    }
  }
}

// Adds a file's rows to My patch, and returns the patch as it was just before. That can take
// seconds, so it works on a copy, and starts over if another tab has saved meanwhile.
pub fn merge(rows: List<Row>) -> Patch {
  change = Change.merge(rows)
  loop {
    @saved.read_again()
    before = copy @saved.value
    var merged = copy before
    merged.apply(change)
    await other_tabs.catch_up()
    if replace_own(before, merged) { return before }
  }
}

// Returns false, and saves nothing, if My patch is no longer as it was before.
fn replace_own(before: Patch, after: Patch) -> Bool {
  @saved.change(it => {
    if it != before { fail Refusal.patch_changed }
    it = after
  }) catch :patch_changed {
    return false
  }

  if after != before { @saved_history.record(before) }
  true
}

pub type Direction = back | forward

pub live can_undo = if @book == :own {
  @saved_history.can_undo()
} else {
  @sandbox_history.can_undo()
}

pub live can_redo = if @book == :own {
  @saved_history.can_redo()
} else {
  @sandbox_history.can_redo()
}

// Undoes or redoes a change.
pub fn retrace(direction: Direction) {
  match @book {
    :own => {
      // If another tab has saved since, this hears of it and clears the history.
      @saved.read_again()
      var restored = copy @saved.value
      if step(edit @saved_history, edit restored, direction) { @saved.set(restored) }
    }
    :sample => _ = step(edit @sandbox_history, edit @sandbox, direction)
  }
}

fn step(edit history: History<Patch>, edit value: Patch, direction: Direction) -> Bool {
  if direction == :back { history.undo(edit value) } else { history.redo(edit value) }
}
