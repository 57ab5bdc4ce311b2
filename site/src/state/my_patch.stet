// The grower's own patch, which the browser saves and her tabs share.
import storage
import extra/undo { History }
import ../rules/patch { Change, Patch, Row }
import ./history { Contents, Direction, Step }
import ./other_tabs

live saved = storage.slot("patch", Patch(), area: :unsent, on.outside_change: @past.clear())
var past = History<Patch>.new()

pub live is_unreadable = @saved.is_unreadable
pub live is_begun = @saved.found is not none or @is_unreadable
pub live has_failed_to_save = @saved.has_failed

pub fn contents() -> Contents { Contents(@saved.value, @past) }

// Returns the patch as it was just before.
pub fn perform(step: Step) -> Patch {
  match step {
    :make(change) => make(change)
    :retrace(direction) => retrace(direction)
  }
}

// The change is made to the latest save, even one that this tab hasn't heard of.
fn make(change: Change) -> Patch {
  before = @saved.change(it => {
    unchanged = copy it
    it.apply(change)
    unchanged
  })

  if before != @saved.value { @past.record(before) }
  before
}

fn retrace(direction: Direction) -> Patch {
  before = copy @saved.value

  // If another tab has saved since, this hears of it and clears the history.
  @saved.read_again()
  var restored = copy @saved.value
  if direction.go(edit @past, edit restored) { @saved.set(restored) }
  before
}

// Adds a file's rows, and returns the patch as it was just before. That can take seconds, so it
// works on a copy, and starts over if another tab has saved meanwhile.
pub fn add_rows(rows: List<Row>) -> Patch {
  change = Change.merge(rows)
  loop {
    @saved.read_again()
    before = copy @saved.value
    var merged = copy before
    merged.apply(change)
    await other_tabs.catch_up()
    replace_unchanged(before, merged) catch ChangedMeanwhile(_) { continue }
    return before
  }
}

type ChangedMeanwhile {}

fn replace_unchanged(before: Patch, after: Patch) {
  @saved.change(it => {
    if it != before { fail ChangedMeanwhile {} }
    it = after
  })

  if after != before { @past.record(before) }
}
