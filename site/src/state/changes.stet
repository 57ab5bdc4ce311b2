// The changes that the grower makes by hand, and their Undo.
import ../rules/mushroom { Reading }
import ../rules/patch { Change, Patch }
import ../rules/refusal { Refusal }
import ./choice
import ./files
import ./flushes
import ./history { Direction, Step }
import ./notebook { Book }
import ./notices

// A name that the sample doesn't have is a real mushroom's, so its reading has to be saved.
pub fn record(reading: Reading) {
  change = Change.record(choice.name, reading)
  if notebook.book == :own or choice.mushroom is not none { return apply(change) }
  notebook.hold_open()
  _ = apply_in(:own, change)

  // Unlike `choice.open`, this keeps the name, and so chooses the mushroom that was just read.
  notebook.turn_to(:own)
  flushes.show(:latest)
  choice.show_its_flush()
}

pub fn apply(change: Change) { flushes.follow_change(apply_in(notebook.book, change)) }

// For a button, which has no form to show a refusal in.
pub fn apply_or_tell(change: Change) {
  apply(change) catch refusal { notices.tell(refusal) }
}

// Undoes or redoes a change.
pub fn retrace(direction: Direction) {
  before = perform(notebook.book, :retrace(direction)) catch refusal {
    return notices.tell(refusal)
  }

  flushes.follow_change(before)
}

// The claims in app.stet check each change that comes through here.
fn apply_in(target: Book, change: Change) -> Patch { perform(target, :make(change)) }

fn perform(target: Book, step: Step) -> Patch {
  // A key or a click that has waited for an import arrives ahead of the news from other tabs, so it
  // mustn't save anything.
  if target == :own and files.import_sheet.running { fail Refusal.still_importing }
  notebook.perform(target, step)
}
