// Which of the two patches is open.
import ../rules/patch { Patch }
import ./history { Step }
import ./my_patch
import ./sandbox

pub table Book | label: Str {
  own          | "My patch"
  sample       | "Sample patch"
}

// Until a patch is turned to, the sample is open for as long as nothing has been saved.
var turned_to: Book? = none

pub live book = @turned_to else (if my_patch.is_begun { Book.own } else { Book.sample })
pub live open = if @book == :own { my_patch.contents() } else { sandbox.contents() }

pub fn turn_to(wanted: Book) { @turned_to = wanted }

// Changing My patch may find another tab's first save, which would turn a first visit away from the
// sample. Call this first, and a refusal leaves the page as it was.
pub fn hold_open() { turn_to(@book) }

// Returns that patch as it was just before.
pub fn perform(target: Book, step: Step) -> Patch {
  if target == :own { my_patch.perform(step) } else { sandbox.perform(step) }
}
