// The grower's own patch, which the browser saves, and the sample, which lasts until a reload.
import storage
import ../rules/entry { minute_of }
import ../rules/growth { Growth }
import ../rules/patch { Change, Patch }
import ../rules/sample { sample_patch }
import ../rules/shared_curve { find_shared }

pub table Book | label: Str {
  own          | "My patch"
  sample       | "Sample patch"
}

live saved = storage.slot("patch", Patch(), area: :unsent)
var sandbox = sample_patch(this_minute())
var picked: Book? = none

pub live is_unreadable = @saved.is_unreadable

pub live book =
  @picked else (if @saved.found is none and not @is_unreadable { Book.sample } else { Book.own })

pub live open_patch = if @book == :own { @saved.value } else { @sandbox }
pub live growths = @open_patch.mushrooms.map(mushroom => Growth(mushroom))
pub live shared = find_shared(@growths)

// The name in the form is also what chooses a mushroom, so the two can't disagree.
pub var name = ""
pub live chosen = @open_patch.named(@name)

pub fn choose(wanted: Str) { @name = wanted }

pub fn open(wanted: Book) {
  if wanted == @book { return }
  if @chosen is not none { @name = "" }
  @picked = wanted
}

pub fn apply(change: Change) {
  match @book {
    :own => @saved.change(it => it.apply(change))
    :sample => @sandbox.apply(change)
  }
}

pub fn this_minute() -> Int { minute_of(Clock.now()) }
