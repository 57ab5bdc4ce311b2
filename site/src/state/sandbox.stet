// The sample patch, whose changes last until a reload.
import extra/undo { History }
import ../rules/patch { Patch }
import ../rules/sample { sample_patch }
import ../wall_clock
import ./history { Contents, Step }

var patch = sample_patch(wall_clock.this_minute())
var past = History<Patch>.new()

pub fn contents() -> Contents { Contents(@patch, @past) }

// Returns the patch as it was just before.
pub fn perform(step: Step) -> Patch {
  before = copy @patch
  match step {
    :make(change) => @past.change(edit @patch, it => it.apply(change))
    :retrace(direction) => _ = direction.go(edit @past, edit @patch)
  }

  before
}
