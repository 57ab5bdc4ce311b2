// What My patch and the sample have in common. Each is changed in steps, and has its own Undo.
import extra/undo { History }
import ../rules/patch { Change, Patch }

pub type Direction = back | forward
pub type Step = make(Change) | retrace(Direction)

pub data Contents { patch: Patch, can_undo: Bool, can_redo: Bool }

pub fn Contents.new(patch: Patch, past: History<Patch>) -> Contents {
  Contents { patch, can_undo: past.can_undo(), can_redo: past.can_redo() }
}

// Returns false if there's no step that way.
pub fn Direction.go(self, edit past: History<Patch>, edit patch: Patch) -> Bool {
  if self == :back { past.undo(edit patch) } else { past.redo(edit patch) }
}
