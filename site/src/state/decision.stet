// A change that the grower takes time over, in a dialog or at a question. Meanwhile, another tab or
// an import can change what she saw. A patch itself refuses a change to a reading, a name, a pick
// or a mushroom that's no longer as she saw it, and this refuses what a patch can't know of.
import ../rules/patch { Change }
import ../rules/refusal { Refusal }
import ./changes
import ./notebook { Book }

pub type Decision {
  begun_in: Book,                       // The other patch may hold the very same mushrooms.
  pub has_mushroom_gone: Bool = false,  // Another cap may have its name by now.
}

pub fn begin() -> Decision { Decision { begun_in: notebook.book } }

pub fn Decision.carry_out(self, change: Change) {
  if @begun_in != notebook.book { fail refusal_in_other_patch(change) }
  if @has_mushroom_gone { fail Refusal.no_such_mushroom }
  changes.apply(change)
}

table refusal_in_other_patch(change: Change) -> Refusal {
  :remove(_) => :remove_in_other_patch
  :clear(_)  => :clear_of_changed_patch
  else       => :save_in_other_patch
}
