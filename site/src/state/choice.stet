// What the grower chooses to look at: a patch, and a mushroom in it.
import ./flushes
import ./notebook { Book }

// The name in the form is also what chooses a mushroom, so the two can't disagree.
pub var name = ""
pub live mushroom = notebook.open.patch.named(@name)

pub fn choose(wanted: Str) {
  @name = wanted
  show_its_flush()
}

pub fn show_its_flush() {
  if @mushroom is some(chosen) { flushes.follow(chosen) }
}

// A mushroom's name is left behind with its patch, but a new one stays in the form.
pub fn open(wanted: Book) {
  if wanted == notebook.book { return }
  if @mushroom is not none { @name = "" }
  notebook.turn_to(wanted)
  flushes.show(:latest)
}
