// The open patch's flushes, and which of them is on show.
import ../rules/flush { find_flushes }
import ../rules/mushroom { Mushroom }
import ../rules/patch { Patch }
import ../rules/showing { Showing }
import ./notebook

var on_show = Showing.latest

pub live all = find_flushes(notebook.open.patch.mushrooms)

// This is none while the whole patch is shown.
pub live shown = @on_show.flush_among(@all)

pub fn show(wanted: Showing) { @on_show = wanted }

pub fn follow(mushroom: Mushroom) { @on_show.follow([mushroom], @all) }

pub fn follow_change(before: Patch) {
  @on_show.follow_change(before.mushrooms, notebook.open.patch.mushrooms)
}
