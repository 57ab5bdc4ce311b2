// The caps that are on show, with their curves and their ready times.
import ../rules/growth { Growth }
import ../rules/ripening { still_to_pick }
import ../rules/shared_curve { find_shared }
import ./flushes
import ./notebook

// Every cap is fitted before any is left out, so showing a flush can't change a curve.
live fitted = notebook.open.patch.mushrooms.map(mushroom => Growth(mushroom))
pub live growths = @fitted.filter(it => flushes.shown?.holds(it.mushroom) else true)
pub live shared = find_shared(@growths)

// The typical cap is the whole patch's, so that a new flush learns from the old ones.
live typical = find_shared(@fitted)?.typical_cap
pub live to_pick = still_to_pick(@growths, @typical)
