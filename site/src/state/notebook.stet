// The patch that's on the page.
import ../rules/growth { Growth }
import ../rules/sample { sample_patch }

var patch = sample_patch(this_minute())

pub live growths = @patch.mushrooms.map(mushroom => Growth(mushroom))

pub fn this_minute() -> Int { Clock.now().ms() / 60_000 }
