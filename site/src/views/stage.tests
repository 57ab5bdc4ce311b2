// These read the picture's pixels.
import test_tabs { BrowserTab, css }
import ../steps { flip_switch, open_three, seek_age, seek_hour }

with test_tabs

// Three mushrooms stand in one row, 72 pixels from the bottom, and 80 mm is 0.4 of the picture's
// height. This looks just above the rim of a cap that's this wide and this far open, at a share of
// the way from its middle to its edge.
fn opacity_at_rim(tab: BrowserTab, place: Int, width: F64, openness: F64, outward: F64) -> Int {
  box = tab.bounding_box(css("#patch"))
  radius = width / 80.0 * box.height * 0.2
  stem = radius * 1.9 / openness.sqrt()
  middle = box.width * F64(place + 1) / 4.0 + stem * [-0.06, 0.03, 0.0][place]
  tab.color_at(css("#patch"), middle + radius * outward, box.height - 72.0 - stem - radius * 0.2).a
}

test "a cap is drawn to scale, and is solid up to its last reading" {
  tab = open_three()
  seek_hour(tab, 30)
  expect opacity_at_rim(tab, 0, 60.0, 0.75, 0.94) == 255
  expect opacity_at_rim(tab, 0, 60.0, 0.75, 1.04) < 30
}

test "growth beyond the last reading is a translucent cap around the solid one" {
  tab = open_three()
  expect 70 < opacity_at_rim(tab, 0, 80.0, 1.0, 0.9) < 110
  expect opacity_at_rim(tab, 0, 80.0, 1.0, 1.04) == 0
  expect opacity_at_rim(tab, 0, 60.0, 0.75, 0.94) == 255
}

test "a mushroom with too few readings is hollow, with a stem of dots" {
  tab = open_three()
  box = tab.bounding_box(css("#patch"))
  (x, foot) = (box.width * 0.75, box.height - 72.0)
  expect opacity_at_rim(tab, 2, 45.0, 0.7, 0.5) == 0
  expect tab.color_at(css("#patch"), x, foot - 8.5).a == 255
  expect tab.color_at(css("#patch"), x, foot - 12.8).a == 0
}

test "at one age, a small cap is drawn as wide as a large one" {
  tab = open_three()
  flip_switch(tab)
  seek_age(tab, 10)
  for place in [0, 1] {
    expect opacity_at_rim(tab, place, 60.0, 0.75, 0.94) == 255
    expect opacity_at_rim(tab, place, 60.0, 0.75, 1.04) < 30
  }
}

test "a click on a mushroom puts its name in the form" {
  tab = open_three()
  box = tab.bounding_box(css("#patch"))
  for (across, name) in [(0.25, "Big"), (0.75, "Few"), (0.5, "Wee")] {
    tab.point_at(css("#patch"), box.width * across, box.height - 150.0)
    tab.pointer_down()
    tab.pointer_up()
    expect tab.value(css("#name")) == name
  }
}

test "the 50 mm ruler has the caps' scale, and goes at one age" {
  tab = open_three()
  end = 19.5 + 50.0 / 80.0 * tab.bounding_box(css("#patch")).height * 0.4
  expect tab.color_at(css("#patch"), end - 2.0, 66.0).a == 255
  expect tab.color_at(css("#patch"), end + 2.0, 66.0).a == 0
  flip_switch(tab)
  expect tab.color_at(css("#patch"), end - 2.0, 66.0).a == 0
}
