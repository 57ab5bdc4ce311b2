// These read the picture's pixels.
import test_tabs { BrowserTab, css }
import ../rules/helpers { ann, bo, few, measured, named, picked_ann, wee }
import ../rules/mushroom { Mushroom }
import ../steps { clock, flip_switch, open_three, open_with, pick, picture, seek_age, seek_hour }

with test_tabs

// Three mushrooms stand in one row, 72 pixels from the bottom, and 80 mm is 0.4 of the picture's
// height. This looks just above the rim of a cap that's this wide and this far open, at a share of
// the way from its middle to its edge.
fn opacity_at_rim(tab: BrowserTab, place: Int, width: F64, openness: F64, outward: F64) -> Int {
  box = tab.bounding_box(css("#patch"))
  radius = width / 80.0 * box.height * 0.2
  stem = radius * 1.9 / openness.sqrt()
  middle = box.width * F64(place + 1) / 4.0 + stem * [-0.06, 0.03, 0.0][place]
  tab.color_at(css("#patch"), middle + radius * outward, box.height - 72.0 - stem - radius * 0.2).a
}

test "a cap is drawn to scale, and is solid up to its last reading" {
  tab = open_three()
  seek_hour(tab, 30)
  expect opacity_at_rim(tab, 0, 60.0, 0.75, 0.94) == 255
  expect opacity_at_rim(tab, 0, 60.0, 0.75, 1.04) < 30
}

test "growth beyond the last reading is a translucent cap around the solid one" {
  tab = open_three()
  expect 70 < opacity_at_rim(tab, 0, 80.0, 1.0, 0.9) < 110
  expect opacity_at_rim(tab, 0, 80.0, 1.0, 1.04) == 0
  expect opacity_at_rim(tab, 0, 60.0, 0.75, 0.94) == 255
}

// Ann was last measured at age 10, and Wee at age 20.
test "at one age, the same growth is solid where it was measured and translucent where it wasn't" {
  tab = open_three()
  flip_switch(tab)
  seek_age(tab, 20)
  expect 70 < opacity_at_rim(tab, 0, 72.0, 0.9, 0.9) < 110
  expect opacity_at_rim(tab, 0, 72.0, 0.9, 1.04) == 0
  expect opacity_at_rim(tab, 0, 60.0, 0.75, 0.94) == 255
  expect opacity_at_rim(tab, 1, 72.0, 0.9, 0.9) == 255
  seek_age(tab, 37)
  expect 70 < opacity_at_rim(tab, 1, 78.6, 0.983, 0.91) < 110
}

// This is ten times Ann's size, so it's drawn alike. It was first measured at hour 30, which is
// age 10.
test "before its first reading, a cap is translucent right through" {
  found_late = measured([(30, 600.0), (40, 720.0), (50, 771.4), (60, 790.2)])
  tab = open_with([named("Late", found_late), wee(), few()])
  is_aligned = each(false, true)
  if is_aligned { flip_switch(tab) }
  if is_aligned { seek_age(tab, 9) } else { seek_hour(tab, 29) }
  for outward in [-0.9, 0.0, 0.9] {
    expect 70 < opacity_at_rim(tab, 0, 58.3, 0.729, outward) < 110
  }

  expect opacity_at_rim(tab, 0, 58.3, 0.729, 1.04) == 0
  if is_aligned { seek_age(tab, 11) } else { seek_hour(tab, 31) }
  expect opacity_at_rim(tab, 0, 61.6, 0.77, 0.9) == 255
}

// Fifteen mushrooms stand in three rows, but the last thirteen haven't come up by hour 57. This
// looks between the first two, this many pixels above the first one's foot.
fn opacity_in_crowd(front: Mushroom?, behind: Mushroom?, hours: Int, height: F64) -> Int {
  unseen = measured([(99, 1.0)])
  tab = open_with(
    [
      named("Front", front else unseen),
      named("Behind", behind else unseen),
      named("Wide", measured([(99, 80.0)])),
    ] + "A B C D E F G H I J K L".words().list().map(name => named(name, unseen))
  )
  tab.resize(1280, 800)

  // The calendar's start depends on the curves, but the playhead rests at hour 99.
  at_rest = tab.value("Time").to_int() else panic("a slider has a number")
  tab.type("Time", "{at_rest - (99 - hours) * 60}")
  box = tab.bounding_box(css("#patch"))
  opacity = tab.color_at(css("#patch"), box.width / 9.0 + 35.0, box.height - 54.0 - height).a
  tab.close()
  opacity
}

// The one behind is half the size, which brings its cap level with the one in front.
test "two guessed caps that overlap are as translucent as either is alone" {
  set_time_limit(120s)
  after_the_last = (ann(), measured([(0, 4.0), (10, 10.0), (20, 20.0), (30, 30.0)]), 57, 90.0)
  before_the_first = (
    measured([(40, 72.0), (50, 77.1), (60, 79.0), (90, 80.0)]),
    measured([(40, 36.0), (50, 38.6), (60, 39.5), (90, 40.0)]),
    38,
    83.0,
  )
  (front, behind, hours, height) = each(after_the_last, before_the_first)
  together = opacity_in_crowd(front, behind, hours, height)
  expect 70 < together < 110
  expect opacity_in_crowd(front, none, hours, height) == together
  expect opacity_in_crowd(none, behind, hours, height) == together
}

test "a mushroom with too few readings is hollow, with a stem of dots" {
  tab = open_three()
  if each(false, true) { flip_switch(tab) }
  box = tab.bounding_box(css("#patch"))
  (x, foot) = (box.width * 0.75, box.height - 72.0)
  expect opacity_at_rim(tab, 2, 45.0, 0.7, 0.5) == 0
  expect tab.color_at(css("#patch"), x, foot - 8.5).a == 255
  expect tab.color_at(css("#patch"), x, foot - 12.8).a == 0
}

test "at one age, a small cap is drawn as wide as a large one" {
  tab = open_three()
  flip_switch(tab)
  seek_age(tab, 10)
  for place in [0, 1] {
    expect opacity_at_rim(tab, place, 60.0, 0.75, 0.94) == 255
    expect opacity_at_rim(tab, place, 60.0, 0.75, 1.04) < 30
  }
}

test "a click on a mushroom puts its name in the form" {
  tab = open_three()
  box = tab.bounding_box(css("#patch"))
  for (across, name) in [(0.25, "Ann"), (0.75, "Few"), (0.5, "Wee")] {
    tab.point_at(css("#patch"), box.width * across, box.height - 150.0)
    tab.pointer_down()
    tab.pointer_up()
    expect tab.value(css("#name")) == name
  }
}

// Eight stand in two rows, a tenth of the picture apart. This is inside the second one's cap, but
// nearer to the third one's stem.
test "a click near the edge of a dotted cap chooses that mushroom" {
  tab = open_with("A B C D E F G H".words().list().map(name => named(name, few())))
  tab.resize(1280, 800)
  tab.point_at(css("#patch"), tab.bounding_box(css("#patch")).width * 0.25 + 55.0, 80.0)
  tab.pointer_down()
  tab.pointer_up()
  expect tab.value(css("#name")) == "B"
}

test "the 50 mm ruler has the caps' scale, and goes at one age" {
  tab = open_three()
  end = 19.5 + 50.0 / 80.0 * tab.bounding_box(css("#patch")).height * 0.4
  expect tab.color_at(css("#patch"), end - 2.0, 66.0).a == 255
  expect tab.color_at(css("#patch"), end + 2.0, 66.0).a == 0
  flip_switch(tab)
  expect tab.color_at(css("#patch"), end - 2.0, 66.0).a == 0
}

test "a cap has a translucent rim until its pick, and is then a stump" {
  tab = open_with([picked_ann(), bo(), few()])
  seek_hour(tab, 35)
  expect picture(tab).starts_with("Ann: maybe 67 mm")
  expect 70 < opacity_at_rim(tab, 0, 67.1, 0.839, 0.94) < 110
  expect opacity_at_rim(tab, 0, 60.0, 0.75, 0.0) == 255
  seek_hour(tab, 36)
  expect picture(tab).starts_with("Ann: picked")
  expect opacity_at_rim(tab, 0, 67.1, 0.839, 0.94) == 0
  expect opacity_at_rim(tab, 0, 60.0, 0.75, 0.0) == 0
  box = tab.bounding_box(css("#patch"))
  expect tab.color_at(css("#patch"), box.width / 4.0, box.height - 82.0).a == 255
}

test "at one age, a picked cap opens with the rest, and keeps its part in the shared curve" {
  tab = open_with([picked_ann(), bo()])
  flip_switch(tab)
  seek_age(tab, 20)
  expect picture(tab) == "Ann: maybe 72 mm. Bo: 36 mm"
  expect tab.has_text(css(".verdict"), "takes 40 h to open")
  expect tab.has_text(css(".verdict"), "The 9 readings of 2 mushrooms")
}

test "a pick that's later than every reading shows its stump at once" {
  tab = open_three()
  pick(tab, "Few")
  expect picture(tab).ends_with("Few: picked") and clock(tab) == "Mar 1, 9:01 AM"
}

// Four stand in two rows, a sixth of the picture apart. Ann and Wee are in front.
test "on a phone, a stump has its caption where the longer ones don't fit" {
  tab = open_with([picked_ann(), bo(), wee(), few()])
  tab.resize(375, 740)
  box = tab.bounding_box(css("#patch"))
  has_caption = [1.5, 3.5].map(sixths => {
    [-4.0, -2.0, 0.0, 2.0, 4.0].any(aside => {
      tab.color_at(css("#patch"), box.width * sixths / 6.0 + aside, box.height - 31.0).a > 0
    })
  })

  expect has_caption == [true, false]
}
