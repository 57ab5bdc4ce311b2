import test_tabs { wait }
import ../rules/helpers { few }
import ../steps {
  clock, flip_switch, open_three, open_with, picture, record, saved_text, seek_age, seek_hour,
}

with test_tabs

// Ann's odds of being open are 1 at hour 20, and triple every ten hours. Wee is 50 hours behind.
test "the slider shows each cap as it was at that time" {
  tab = open_three()
  expect clock(tab) == "Feb 4, 6:00 PM" and tab.value("Time") == "{107 * 60}"
  expect picture(tab) == "Ann: maybe 80 mm. Wee: 36 mm. Few: read 45 mm"
  seek_hour(tab, 20)
  expect clock(tab) == "Feb 1, 8:00 PM"
  expect picture(tab) == "Ann: 40 mm. Wee: not seen yet. Few: not seen yet"
  seek_hour(tab, 50)
  expect picture(tab) == "Ann: maybe 77 mm. Wee: 4 mm. Few: read 20 mm"
}

test "Play starts from the beginning, Pause holds it, and it stops at the end" {
  set_time_limit(120s)
  tab = open_three()
  tab.click("Play")
  wait(1s)
  tab.click("Pause")
  held = clock(tab)
  wait(1s)
  expect clock(tab) == held and held.starts_with("Jan 31")
  tab.click("Play")
  wait(16s)
  expect clock(tab) == "Feb 5, 11:00 AM" and tab.is_visible("Play")
}

test "the switch opens the caps together, and changes nothing that's saved" {
  tab = open_three()
  (saved, before) = (saved_text(tab), picture(tab))
  flip_switch(tab)
  expect tab.is_visible("Pause")
  seek_age(tab, 0)
  expect clock(tab) == "The fastest moment"
  expect picture(tab) == "Ann: 40 mm. Wee: 20 mm. Few: read 45 mm"
  seek_age(tab, 20)
  expect picture(tab) == "Ann: maybe 72 mm. Wee: 36 mm. Few: read 45 mm"
  flip_switch(tab)
  expect picture(tab) == before and saved_text(tab) == saved
}

test "a switch that's flipped back halfway ends where it began" {
  tab = open_three()
  before = picture(tab)
  tab.click("All one age")
  wait(700ms)
  flip_switch(tab)
  expect picture(tab) == before and tab.is_visible("Play")
}

test "the slider takes over from the switch halfway, and the clocks still line up" {
  tab = open_three()
  tab.click("All one age")
  wait(500ms)
  seek_age(tab, -10)
  wait(2s)
  expect picture(tab) == "Ann: 20 mm. Wee: 10 mm. Few: read 45 mm" and tab.is_visible("Play")
}

test "a reading that's recorded during play is shown at once" {
  tab = open_three()
  tab.click("Play")
  record(tab, "New", "3", when: "2027-02-05T08:00")
  wait(1s)
  expect clock(tab) == "Feb 5, 8:00 AM" and picture(tab).ends_with("New: read 3 mm")
}

test "nothing moves by itself for someone who has asked for less motion" {
  tab = open_three()
  tab.set_reduced_motion(true)
  tab.click("All one age")
  expect clock(tab) == "37 h after the fastest" and tab.is_visible("Play")
}

test "the switch says so when there's nothing to align" {
  tab = open_with([few()])
  flip_switch(tab)
  expect clock(tab) == "No curves to align yet" and picture(tab) == "Few: read 45 mm"
}
