import test_tabs { BrowserTab, css, wait }
import ../rules/helpers { ann, bo, cy, di, few, measured, named, picked, six, sudden }
import ../rules/mushroom { Mushroom }
import ../steps { at_hour, clock, names_shown, open_with, pick, record, remove }

with test_tabs

fn listed(tab: BrowserTab) -> List<Text> { tab.texts(css(".to-pick li")) }

// By hand, Cy is ready at 5:14. Its last reading is rounded down, which makes that a minute sooner.
const cy_listed = "Cy Feb 23, 5:13 PM ready"
const di_listed = "Di maybe Feb 24, 3:14 AM ready"
const eve_listed = "Eve maybe Mar 1, 10:37 AM"
const fay_listed = "Fay roughly Mar 2, 12:24 PM"

test "a cap turns ready as its minute comes, and leaves the list once it's picked" {
  set_time_limit(120s)
  tab = open_with(six())
  expect listed(tab) == [cy_listed, di_listed, eve_listed, fay_listed]
  wait(96m)
  expect listed(tab) == [cy_listed, di_listed, eve_listed, fay_listed]
  wait(1m)
  expect listed(tab)[2] == "{eve_listed} ready"
  wait(8m)
  pick(tab, "Cy")
  expect listed(tab) == [di_listed, "{eve_listed} ready", fay_listed]
}

test "the list has the caps that are shown, earliest first, and a click chooses one" {
  tab = open_with(six().reversed() + [named("Abe", ann())])
  tab.type("Show", "All")
  expect tab.texts(css(".to-pick .name")) == ["Bo", "Ann", "Abe", "Cy", "Di", "Eve", "Fay"]
  tab.click(di_listed)
  expect tab.texts(css(".readings h2")) == ["Di"]
}

// The table is sure of Sudden's full width.
test "a time is a maybe if only the fastest moment is" {
  tab = open_with([sudden()])
  expect listed(tab)[0].starts_with("Sudden maybe Feb 1")
}

test "with no curves, there's nothing to pick" {
  tab = open_with([few()])
  expect listed(tab).is_empty() and tab.has_text(css(".to-pick"), "Nothing for now.")
}

fn open_at_one_age(mushrooms: [Mushroom]) -> BrowserTab {
  tab = open_with(mushrooms)
  tab.set_reduced_motion(true)
  tab.click("All one age")
  tab
}

test "a young cap is listed with its own flush, and a click chooses it" {
  tab = open_at_one_age(six())
  expect listed(tab) == [cy_listed, di_listed, eve_listed, fay_listed]
  tab.click(fay_listed)
  expect tab.texts(css(".readings h2")) == ["Fay"]
  tab.type("Show", "Flush 1: Feb 1 to Feb 2")
  expect tab.texts(css(".to-pick .name")) == ["Ann", "Bo"]
}

test "a new flush learns from two old caps, picked or not, but not from one" {
  set_time_limit(120s)
  tab = open_at_one_age(each([ann(), bo()], [picked(ann(), 40), picked(bo(), 40)]))
  record(tab, "Gil", "6", when: at_hour(670))
  expect names_shown(tab) == "Gil" and listed(tab) == ["Gil roughly Mar 2, 6:37 AM"]
  record(tab, "Gil", "30", when: at_hour(680))
  expect listed(tab) == ["Gil roughly Mar 1, 8:37 PM"]
  remove(tab, "Bo")
  tab.type("Show", "Flush 2: Feb 28 to Mar 1")
  expect names_shown(tab) == "Gil" and listed(tab).is_empty()
  expect tab.has_text(css(".to-pick"), "once two caps in the patch have been caught opening")
}

test "young caps turn ready like the others, and picking one leaves the rest alone" {
  (hal, ida) = (named("Hal", measured([(675, 50.0)])), named("Ida", measured([(660, 30.0)])))
  tab = open_at_one_age([ann(), bo(), hal, ida])
  ida_listed = "Ida roughly Mar 1, 12:37 AM ready"
  expect listed(tab) == [ida_listed, "Hal roughly Mar 1, 3:00 AM ready"]
  pick(tab, "Hal")
  expect listed(tab) == [ida_listed]
}

// By hand, the rough time is 4:18:34, which rounds up.
test "from its fourth reading, a cap goes by its own curve" {
  eve = named("Eve", measured([(650, 8.0), (660, 20.0), (670, 40.0)]))
  tab = open_at_one_age([ann(), bo(), eve])
  expect listed(tab) == ["Eve roughly Mar 1, 4:19 AM ready"]
  record(tab, "Eve", "60", when: at_hour(680))
  expect listed(tab) == [eve_listed]
}

test "a cap leaves the list if its fourth reading shows that it hasn't grown" {
  jo = named("Jo", measured([(640, 20.0), (650, 20.0), (660, 21.0)]))
  tab = open_at_one_age([ann(), bo(), jo])
  expect listed(tab) == ["Jo roughly Mar 1, 6:15 AM ready"]
  record(tab, "Jo", "21", when: at_hour(670))
  expect listed(tab).is_empty()
}

// Kit's readings bridge the 440 hours between Ann's flush and Cy's.
test "a young cap that joins two flushes changes no other cap's time" {
  tab = open_with([ann(), bo(), cy(), di(), named("Kit", measured([(100, 5.0), (400, 6.0)]))])
  expect names_shown(tab) == "Ann Bo Cy Di Kit" and listed(tab)[2].starts_with("Kit roughly")
  (joined, verdict) = (listed(tab), tab.texts(css(".verdict")))
  apart = open_with([ann(), bo(), cy(), di()])
  apart.type("Show", "All")
  expect listed(apart) == joined[..2] + joined[3..] and apart.texts(css(".verdict")) == verdict
}

test "a tiny cap is listed even if mistyped years make the typical one take decades" {
  ancient = measured([(-230_000, 400.0), (-150_000, 600.0), (-75_000, 800.0), (0, 1000.0)])
  tab = open_with([
    named("Old", ancient),
    named("Older", ancient),
    named("Speck", measured([(680, 0.1)])),
  ])
  expect listed(tab).size == 1 and listed(tab)[0].contains(", 21")
  tab.press_in("Time", "end")
  expect clock(tab).contains(", 21") and names_shown(tab) == "Speck"
}
