import test_tabs { BrowserTab, css, wait }
import ../rules/helpers { early_and_large, opened_unseen, seldom_measured, six }
import ../steps { open_with, pick }

with test_tabs

fn listed(tab: BrowserTab) -> List<Text> { tab.texts(css(".to-pick li")) }

// The ticket has 5:12 for Cy, give or take three minutes. This rounds to the nearest.
const cy = "Cy Feb 23, 5:13 PM ready"
const di = "Di maybe Feb 24, 3:14 AM ready"
const eve = "Eve maybe Mar 1, 10:37 AM"

test "a cap turns ready as its minute comes, and leaves the list once it's picked" {
  set_time_limit(120s)
  tab = open_with(six())
  expect listed(tab) == [cy, di, eve]
  wait(96m)
  expect listed(tab) == [cy, di, eve]
  wait(1m)
  expect listed(tab)[2] == "{eve} ready"
  wait(8m)
  pick(tab, "Cy")
  expect listed(tab) == [di, "{eve} ready"]
}

test "the list has the caps that are shown, earliest first, and a click chooses one" {
  tab = open_with(six().reversed() + [("Abe", early_and_large())])
  tab.type("Show", "All")
  expect tab.texts(css(".to-pick .name")) == ["Bo", "Ann", "Abe", "Cy", "Di", "Eve"]
  tab.click(di)
  expect tab.texts(css(".readings h2")) == ["Di"]
}

// The table is sure of Gus's full width.
test "a time is a maybe if only the fastest moment is" {
  tab = open_with([("Gus", opened_unseen())])
  expect listed(tab)[0].starts_with("Gus maybe Feb 1")
}

test "with no curves, there's nothing to pick" {
  tab = open_with([("Few", seldom_measured())])
  expect listed(tab).is_empty() and tab.has_text(css(".to-pick"), "Nothing for now.")
}
