import test_tabs { BrowserTab, css }
import ../rules/helpers { bo, cy, measured, named, picked, picked_ann, six }
import ../steps { at_hour, export_file, import_file, open_with, pick, saved_text }

with test_tabs

fn listed(tab: BrowserTab) -> List<Text> { tab.texts(css(".yields tbody tr", showing: "picked")) }

const four_picked: List<Text> = [
  "Flush 1 Feb 1 to Feb 2 2 of 2 picked 52.7 g",
  "Flush 2 Feb 21 to Mar 1 2 of 4 picked 1 not weighed 3 g",
  "Whole patch Feb 1 to Mar 1 4 of 6 picked 1 not weighed 55.7 g",
]

test "every flush's yield is listed, and then the whole patch's, whichever is shown" {
  set_time_limit(120s)
  tab = open_with(six())
  pick(tab, "Ann", when: at_hour(35), weight: "42.5")
  pick(tab, "Bo", when: at_hour(40), weight: "10.2")
  pick(tab, "Cy", when: at_hour(580))
  expect listed(tab) == [
    "Flush 1 Feb 1 to Feb 2 2 of 2 picked 52.7 g",
    "Flush 2 Feb 21 to Mar 1 1 of 4 picked 1 not weighed –",
    "Whole patch Feb 1 to Mar 1 3 of 6 picked 1 not weighed 52.7 g",
  ]
  pick(tab, "Fay", weight: "3")
  expect listed(tab) == four_picked
  for shown in ["Flush 1: Feb 1 to Feb 2", "All"] {
    tab.type("Show", shown)
    expect listed(tab) == four_picked
  }
}

test "an export brings back the readings, picks and yields, and importing again changes nothing" {
  set_time_limit(120s)
  var patch = six()
  patch[0] = picked_ann()
  patch[1] = picked(bo(), 40, weight: 10.2)
  patch[2] = picked(cy(), 580)
  patch[5] = picked(patch[5], 681, weight: 3.0)
  tab = open_with(patch)
  saved = saved_text(tab)
  sheet = export_file(tab)
  tab.click("Clear the patch")
  tab.click("Clear")
  expect listed(tab).is_empty()
  old_columns = sheet.lines().map(row => row.split(',').list()[..3].join(",")).join("\n")
  for (text, news) in [
    (sheet, "Imported 24 new readings and 4 new picks."),
    (sheet, "Imported 0 new readings."),
    (old_columns, "Imported 0 new readings."),
  ] {
    import_file(tab, text)
    expect tab.is_visible(news)
    expect saved_text(tab) == saved and listed(tab) == four_picked
    tab.click("Dismiss")
  }
}

test "thirty flushes are all listed, with their years and in the grower's zone, and fit a phone" {
  set_time_limit(120s)
  names = List.filled_by(30, place => "Cap {place}")
  caps = List.filled_by(30, place => named(names[place], measured([(place * -120, 5.0)])))
  tab = open_with(caps, zone: "America/New_York")
  tab.resize(360, 740)
  expect listed(tab)[29..]
    == ["Flush 30 Jan 31 0 of 1 picked –", "Whole patch Sep 8, 2026 to Jan 31 0 of 30 picked –"]
  expect not tab.overflows_horizontally(css("html, .theater"))
  expect tab.bounding_box(css(".yields table")).width <= tab.bounding_box(css(".yields")).width
}
