import test_tabs { BrowserTab, css, open_tab, wait }
import ../rules/helpers { ann_and_bo, bo_and_picked_ann, shriveled, six }
import ../steps {
  at_hour, begin_import, choose, drop, flip_switch, open_book, open_three, open_with, pick_shown,
  picture, readings, record, typing,
}

with test_tabs

test "an export is the same when aligned, and restores a patch that was cleared" {
  tab = open_three()
  before = picture(tab)
  tab.click("Export CSV")
  flip_switch(tab)
  tab.click("Export CSV")
  flip_switch(tab)
  [plain, aligned] = tab.downloads() else panic("two files were exported")
  expect aligned == plain and plain.text().contains("\nFew,2027-02-03T12:00:00.000Z,45.0,,\r\n")
  tab.click("Clear the patch")
  tab.click("Clear")
  expect tab.is_visible("Nothing has come up yet") and tab.is_disabled("Export CSV")
  drop(tab, "backup.csv", plain.text())
  expect tab.is_visible("Imported 12 new readings.") and picture(tab) == before
  drop(tab, "again.csv", plain.text())
  expect tab.is_visible("Imported 0 new readings.")
}

test "a shriveled cap is listed and exported as it was recorded" {
  tab = open_with([("Sid", shriveled())])
  tab.click(css(".findings button", text: "Sid"))
  expect readings(tab)[6..] == ["Feb 4, 12:00 PM 70 mm", "Feb 5, 12:00 PM 55 mm"]
  tab.click("Export CSV")
  last_two = "Sid,2027-02-04T12:00:00.000Z,70.0,,\r\nSid,2027-02-05T12:00:00.000Z,55.0,,\r\n"
  expect tab.downloads()[0].text().ends_with(last_two)
}

test "a file that's dropped on the sample goes into the grower's own patch" {
  tab = open_tab("/")
  drop(tab, "log.csv", "mushroom,time,width_mm\nOyster,2027-02-20 08:00,14\n")
  tab.reload()
  expect picture(tab) == "Oyster: read 14 mm"
}

test "a file with a bad row adds nothing, and a Clear that's declined removes nothing" {
  tab = open_three()
  before = picture(tab)
  drop(tab, "log.csv", "mushroom,time,width_mm\nA,2027-02-20 08:00,14\nA,Tuesday,15\n")
  expect tab.is_visible("Nothing was imported. Line 3: Write the time as 2027-01-31 08:30.")
  tab.click("Clear the patch")
  expect tab.has_text(css("dialog"), "with 12 readings in all")
  tab.click("Cancel")
  expect picture(tab) == before
}

// A first visit turns from the sample to the grower's own patch as soon as one is saved.
test "a yes to clearing the sample doesn't clear a patch that another tab has just begun" {
  first = open_tab("/")
  first.click("Clear the patch")
  second = open_tab("/")
  second.click("Start my own patch")
  record(second, "Pip", "5")
  first.click("Clear")
  expect picture(second) == "Pip: read 5 mm"
  expect first.is_visible("The patch changed while you were deciding, so nothing was cleared.")
}

test "a file that's dropped on the question doesn't get the grower's patch cleared" {
  tab = open_three()
  tab.click(each("Sample patch", "My patch"))
  tab.click("Clear the patch")
  drop(tab, "log.csv", "mushroom,time,width_mm\nOyster,2027-02-04 18:00,14\n", onto: "dialog")
  tab.click("Clear")
  expect picture(tab) == "Big: maybe 80 mm. Wee: 36 mm. Few: read 45 mm. Oyster: read 14 mm"
}

test "a yes to clearing the sample doesn't clear the same mushrooms from My patch" {
  tab = open_tab("/")
  tab.click("Export CSV")
  tab.click("Clear the patch")
  drop(tab, "sample.csv", tab.downloads()[0].text(), onto: "dialog")
  saved = tab.stored(:unsent, "patch")
  tab.click("Clear")
  expect tab.stored(:unsent, "patch") == saved
  expect tab.is_visible("The patch changed while you were deciding, so nothing was cleared.")
}

fn exported_times(tab: BrowserTab) -> List<Text> {
  tab.click("Export CSV")
  sheet = (tab.downloads().last() else panic("a file was exported")).text()
  sheet.lines()[1..].map(row => "{row.split(',').list()[1][..16]}")
}

// A time that the clocks skip moves forward, and one that they repeat is taken the first time.
// Each night has a time before the change, one inside it and one after it, with that time in UTC.
test "on a night when the clocks change, an import and the form agree on a local time" {
  set_time_limit(120s)
  (zone, day, times) = each(
    (
      "America/New_York",
      "2026-03-08",
      [("01:59", "06:59"), ("02:30", "07:30"), ("03:45", "07:45")],
    ),
    (
      "America/New_York",
      "2026-11-01",
      [("00:59", "04:59"), ("01:30", "05:30"), ("02:00", "07:00")],
    ),
    ("Europe/Paris", "2026-03-29", [("01:59", "00:59"), ("02:30", "01:30"), ("03:45", "01:45")]),
    ("Europe/Paris", "2026-10-25", [("01:59", "23:59"), ("02:30", "00:30"), ("03:00", "02:00")]),
  )
  tab = open_with([], zone: zone)
  rows = times.map(((local, _)) => "Pip,{day} {local},5\n").join("")
  drop(tab, "night.csv", "mushroom,time,width_mm\n{rows}")
  for (local, _) in times { record(tab, "Typed", "5", when: "{day}T{local}") }

  exported = exported_times(tab)
  expect exported[3..].map(it => "{it[11..]}") == times.map(((_, utc)) => "{utc}")
  expect exported[..3] == exported[3..]
}

test "a local time at either end of the calendar is refused in words" {
  tab = open_with([], zone: each("America/New_York", "Asia/Tokyo"))
  drop(tab, "early.csv", "mushroom,time,width_mm\nPip,0001-01-01 00:00,5\n")
  expect tab.is_visible("Nothing was imported. Line 2: That's before 2000. Check the year.")
  drop(tab, "late.csv", "mushroom,time,width_mm\nPip,9999-12-31 23:59,5\n")
  expect tab.is_visible("Nothing was imported. Line 2: That time hasn't come yet.")
}

test "an import takes a reading from this very minute, but not from the next" {
  tab = open_with([], zone: "Asia/Tokyo")
  drop(tab, "next.csv", "mushroom,time,width_mm\nPip,2027-03-01 18:01,5\n")
  expect tab.is_visible("Nothing was imported. Line 2: That time hasn't come yet.")
  drop(tab, "now.csv", "mushroom,time,width_mm\nPip,2027-03-01 18:00,5\n")
  expect tab.is_visible("Imported 1 new reading.")
}

test "however a reading comes in, its confirmation says so just when the save failed" {
  set_time_limit(3m)
  tab = open_with([])
  tab.set_storage_full(true)
  record(tab, "First", "5")
  tab.click("Dismiss")
  is_full = each(true, false)
  tab.set_storage_full(is_full)
  tab.click(each("Sample patch", "My patch"))
  confirmation = if each(true, false) {
    drop(tab, "log.csv", "mushroom,time,width_mm\nOyster,2027-02-20 08:00,14\n")
    "Imported 1 new reading."
  } else {
    record(tab, "Oyster", "14")
    "Recorded 14 mm"
  }

  expect tab.has_text(css("body"), confirmation)
  expect tab.has_text(css("body"), "My patch couldn't be saved") == is_full
  expect (tab.stored(:unsent, "patch") else "").contains("Oyster") == not is_full
}

const all_columns = "mushroom,time,width_mm,picked,weight_g"

test "an export has a pick on the row of the last reading, and on no other" {
  tab = open_with(bo_and_picked_ann())
  tab.click("Export CSV")
  expect tab.downloads()[0].text().lines().filter(it => not it.ends_with(",,"))
    == [all_columns, "Ann,2027-02-02T06:00:00.000Z,60.0,2027-02-02T11:00:00.000Z,42.5"]
}

test "a file that only picks a mushroom says so" {
  tab = open_with(six())
  drop(tab, "di.csv", "{all_columns}\nDi,{at_hour(490)},6,{at_hour(555)},20\n")
  expect tab.is_visible("Imported 0 new readings and 1 new pick.")
  choose(tab, "Di")
  expect pick_shown(tab) == "Picked Feb 24, 3:00 AM, 20 g" and readings(tab).size == 4
}

test "a file that breaks a rule of picking is refused whole, by its line" {
  set_time_limit(120s)
  tab = open_with(bo_and_picked_ann())
  before = tab.stored(:unsent, "patch")
  for (bad, advice) in [
    (
      "Ann,{at_hour(36)},70,,",
      "That mushroom was picked on Feb 2, 11:00 AM, so a reading can't be later.",
    ),
    (
      "Ann,{at_hour(30)},60,{at_hour(35)},40",
      "That mushroom has a different pick, in the patch or on an earlier line.",
    ),
    (
      "Bo,{at_hour(30)},30,{at_hour(39)},",
      "That mushroom was last read on Feb 2, 4:00 PM, so its pick can't be earlier.",
    ),
    ("Bo,{at_hour(40)},36,,10", "A weight needs the time of its pick."),
  ] {
    drop(tab, "log.csv", "{all_columns}\nBo,{at_hour(5)},6,,\n{bad}\n")
    expect tab.is_visible("Nothing was imported. Line 3: {advice}")
    expect tab.stored(:unsent, "patch") == before
    tab.click("Dismiss")
  }
}

test "an import starts over from what another tab saves meanwhile, and Undo keeps that" {
  set_time_limit(120s)
  tab = open_with(bo_and_picked_ann())
  theirs = (tab.stored(:unsent, "patch") else "").replace("Bo", "Theirs")
  begin_import(tab, "log.csv", "{all_columns}\nNew,{at_hour(5)},6,,\n")
  tab.store(:unsent, "patch", theirs, is_heard: each(true, false))
  wait(1s)
  expect tab.is_visible("Imported 1 new reading.")
  expect picture(tab) == "Ann: picked. Theirs: 36 mm. New: read 6 mm"
  tab.click("Undo")
  expect tab.stored(:unsent, "patch") == theirs
}

test "an import is refused if what another tab saves meanwhile clashes with it" {
  tab = open_with(bo_and_picked_ann())
  theirs = (tab.stored(:unsent, "patch") else "").replace("42.5", "55.0")
  begin_import(tab, "log.csv", "{all_columns}\nAnn,{at_hour(5)},12,{at_hour(35)},42.5\n")
  tab.store(:unsent, "patch", theirs, is_heard: false)
  wait(1s)
  expect tab.has_text(css("body"), "Nothing was imported. Line 2: That mushroom has a different")
  expect tab.stored(:unsent, "patch") == theirs
}

test "a tab saves nothing else while it imports, and keeps the typing to try again" {
  tab = open_with([])
  record(tab, "Pip", "5", when: at_hour(0))
  saved = tab.stored(:unsent, "patch")
  begin_import(tab, "log.csv", "{all_columns}\nNew,{at_hour(5)},6,,\n")
  record(tab, "Pip", "7", when: at_hour(5))
  tab.click("Undo")
  advice = "An import was still running, so nothing was changed. Try again."
  expect tab.has_text(css(".reading-form"), advice) and tab.has_text(css(".toast"), advice)
  expect tab.stored(:unsent, "patch") == saved
  wait(1s)
  tab.press_in("Cap (mm)", "enter")
  expect picture(tab) == "Pip: read 7 mm. New: read 6 mm"
}

const new_cap = "{all_columns}\nNew,2027-02-01 08:00,6,,"

test "an import that's refused for two widths in one minute names the line" {
  tab = open_with(ann_and_bo())
  drop(tab, "log.csv", "{new_cap}\nBo,2027-02-01 10:00,11,,\n")
  expect tab.is_visible(
    "Nothing was imported. Line 3: A mushroom would have two different widths in the same minute."
  )
  expect not picture(tab).contains("New")
}

test "an import that's refused for a blank name names the line, and leaves the sample open" {
  tab = open_tab("/")
  tab.type("Cap (mm)", "12")
  drop(tab, "log.csv", "{new_cap}\n,2027-02-01 10:00,11,,\n")
  expect open_book(tab) == "Sample patch" and typing(tab) == ["", "12", ""]
  expect tab.is_visible("Nothing was imported. Line 3: Give the mushroom a name.")
}

test "an hour may have one digit, in a reading and in a pick" {
  tab = open_with([])
  drop(tab, "short.csv", "{all_columns}\nNew,2027-02-01 8:00,6,2027-02-01 9:05,12\n")
  choose(tab, "New")
  expect readings(tab) == ["Feb 1, 8:00 AM 6 mm"]
  expect pick_shown(tab) == "Picked Feb 1, 9:05 AM, 12 g"
  drop(tab, "long.csv", "{all_columns}\nNew,2027-02-01 08:00,6,2027-02-01 09:05,12\n")
  expect tab.is_visible("Imported 0 new readings.")
}

test "whichever row is at fault, a refused import names it and leaves the whole page as it was" {
  set_time_limit(5m)
  tab = open_with(six())
  saved = tab.stored(:unsent, "patch")
  match each("first visit", "sample", "early flush") {
    "first visit" => {
      tab.store(:unsent, "patch", none)
      tab.reload()
      tab.store(:unsent, "patch", saved, is_heard: false)
    }
    "sample" => tab.click("Sample patch")
    else => tab.type("Show", "Flush 1: Feb 1 to Feb 2")
  }

  choose(tab, "Pip")
  tab.type("Cap (mm)", "12")
  tab.type("When, if not now", at_hour(5))
  tab.press_in("Time", "home")
  before = (tab.screen(), picture(tab), typing(tab), saved)
  for bad in [
    " ,{at_hour(10)},11,,",
    "Bo,{at_hour(10)},11,,",
    "new,{at_hour(8)},7,,",
    "Bo,{at_hour(10)},10,{at_hour(20)},",
    "Bo,soon,11,,",
    "Bo,{at_hour(11)}",
  ] {
    drop(tab, "log.csv", "{new_cap}\n\n{bad}\nAnn,{at_hour(0)},9,,\n")
    expect tab.has_text(css(".toast"), "Nothing was imported. Line 4: ")
    tab.click("Dismiss")
    wait(1s)
    expect (tab.screen(), picture(tab), typing(tab), tab.stored(:unsent, "patch")) == before
  }
}
