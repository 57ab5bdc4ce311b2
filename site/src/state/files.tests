// Exports and imports.
import test_tabs { BrowserTab, css, open_tab, wait }
import ../rules/helpers {
  all_columns, ann, bo, picked_ann, reading_columns, sheet_of, shriveled, six,
}
import ../steps {
  at_hour, begin_import, choose, export_file, flip_switch, import_file, import_rows, names_shown,
  open_book, open_three, open_with, pick_shown, picture, readings, record, rename_chosen,
  save_elsewhere, saved_text, typing,
}

with test_tabs

test "an export is the same when aligned, and restores a patch that was cleared" {
  tab = open_three()
  before = picture(tab)
  tab.click("Export CSV")
  flip_switch(tab)
  tab.click("Export CSV")
  flip_switch(tab)
  [plain, aligned] = tab.downloads() else panic("two files were exported")
  expect aligned == plain and plain.text().contains("\nFew,2027-02-03T12:00:00.000Z,45.0,,\r\n")
  tab.click("Clear the patch")
  tab.click("Clear")
  expect tab.is_visible("Nothing has come up yet") and tab.is_disabled("Export CSV")
  import_file(tab, plain.text())
  expect tab.is_visible("Imported 12 new readings.") and picture(tab) == before
  import_file(tab, plain.text())
  expect tab.is_visible("Imported 0 new readings.")
}

test "a shriveled cap is listed and exported as it was recorded" {
  tab = open_with([shriveled()])
  tab.click(css(".findings button", text: "Shriveled"))
  expect readings(tab)[6..] == ["Feb 4, 12:00 PM 70 mm", "Feb 5, 12:00 PM 55 mm"]
  last_two = "Shriveled,2027-02-04T12:00:00.000Z,70.0,,\r\n"
    + "Shriveled,2027-02-05T12:00:00.000Z,55.0,,\r\n"
  expect export_file(tab).ends_with(last_two)
}

test "an export has a pick on the row of the last reading, and on no other" {
  tab = open_with([picked_ann(), bo()])
  expect export_file(tab).lines().filter(it => not it.ends_with(",,"))
    == [all_columns, "Ann,2027-02-02T06:00:00.000Z,60.0,2027-02-02T11:00:00.000Z,42.5"]
}

test "an export's name says which patch it's of" {
  tab = open_with([ann()])
  tab.click("Export CSV")
  tab.click("Sample patch")
  tab.click("Export CSV")
  expect tab.downloads().map(it => it.name) == ["mushrooms.csv", "sample-mushrooms.csv"]
}

test "a file that's dropped on the sample goes into the grower's own patch" {
  tab = open_tab("/")
  import_rows(tab, ["Oyster,2027-02-20 08:00,14"])
  tab.reload()
  expect picture(tab) == "Oyster: read 14 mm"
}

test "files that are dropped together are imported in turn, and each is a step of Undo" {
  tab = open_with([])
  tab.add_file("a.csv", "text/csv", sheet_of(["A,2027-02-01 08:00,5"]))
  tab.add_file("b.csv", "text/csv", sheet_of(["B,soon,5"]))
  tab.add_file("c.csv", "text/csv", sheet_of(["C,2027-02-01 09:00,7", "C,2027-02-01 19:00,9"]))
  tab.drop_files(css(".theater"), ["a.csv", "b.csv", "c.csv"])
  wait(1s)
  expect tab.is_visible("Imported 1 new reading.")
  expect tab.is_visible("Nothing was imported. Line 2: Write the time as 2027-01-31 08:30.")
  expect tab.is_visible("Imported 2 new readings.") and names_shown(tab) == "A C"
  tab.click("Undo")
  expect names_shown(tab) == "A"
}

test "an import ignores other columns, and goes by names, so a renamed cap comes back" {
  set_time_limit(120s)
  tab = open_with([])
  import_rows(tab, ["by the door,Pip,2027-02-01 08:00,5"], columns: "notes,{reading_columns}")
  expect picture(tab) == "Pip: read 5 mm"
  exported = export_file(tab)
  expect exported.lines() == [all_columns, "Pip,2027-02-01T08:00:00.000Z,5.0,,"]
  choose(tab, "Pip")
  rename_chosen(tab, "Kip")
  import_file(tab, exported)
  expect picture(tab) == "Kip: read 5 mm. Pip: read 5 mm"
}

test "an import that adds nothing leaves nothing to undo" {
  tab = open_with([ann(), bo()])
  import_file(tab, export_file(tab))
  expect tab.is_visible("Imported 0 new readings.") and tab.is_disabled("Undo")
}

test "a file that only picks a mushroom says so" {
  tab = open_with(six())
  import_rows(tab, ["Di,{at_hour(490)},6,{at_hour(555)},20"], columns: all_columns)
  expect tab.is_visible("Imported 0 new readings and 1 new pick.")
  choose(tab, "Di")
  expect pick_shown(tab) == "Picked Feb 24, 3:00 AM, 20 g" and readings(tab).size == 4
}

test "an hour may have one digit, in a reading and in a pick" {
  tab = open_with([])
  import_rows(tab, ["New,2027-02-01 8:00,6,2027-02-01 9:05,12"], columns: all_columns)
  choose(tab, "New")
  expect readings(tab) == ["Feb 1, 8:00 AM 6 mm"]
  expect pick_shown(tab) == "Picked Feb 1, 9:05 AM, 12 g"
  import_rows(tab, ["New,2027-02-01 08:00,6,2027-02-01 09:05,12"], columns: all_columns)
  expect tab.is_visible("Imported 0 new readings.")
}

test "an import takes a reading from this very minute, but not from the next" {
  tab = open_with([], zone: "Asia/Tokyo")
  import_rows(tab, ["Pip,2027-03-01 18:01,5"])
  expect tab.is_visible("Nothing was imported. Line 2: That time hasn't come yet.")
  import_rows(tab, ["Pip,2027-03-01 18:00,5"])
  expect tab.is_visible("Imported 1 new reading.")
}

fn exported_times(tab: BrowserTab) -> List<Text> {
  export_file(tab).lines()[1..].map(row => "{row.split(',').list()[1][..16]}")
}

// A time that the clocks skip moves forward, and one that they repeat is taken the first time.
// Each night has a time before the change, one inside it and one after it, with that time in UTC.
test "on a night when the clocks change, an import and the form agree on a local time" {
  set_time_limit(120s)
  (zone, day, times) = each(
    (
      "America/New_York",
      "2026-03-08",
      [("01:59", "06:59"), ("02:30", "07:30"), ("03:45", "07:45")],
    ),
    (
      "America/New_York",
      "2026-11-01",
      [("00:59", "04:59"), ("01:30", "05:30"), ("02:00", "07:00")],
    ),
    ("Europe/Paris", "2026-03-29", [("01:59", "00:59"), ("02:30", "01:30"), ("03:45", "01:45")]),
    ("Europe/Paris", "2026-10-25", [("01:59", "23:59"), ("02:30", "00:30"), ("03:00", "02:00")]),
  )
  tab = open_with([], zone: zone)
  import_rows(tab, times.map(((local, _)) => "Pip,{day} {local},5"))
  for (local, _) in times { record(tab, "Typed", "5", when: "{day}T{local}") }

  exported = exported_times(tab)
  expect exported[3..].map(it => "{it[11..]}") == times.map(((_, utc)) => "{utc}")
  expect exported[..3] == exported[3..]
}

test "a tab saves nothing else while it imports, and keeps the typing to try again" {
  tab = open_with([])
  record(tab, "Pip", "5", when: at_hour(0))
  saved = saved_text(tab)
  begin_import(tab, sheet_of(["New,{at_hour(5)},6,,"], columns: all_columns))
  record(tab, "Pip", "7", when: at_hour(5))
  tab.click("Undo")
  advice = "An import was still running, so nothing was changed. Try again."
  expect tab.has_text(css(".reading-form"), advice) and tab.has_text(css(".toast"), advice)
  expect saved_text(tab) == saved
  wait(1s)
  tab.press_in("Cap (mm)", "enter")
  expect picture(tab) == "Pip: read 7 mm. New: read 6 mm"
}

test "a file with a bad row adds nothing" {
  tab = open_three()
  before = picture(tab)
  import_rows(tab, ["A,2027-02-20 08:00,14", "A,Tuesday,15"])
  expect tab.is_visible("Nothing was imported. Line 3: Write the time as 2027-01-31 08:30.")
  expect picture(tab) == before
}

test "a file that isn't UTF-8 is refused with no line" {
  tab = open_with([ann(), bo()])
  import_file(tab, concat(["{reading_columns}\nC", [232], "pe,2027-02-01 08:00,5\n"]))
  expect tab.is_visible("Nothing was imported. That isn't a text file in UTF-8.")
  expect names_shown(tab) == "Ann Bo" and tab.is_disabled("Undo")
}

test "a local time at either end of the calendar is refused in words" {
  tab = open_with([], zone: each("America/New_York", "Asia/Tokyo"))
  import_rows(tab, ["Pip,0001-01-01 00:00,5"])
  expect tab.is_visible("Nothing was imported. Line 2: That's before 2000. Check the year.")
  import_rows(tab, ["Pip,9999-12-31 23:59,5"])
  expect tab.is_visible("Nothing was imported. Line 2: That time hasn't come yet.")
}

test "a file that breaks a rule of picking is refused whole, by its line" {
  set_time_limit(120s)
  tab = open_with([picked_ann(), bo()])
  before = saved_text(tab)
  for (bad, advice) in [
    (
      "Ann,{at_hour(36)},70,,",
      "That mushroom was picked on Feb 2, 11:00 AM, so a reading can't be later.",
    ),
    (
      "Ann,{at_hour(30)},60,{at_hour(35)},40",
      "That mushroom has a different pick, in the patch or on an earlier line.",
    ),
    (
      "Bo,{at_hour(30)},30,{at_hour(39)},",
      "That mushroom was last read on Feb 2, 4:00 PM, so its pick can't be earlier.",
    ),
    ("Bo,{at_hour(40)},36,,10", "A weight needs the time of its pick."),
  ] {
    import_rows(tab, ["Bo,{at_hour(5)},6,,", bad], columns: all_columns)
    expect tab.is_visible("Nothing was imported. Line 3: {advice}")
    expect saved_text(tab) == before
    tab.click("Dismiss")
  }
}

const good_row = "New,2027-02-01 08:00,6,,"

test "an import that's refused for two widths in one minute names the line" {
  tab = open_with([ann(), bo()])
  import_rows(tab, [good_row, "Bo,2027-02-01 10:00,11,,"], columns: all_columns)
  expect tab.is_visible(
    "Nothing was imported. Line 3: A mushroom would have two different widths in the same minute."
  )
  expect not picture(tab).contains("New")
}

test "an import that's refused for a blank name names the line, and leaves the sample open" {
  tab = open_tab("/")
  tab.type("Cap (mm)", "12")
  import_rows(tab, [good_row, ",2027-02-01 10:00,11,,"], columns: all_columns)
  expect open_book(tab) == "Sample patch" and typing(tab) == ["", "12", ""]
  expect tab.is_visible("Nothing was imported. Line 3: Give the mushroom a name.")
}

test "whichever row is at fault, a refused import names it and leaves the whole page as it was" {
  set_time_limit(5m)
  tab = open_with(six())
  saved = saved_text(tab)
  match each("first visit", "sample", "early flush") {
    "first visit" => {
      save_elsewhere(tab, none)
      tab.reload()
      save_elsewhere(tab, saved, is_heard: false)
    }
    "sample" => tab.click("Sample patch")
    else => tab.type("Show", "Flush 1: Feb 1 to Feb 2")
  }

  choose(tab, "Pip")
  tab.type("Cap (mm)", "12")
  tab.type("When, if not now", at_hour(5))
  tab.press_in("Time", "home")
  before = (tab.screen(), picture(tab), typing(tab), saved)
  for bad in [
    " ,{at_hour(10)},11,,",
    "Bo,{at_hour(10)},11,,",
    "new,{at_hour(8)},7,,",
    "Bo,{at_hour(10)},10,{at_hour(20)},",
    "Bo,soon,11,,",
    "Bo,{at_hour(11)}",
  ] {
    import_rows(tab, [good_row, "", bad, "Ann,{at_hour(0)},9,,"], columns: all_columns)
    expect tab.has_text(css(".toast"), "Nothing was imported. Line 4: ")
    tab.click("Dismiss")
    wait(1s)
    expect (tab.screen(), picture(tab), typing(tab), saved_text(tab)) == before
  }
}
