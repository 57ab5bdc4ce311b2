import test_tabs { BrowserTab, css, in_row }
import ../rules/helpers { ann, bo, cy, di, picked }
import ../steps {
  at_hour, choose, clock, export_file, import_rows, names_shown, open_with, picture, record,
  rename_chosen, save_has, saved_text,
}

with test_tabs

const first_flush = "Flush 1: Feb 1 to Feb 2"
const second_flush = "Flush 2: Feb 21 to Feb 25"

fn open_four() -> BrowserTab { open_with([ann(), bo(), cy(), di()]) }

fn expect_shared(tab: BrowserTab, hours: Int, readings: Int, mushrooms: Int) {
  expect tab.has_text(css(".verdict"), "takes {hours} h to open")
  expect tab.has_text(css(".verdict"), "The {readings} readings of {mushrooms} mushrooms")
}

test "a patch opens on its latest flush, and each has its own shared curve" {
  tab = open_four()
  saved = saved_text(tab)
  expect names_shown(tab) == "Cy Di" and tab.value("Show") == "1"
  expect_shared(tab, 80, 9, 2)
  tab.type("Show", first_flush)
  expect names_shown(tab) == "Ann Bo"
  expect_shared(tab, 40, 9, 2)
  tab.type("Show", "All")
  expect names_shown(tab) == "Ann Bo Cy Di"
  expect_shared(tab, 60, 18, 4)
  expect saved_text(tab) == saved and tab.is_disabled("Undo")
}

fn all_that_shows(tab: BrowserTab) -> List<Text> {
  tab.texts(css(".findings")) + [picture(tab), clock(tab), tab.value("Time")]
}

test "a flush is shown as if the patch held no other, wherever the playhead was" {
  tab = open_four()
  tab.press_in("Time", "home")
  tab.type("Show", first_flush)
  among_others = all_that_shows(tab)
  expect among_others == all_that_shows(open_with([ann(), bo()]))
}

test "Export and Clear take the whole patch, whichever flush is shown" {
  tab = open_four()
  tab.type("Show", second_flush)
  expect export_file(tab).lines().size == 1 + 18
  tab.click("Clear the patch")
  expect tab.has_text(css("dialog"), "The whole patch goes, every flush, with 18 readings in all.")
  tab.click("Clear")
  expect picture(tab) == "An empty patch"
}

test "choosing a mushroom shows its flush, unless All is shown" {
  tab = open_four()
  choose(tab, "Ann")
  expect names_shown(tab) == "Ann Bo" and tab.value("Show") == "0"
  choose(tab, "")
  expect names_shown(tab) == "Ann Bo"
  tab.type("Show", "All")
  record(tab, "Cy", "97", when: at_hour(590))
  expect names_shown(tab) == "Ann Bo Cy Di"
}

test "flushes follow the readings as they change" {
  set_time_limit(120s)
  tab = open_with([ann(), picked(bo(), 100)])
  record(tab, "Gil", "5", when: at_hour(136))
  expect names_shown(tab) == "Ann Bo Gil" and not tab.is_visible("Show")
  tab.click("Correct")
  tab.type("Measured at", at_hour(136, minutes: 1))
  tab.click("Save")
  expect names_shown(tab) == "Gil" and tab.is_visible("Show")
  expect tab.count(css(".theater option")) == 3 and tab.value("Show") == "1"
  record(tab, "Ann", "80", when: at_hour(60))
  expect names_shown(tab) == "Ann Bo Gil" and not tab.is_visible("Show")
}

test "erasing a reading shows its mushroom's flush, as do Undo and Redo, but a pick doesn't" {
  set_time_limit(120s)
  tab = open_four()
  choose(tab, "Ann")
  for button in [in_row("20 mm", "Erase"), "Undo", "Redo"] {
    tab.type("Show", second_flush)
    expect names_shown(tab) == "Cy Di"
    tab.click(button)
    expect names_shown(tab) == "Ann Bo"
  }

  tab.type("Show", second_flush)
  tab.click("Pick")
  tab.click("Save")
  expect names_shown(tab) == "Cy Di"
}

test "a rename shows its mushroom's flush, but undoing it doesn't, since no reading changes" {
  set_time_limit(120s)
  tab = open_four()
  choose(tab, "Ann")
  tab.type("Show", second_flush)
  rename_chosen(tab, "Anna")
  expect names_shown(tab) == "Anna Bo"
  tab.type("Show", second_flush)
  tab.click("Undo")
  expect names_shown(tab) == "Cy Di" and not save_has(tab, "Anna")
}

test "an import, or turning to the other patch and back, opens on the latest flush" {
  set_time_limit(120s)
  tab = open_four()
  tab.type("Show", each(first_flush, "All"))
  if each(true, false) {
    import_rows(tab, ["Ann,{at_hour(40)},72"])
  } else {
    tab.click("Sample patch")
    tab.click("My patch")
  }

  expect names_shown(tab) == "Cy Di"
}

test "a reading that's typed on the sample opens My patch on its own flush" {
  tab = open_four()
  tab.click("Sample patch")
  record(tab, "Ann", "72", when: at_hour(40))
  expect names_shown(tab) == "Ann Bo"
}
