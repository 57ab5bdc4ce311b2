// What a tab does about the saves of others. test/two_tabs.mjs races two real ones.
import test_tabs { BrowserTab, css, open_tab, role, wait }
import ../rules/helpers { all_columns, ann, bo, cy, di, measured, named, picked_ann, sheet_of }
import ../steps {
  at_hour, begin_import, choose, confirm_removal, edit_elsewhere, export_file, import_file,
  names_shown, open_book, open_few, open_with, pick, pick_shown, picture, readings, record, remove,
  rename_chosen, save_elsewhere, save_has, save_pick, saved_text, typing,
}

with test_tabs

test "two tabs record into one patch, even if one hasn't heard from the other" {
  first = open_with([])
  second = open_tab("/")
  record(first, "Pip", "5")
  record(second, "Moss", "6")
  _ = edit_elsewhere(first, "Pip", "Kip", is_heard: false)
  record(first, "Fern", "7")
  expect picture(first) == "Kip: read 5 mm. Moss: read 6 mm. Fern: read 7 mm"
  expect picture(second) == picture(first)
}

test "a tab that hasn't heard of another's pick still can't record after it" {
  tab = open_with([ann(), bo()])
  standing = saved_text(tab)
  pick(tab, "Ann", when: at_hour(35))
  theirs = saved_text(tab)
  save_elsewhere(tab, standing)
  save_elsewhere(tab, theirs, is_heard: false)
  record(tab, "Ann", "70", when: at_hour(36))
  expect tab.is_visible("That mushroom was picked on Feb 2, 11:00 AM, so a reading can't be later.")
  expect saved_text(tab) == theirs
}

test "a refusal leaves a first visit's sample open, though it finds another tab's save" {
  other = open_tab("/", browser: "other")
  record(other, "Mine", "12")
  tab = open_tab("/")
  save_elsewhere(tab, saved_text(other), is_heard: false)
  record(tab, "Mine", "13")
  expect tab.is_visible("That mushroom already has a reading in that minute.")
  expect open_book(tab) == "Sample patch" and typing(tab) == ["Mine", "13", ""]
}

test "Undo never erases what another tab has recorded since" {
  tab = open_few()
  tab.click("Remove")
  confirm_removal(tab)
  theirs = edit_elsewhere(tab, "Wee", "Theirs", is_heard: false)
  tab.click("Undo")
  expect saved_text(tab) == theirs and tab.is_disabled("Undo")
}

test "a tab follows a new flush that another begins, unless a mushroom has been chosen in it" {
  set_time_limit(120s)
  tab = open_with([ann(), bo()])
  is_chosen = each(false, true)
  if is_chosen { choose(tab, "Ann") }
  record(open_tab("/"), "Gil", "6", when: at_hour(670))
  expect names_shown(tab) == if is_chosen { "Ann Bo" } else { "Gil" }
}

test "a flush stays on show as it's renumbered or thinned, until its last mushroom goes" {
  set_time_limit(120s)
  tab = open_with([ann(), bo(), cy(), di(), named("Late", measured([(120, 5.0)]))])
  choose(tab, "Ann")
  record(open_tab("/"), "Old", "5", when: at_hour(-500))
  expect names_shown(tab) == "Ann Bo Late" and tab.value("Show") == "1"
  for (name, left) in [("Late", "Ann Bo"), ("Ann", "Bo"), ("Bo", "Cy Di")] {
    remove(tab, name)
    expect names_shown(tab) == left
  }
}

test "an import starts over from what another tab saves meanwhile, and Undo keeps that" {
  set_time_limit(120s)
  tab = open_with([picked_ann(), bo()])
  begin_import(tab, sheet_of(["New,{at_hour(5)},6,,"], columns: all_columns))
  theirs = edit_elsewhere(tab, "Bo", "Theirs", is_heard: each(true, false))
  wait(1s)
  expect tab.is_visible("Imported 1 new reading.")
  expect picture(tab) == "Ann: picked. Theirs: 36 mm. New: read 6 mm"
  tab.click("Undo")
  expect saved_text(tab) == theirs
}

test "an import is refused if what another tab saves meanwhile clashes with it" {
  tab = open_with([picked_ann(), bo()])
  begin_import(tab, sheet_of(["Ann,{at_hour(5)},12,{at_hour(35)},42.5"], columns: all_columns))
  theirs = edit_elsewhere(tab, "42.5", "55.0", is_heard: false)
  wait(1s)
  expect tab.has_text(css("body"), "Nothing was imported. Line 2: That mushroom has a different")
  expect saved_text(tab) == theirs
}

const pick_changed = "That mushroom's pick changed while you were deciding, so nothing was saved."
const other_patch = "The other patch opened while you were deciding, so nothing was changed."

fn whole_yield(tab: BrowserTab) -> Text {
  tab.texts(css(".yields tbody tr")).last() else panic("Yield has a line for the whole patch")
}

test "a pick is refused if another tab records a later reading while it's being typed" {
  tab = open_with([ann(), bo()])
  choose(tab, "Ann")
  tab.click("Pick")
  record(open_tab("/"), "Ann", "70", when: at_hour(36))
  save_pick(tab, at_hour(35), "")
  expect tab.has_text(css("dialog"), "last read on Feb 2, 12:00 PM")
}

test "a pick that's left open doesn't replace one that another tab has made or corrected" {
  set_time_limit(120s)
  first = open_with([ann()])
  choose(first, "Ann")
  first.click("Pick")
  second = open_tab("/")
  pick(second, "Ann", when: at_hour(35), weight: "55")
  first.click("Save")
  expect first.has_text(css("dialog"), pick_changed)
  expect whole_yield(first).contains("55 g") and whole_yield(second).contains("55 g")

  first.click("Cancel")
  first.click("Correct the pick")
  expect first.value("Picked at, if not now") == at_hour(35)
  expect first.value("Weight (g), if weighed") == "55.0"
  second.click("Correct the pick")
  save_pick(second, at_hour(35), "56")
  first.type("Picked at, if not now", at_hour(36))
  first.click("Save")
  expect first.has_text(css("dialog"), pick_changed)
  expect first.value("Picked at, if not now") == at_hour(36)
  expect pick_shown(second) == "Picked Feb 2, 11:00 AM, 56 g"
}

test "a pick that's left open is saved beside another tab's reading, and another cap's pick" {
  first = open_with([ann(), bo()])
  choose(first, "Ann")
  first.click("Pick")
  second = open_tab("/")
  record(second, "Ann", "65", when: at_hour(33))
  pick(second, "Bo", when: at_hour(40), weight: "20")
  save_pick(first, at_hour(35), "55")
  expect readings(first).size == 5 and whole_yield(first).contains("75 g")
}

test "a pick or a rename that's begun on the sample doesn't land on a real mushroom" {
  set_time_limit(120s)
  (button, field, typed) =
    each(("Pick", "Weight (g), if weighed", "99"), ("Rename", "New name", "Jo"))
  first = open_tab("/")
  choose(first, "Juniper")
  first.click(button)
  first.type(field, typed)
  second = open_tab("/")
  second.click("Start my own patch")
  record(second, "Juniper", "5", when: at_hour(600))
  first.click("Save")
  expect first.has_text(css("dialog"), other_patch) and first.value(field) == typed
  first.reload()
  choose(first, "Juniper")
  expect readings(first) == ["Feb 26, 12:00 AM 5 mm"] and pick_shown(first) == ""
}

// This opens each of the dialogs, and types a change into it. It returns the field and its text.
fn begin(tab: BrowserTab, dialog: Str, when: Str) -> (Text, Text) {
  (button, field, typed) = match dialog {
    "pick" => (css(".picking button:first-of-type"), "Picked at, if not now", when)
    "name" => ("Rename", "New name", "Anna")
    else => (css(".readings tbody tr:last-child [aria-label=Correct]"), "Width (mm)", "59")
  }

  tab.click(button)
  tab.type(field, typed)
  (field, typed)
}

test "any dialog's Save keeps whatever another tab has saved, and is refused only if it can't" {
  set_time_limit(5m)
  dialog = each("pick", "name", "reading")
  is_heard = each(true, false)
  tab = open_with([picked_ann(), bo()])
  at_first = saved_text(tab)
  for (part, was, now) in [
    ("pick", "42.5", "55.0"), ("name", "Ann", "ANN"), ("reading", "60.0", "61.0"),
    ("other", "Bo", "Cy"),
  ] {
    save_elsewhere(tab, at_first)
    choose(tab, "Ann")
    (field, typed) = begin(tab, dialog, at_hour(36))
    theirs = edit_elsewhere(tab, was, now, is_heard: is_heard)
    tab.click("Save")
    expect save_has(tab, now) and (saved_text(tab) == theirs) == (part == dialog)
    expect tab.count(css("dialog [role=alert]")) == if part == dialog { 1 } else { 0 }
    if part == dialog {
      expect tab.value(field) == typed
      tab.click("Cancel")
    }
  }
}

test "any dialog's Save is refused in words once the other patch has opened, whatever that holds" {
  set_time_limit(5m)
  other = open_tab("/", browser: "other")
  sample = export_file(other)
  import_file(other, each(sample, sample.replace("Pip", "Kip")))
  real = saved_text(other)

  tab = open_tab("/")
  choose(tab, "Pip")
  (field, typed) = begin(tab, each("pick", "name", "reading"), at_hour(681))
  save_elsewhere(tab, real)
  tab.click("Save")
  expect saved_text(tab) == real
  expect tab.has_text(css("dialog"), other_patch) and tab.value(field) == typed
}

test "a dialog whose mushroom is renamed in another tab doesn't save to the next of that name" {
  first = open_with([ann(), bo()])
  choose(first, "Ann")
  first.click("Pick")
  second = open_tab("/")
  choose(second, "Ann")
  rename_chosen(second, "Old Ann")
  record(second, "Ann", "6", when: at_hour(20))
  theirs = saved_text(second)
  save_pick(first, at_hour(35), "55")
  expect first.has_text(css("dialog"), "That mushroom is no longer there.")
  expect saved_text(first) == theirs
}

test "a dialog whose mushroom is removed doesn't save to a new one of its name and color" {
  set_time_limit(120s)
  first = open_with([ann(), bo()])
  choose(first, "Ann")
  first.click("Pick")
  first.type("Weight (g), if weighed", "12")
  second = open_tab("/")
  remove(second, "Ann")
  record(second, "Ann", "6", when: at_hour(20))
  expect save_has(first, `"name":"Ann","tint":0`)
  first.click("Save")
  expect first.has_text(css("dialog"), "That mushroom is no longer there.")
  expect first.value("Weight (g), if weighed") == "12"
  expect whole_yield(first).contains("0 of 2 picked")
}

test "Remove asks first, and a yes takes only the readings that it counted" {
  set_time_limit(120s)
  tab = open_with([ann()])
  tab.click(role(:button, "Ann"))
  tab.click("Remove")
  expect tab.is_visible("Remove Ann?") and tab.is_visible("Its 4 readings will go with it.")
  tab.click("Cancel")
  expect readings(tab).size == 4

  tab.click("Remove")
  record(open_tab("/"), "Ann", "72")
  confirm_removal(tab)
  expect readings(tab).size == 5
  expect tab.is_visible("That mushroom changed while you were deciding, so nothing was removed.")

  tab.click("Remove")
  confirm_removal(tab)
  expect picture(tab) == "An empty patch"
  tab.click("Undo")
  expect readings(tab).size == 5
}

test "a yes to Remove is refused just if that mushroom has changed, even unheard" {
  set_time_limit(3m)
  tab = open_few()
  tab.click("Remove")
  (was, now, is_refused) =
    each(("Few", "Fern", true), ("45.0", "46.0", true), ("Wee", "Theirs", false))
  theirs = edit_elsewhere(tab, was, now, is_heard: each(true, false))
  confirm_removal(tab)
  if is_refused {
    expect saved_text(tab) == theirs
  } else {
    expect save_has(tab, now) and not save_has(tab, "Few")
  }

  expect tab.has_text(css("body"), "so nothing was removed") == is_refused
}

// A first visit turns from the sample to the grower's own patch as soon as one is saved.
test "a yes to clearing the sample doesn't clear a patch that another tab has just begun" {
  first = open_tab("/")
  first.click("Clear the patch")
  second = open_tab("/")
  second.click("Start my own patch")
  record(second, "Pip", "5")
  first.click("Clear")
  expect picture(second) == "Pip: read 5 mm"
  expect first.is_visible("The patch changed while you were deciding, so nothing was cleared.")
}
