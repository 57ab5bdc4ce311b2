// The questions that Remove and Clear ask.
import test_tabs { css, open_tab, role }
import ../rules/helpers { bo, picked_ann, sheet_of }
import ../steps {
  choose, confirm_removal, export_file, import_file, open_few, open_three, open_with, pick_shown,
  picture, saved_text,
}

with test_tabs

test "one stray tap on Remove loses nothing" {
  tab = open_few()
  tab.click("Remove")
  tab.reload()
  expect picture(tab) == "Ann: maybe 80 mm. Wee: 36 mm. Few: read 45 mm"
}

test "Remove says that the pick goes too" {
  tab = open_with([picked_ann(), bo()])
  choose(tab, "Ann")
  tab.click("Remove")
  expect tab.is_visible("Its 4 readings and its pick will go with it.")
  confirm_removal(tab)
  tab.click("Undo")
  expect pick_shown(tab) == "Picked Feb 2, 11:00 AM, 42.5 g"
}

test "a yes to removing from the sample doesn't take the same mushroom from My patch" {
  tab = open_tab("/")
  sample = export_file(tab)
  tab.click(role(:button, "Pip"))
  tab.click("Remove")
  import_file(tab, sample, onto: "dialog")
  confirm_removal(tab)
  expect tab.is_visible("The other patch opened while you were deciding, so nothing was removed.")
  for book in ["My patch", "Sample patch"] {
    tab.click(book)
    expect picture(tab).contains("Pip")
  }
}

test "a Clear that's declined removes nothing" {
  tab = open_three()
  before = picture(tab)
  tab.click("Clear the patch")
  expect tab.has_text(css("dialog"), "with 12 readings in all")
  tab.click("Cancel")
  expect picture(tab) == before
}

test "a file that's dropped on the question doesn't get the grower's patch cleared" {
  tab = open_three()
  tab.click(each("Sample patch", "My patch"))
  tab.click("Clear the patch")
  import_file(tab, sheet_of(["Oyster,2027-02-04 18:00,14"]), onto: "dialog")
  tab.click("Clear")
  expect picture(tab) == "Ann: maybe 80 mm. Wee: 36 mm. Few: read 45 mm. Oyster: read 14 mm"
}

test "a yes to clearing the sample doesn't clear the same mushrooms from My patch" {
  tab = open_tab("/")
  sample = export_file(tab)
  tab.click("Clear the patch")
  import_file(tab, sample, onto: "dialog")
  saved = saved_text(tab)
  tab.click("Clear")
  expect saved_text(tab) == saved
  expect tab.is_visible("The patch changed while you were deciding, so nothing was cleared.")
}
