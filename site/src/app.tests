import test_tabs { css, open_tab }
import ./rules/helpers { early_and_large, late_and_small }
import ./steps { open_with }

with test_tabs

test "a first visit shows the sample patch, as it was last measured" {
  tab = open_tab("/")
  picture = tab.name_of(css("#patch"))
  expect picture.starts_with("Juniper: maybe 6") and picture.contains("Button: read 2")
}

test "the page fits a phone, even with a very long name" {
  name = "Theoneatthebackofthelogbythewaterbutt".repeat(2)
  tab = open_with([(name, early_and_large()), ("Wee", late_and_small())])
  tab.resize(360, 740)
  tab.click(css(".findings button", text: name))
  expect not tab.overflows_horizontally(css("html"))
  expect not tab.overflows_horizontally(css(".notebook, .theater"))
}
