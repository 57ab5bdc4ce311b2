import test_tabs { css, open_tab }

with test_tabs

test "a first visit shows the sample patch, as it was last measured" {
  tab = open_tab("/")
  picture = tab.name_of(css("#patch"))
  expect picture.starts_with("Juniper: maybe 6") and picture.contains("Button: read 2")
}
