import test_tabs { css, in_row, role }
import ../rules/helpers { measured, named }
import ../rules/mushroom { Millimeters }
import ../steps { confirm_removal, open_with }

with test_tabs

test "with ten readings to a page, erasing the 26th leaves the way to the others" {
  rising = measured(List.filled_by(26, hours => (hours, Millimeters.units(100 + hours * 10))))
  tab = open_with([named("Long", rising)])
  tab.click(role(:button, "Long"))
  tab.type("Rows per page", "10")
  tab.click(in_row("12 mm", "Erase"))
  expect tab.has_text(css(".readings"), "1–10 of 25")
}

test "every row of a table can be paged to, whatever the size of a page, after a row has gone" {
  set_time_limit(3m)
  long = measured(List.filled_by(26, hours => (hours, 5.0)))
  names = List.filled_by(25, place => "Cap {place}")
  tab = open_with([named("Long", long)] + names.map(name => named(name, measured([(0, 5.0)]))))
  tab.click(css(".findings button", text: "Long"))
  (table, remove) = each((".readings", in_row("Feb 1, 3:00 AM", "Erase")), (".findings", "Remove"))
  tab.type(css("{table} select"), each("10", "25", "50"))
  tab.click(remove)
  if remove == "Remove" { confirm_removal(tab) }
  (rows, next) = (css("{table} tbody tr", showing: "mm"), css("{table} [aria-label='Next page']"))
  var seen = tab.texts(rows)
  while tab.count(next) > 0 and tab.is_enabled(next) {
    tab.click(next)
    seen += tab.texts(rows)
  }

  expect seen.size == 25 and Set.of(seen).size == 25
}
