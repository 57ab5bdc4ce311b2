import test_tabs { css, in_row, role }
import ../rules/helpers {
  ann, bo, few, grown, hour, measured, named, picked, shriveled, slow, sudden, wee,
}
import ../rules/mushroom { Reading }
import ../steps { clock, flip_switch, open_with, picture, record, seek_age }

with test_tabs

// The top speed is the full width times ln 3, over four times the hours that the odds take to
// triple. Slow's last reading is rounded down, which brings its fastest moment a minute forward.
test "each mushroom's figures are listed, and a guess says so" {
  flat = measured([(0, 50.0), (5, 50.0), (9, 50.0), (20, 49.5)])
  tab = open_with([ann(), slow(), few(), named("Flat", flat)])
  expect tab.texts(css(".findings tbody tr", showing: "mm")) == [
    "Ann 4 60 mm maybe 80 mm Feb 1, 8:00 PM 2.2 mm/h –",
    "Slow 5 96.4 mm 100 mm Feb 2, 3:59 PM 1.4 mm/h –",
    "Few 3 45 mm – needs 1 more reading – –",
    "Flat 4 49.5 mm – hasn't grown – –",
  ]
}

test "the table sorts by the time of picking" {
  (tenth, ninth) = (named("Tenth", picked(ann(), 220)), named("Ninth", picked(ann(), 200)))
  tab = open_with([named("Standing", ann()), tenth, ninth])
  tab.click(css(".findings th button", text: "Picked"))
  expect tab.texts(css(".findings tbody button")) == ["Ninth", "Tenth", "Standing"]
}

test "a fastest moment before the first reading is a guess" {
  tab = open_with([named("Late", measured([(30, 600.0), (40, 720.0), (50, 771.4), (60, 790.2)]))])
  expect tab.texts(css(".findings tbody tr", showing: "mm"))
    == ["Late 4 790.2 mm 800 mm maybe Feb 1, 8:00 PM maybe 22.0 mm/h –"]
}

// The curve is at nine tenths at hour 40. Ten minutes earlier it's at 0.898, and ten later at
// 0.902.
test "a full width is a maybe until the curve is at nine tenths of it" {
  young = measured([(0, 80.0), (10, 200.0), (20, 400.0), (30, 600.0)])
  var short = young, past = young
  short.record(Reading { minute: hour(40) - 10, width: 718.7 })
  past.record(Reading { minute: hour(40) + 10, width: 721.3 })
  tab = open_with([named("Short", short), named("Past", past)])
  expect tab.texts(css(".findings tbody tr", showing: "mm")) == [
    "Short 5 718.7 mm maybe 800 mm Feb 1, 8:00 PM 22.0 mm/h –",
    "Past 5 721.3 mm 800 mm Feb 1, 8:00 PM 22.0 mm/h –",
  ]
}

test "the shared curve is put in words" {
  tab = open_with([ann(), slow(), wee()])
  expect tab.has_text(css(".verdict"), "takes 40 h to open")
  expect tab.has_text(css(".verdict"), "The 14 readings of 3 mushrooms miss that one curve by 3.6%")
}

test "a fourth reading gives a second curve, and so one to share" {
  tab = open_with([ann(), few()])
  expect tab.has_text(css(".verdict"), "Once two mushrooms have been caught opening")
  record(tab, "Few", "50", when: "2027-02-04T08:00")
  expect tab.has_text(css(".verdict"), "The 8 readings of 2 mushrooms")
}

test "a ruler's slip on a full-grown cap isn't growth" {
  tab = open_with([grown()])
  expect tab.texts(css(".findings tbody tr", showing: "mm")) == ["Grown 4 80 mm – hasn't grown – –"]
}

test "a cap that's a tenth wider is still dots, and any more gives it a curve" {
  tab = open_with([named("Edge", measured([(0, 50.0), (12, 53.0), (24, 55.0), (36, 55.0)]))])
  expect tab.is_visible("hasn't grown") and picture(tab) == "Edge: read 55 mm"
  tab.click(role(:button, "Edge"))
  tab.click(in_row("Feb 2, 12:00 PM", "Correct"))
  tab.type("Width (mm)", "55.1")
  tab.click("Save")
  expect not tab.is_visible("hasn't grown") and picture(tab) == "Edge: 55 mm"
}

test "a cap that opened while the grower was away has only a guess at its speed" {
  tab = open_with([sudden()])
  expect tab.texts(css(".findings tbody tr", showing: "mm"))
    == ["Sudden 4 80 mm 80 mm maybe Feb 1, 9:18 AM maybe 6.3 mm/h –"]
}

test "a cap that wasn't caught opening is left out of the sentence, but opens with the rest" {
  tab = open_with([ann(), bo(), grown(), sudden()])
  expect tab.has_text(css(".verdict"), "takes 40 h to open")
  expect tab.has_text(css(".verdict"), "The 9 readings of 2 mushrooms miss that one curve by 0.0%")
  expect tab.is_visible("1 mushroom was left out, because it wasn't caught opening.")
  expect tab.has_text(css(".findings"), "To be caught opening, a cap needs")
  flip_switch(tab)
  seek_age(tab, 0)
  expect clock(tab) == "The fastest moment"
  expect picture(tab) == "Ann: 40 mm. Bo: 20 mm. Grown: read 80 mm. Sudden: 40 mm"
}

test "a cap joins the shared curve at its second reading on the way up" {
  set_time_limit(120s)
  tab = open_with([ann(), sudden()])
  flip_switch(tab)
  for (width, when) in [("20", "2027-02-01T20:00"), ("60", "2027-02-02T16:00")] {
    expect tab.has_text(css(".verdict"), "Once two mushrooms have been caught opening")
    expect tab.count(css(".left-out, .findings .hint")) == 2 and tab.count(css(".key .band")) == 0
    record(tab, "Sudden", width, when: when)
  }

  expect tab.texts(css(".findings tbody tr", showing: "Sudden"))
    == ["Sudden 6 80 mm 80 mm Feb 2, 6:04 AM 2.2 mm/h –"]
  expect tab.has_text(css(".verdict"), "takes 40 h to open")
  expect tab.has_text(css(".verdict"), "The 10 readings of 2 mushrooms")
  expect tab.count(css(".left-out, .findings .hint")) == 0 and tab.count(css(".key .band")) == 1
}

test "the caps that were left out are counted, whatever speeds they were given" {
  slipped = measured([(0, 4.0), (72, 79.0), (84, 80.0), (96, 80.0)])
  tab = open_with([sudden(), named("Slip", slipped), few()])
  expect tab.is_visible("maybe 2.0 mm/h")
  expect tab.is_visible("2 mushrooms were left out, because they weren't caught opening.")
}

test "shriveling doesn't drag a cap's full width down" {
  tab = open_with([shriveled()])
  expect tab.texts(css(".findings tbody tr", showing: "mm"))
    == ["Shriveled 8 55 mm 80 mm Feb 1, 8:05 PM 2.2 mm/h –"]
}

test "a shriveled reading counts toward the four that a curve needs" {
  tab = open_with([named("Dry", measured([(10, 20.0), (30, 60.0), (70, 80.0), (100, 55.0)]))])
  expect tab.texts(css(".findings tbody tr", showing: "mm"))[0].starts_with("Dry 4 55 mm 80 mm Feb")
}
