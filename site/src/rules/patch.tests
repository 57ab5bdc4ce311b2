import ./flush { find_flushes }
import ./mushroom { Millimeters }
import ./helpers { hour, pick_at, reading, row_of }

fn pip_and_moss() -> Patch {
  var patch = Patch()
  patch.apply(:record("Pip", reading(0, 5.0)))
  patch.apply(:record(" Moss ", reading(0, 8.0)))
  patch
}

fn names(patch: Patch) -> List<Text> { patch.mushrooms.map(it => it.name) }

test "a name is matched whatever its case and the spaces round it" {
  var patch = pip_and_moss()
  patch.apply(:record(" pIP", reading(5, 9.0)))
  expect names(patch) == ["Pip", "Moss"]
  expect patch.mushrooms.map(it => it.readings.size) == [2, 1]
  expect patch.apply(:record("  ", reading(5, 9.0))) fails Refusal.blank_name
}

test "a mushroom can't take another's name, but can respell its own" {
  var patch = pip_and_moss()
  expect patch.apply(:rename("Pip", "moss")) fails Refusal.name_taken
  expect patch.apply(:rename("Pip", "")) fails Refusal.blank_name
  patch.apply(:rename("Pip", "PIP"))
  expect names(patch) == ["PIP", "Moss"]
}

test "a mushroom goes with its only reading, and its color is then free" {
  var patch = pip_and_moss()
  patch.apply(:erase("Pip", reading(0, 5.0)))
  patch.apply(:record("Fern", reading(1, 3.0)))
  expect patch.mushrooms.map(it => (it.name, it.tint)) == [("Moss", 1), ("Fern", 0)]
}

test "what has already gone can't be changed" {
  var patch = pip_and_moss()
  pip = copy patch.mushrooms[0]
  patch.apply(:remove(pip))
  expect patch.apply(:remove(pip)) fails Refusal.remove_of_changed_mushroom
  expect patch.apply(:rename("Pip", "Kip")) fails Refusal.no_such_mushroom
  expect patch.apply(:erase("Moss", reading(0, 8.1))) fails Refusal.no_such_reading
  expect names(patch) == ["Moss"]
}

test "a merge skips what's already there, and adds nothing if any row clashes" {
  var patch = pip_and_moss()
  patch.apply(:merge([row_of("Pip", reading(0, 5.0)), row_of("pip", reading(4, 7.0))]))
  expect patch.mushrooms[0].readings == [reading(0, 5.0), reading(4, 7.0)]
  expect patch.apply(:merge([
    row_of("Fern", reading(1, 2.0)), row_of("Pip", reading(4, 7.5)),
  ])) fails Refusal.on_line(2, :rows_disagree)
  expect names(patch) == ["Pip", "Moss"]
}

test "a merge takes a repeated row once, and refuses rows that disagree or have no name" {
  var patch = pip_and_moss()
  fern = row_of("Fern", reading(1, 2.0))
  expect patch.apply(:merge([fern, row_of("FERN", reading(1, 2.1))])) fails Refusal.on_line(
    2,
    :rows_disagree,
  )
  expect patch.apply(:merge([fern, row_of(" ", reading(1, 2.0))])) fails Refusal.on_line(
    2,
    :blank_name,
  )
  patch.apply(:merge([fern, row_of("moss", reading(-3, 4.0)), row_of(" fern", reading(1, 2.0))]))
  expect names(patch) == ["Pip", "Moss", "Fern"]
  expect patch.mushrooms[1].readings == [reading(-3, 4.0), reading(0, 8.0)]
  expect patch.mushrooms[2].readings == [reading(1, 2.0)]
}

test "a reading that two mushrooms both have is only changed in the one that's named" {
  var patch = pip_and_moss()
  patch.apply(:merge([row_of("Pip", reading(5, 9.0)), row_of("Moss", reading(5, 9.0))]))
  pip = copy patch.mushrooms[0]
  patch.apply(:correct("moss", reading(5, 9.0), reading(5, 9.5)))
  expect patch.apply(:erase("moss", reading(5, 9.0))) fails Refusal.no_such_reading
  expect patch.mushrooms[0] == pip
  expect patch.mushrooms[1].readings == [reading(0, 8.0), reading(5, 9.5)]
}

test "saved text is only read if its names are distinct" {
  var patch = pip_and_moss()
  patch.apply(:record("Cèpe", reading(0, 9.0)))
  saved = json.encode(patch)
  expect json.try_decode<Patch>(saved) == patch
  expect json.try_decode<Patch>(saved.replace("Pip", "Cepe")) is not none
  for clashing in ["Moss", "moss", " Moss ", "CÈPE", "Ce\u{300}pe"] {
    expect json.try_decode<Patch>(saved.replace("Pip", clashing)) is none
  }
}

test "a patch is read and written as the first version saved it" {
  saved = `{"mushrooms":[{"name":"Pip","tint":0,"readings":[{"minute":30024000,"width":5.0}]},`
    + `{"name":"Moss","tint":1,"readings":[{"minute":30024000,"width":8.0}]}]}`
  expect json.try_decode<Patch>(saved) == pip_and_moss()
  expect json.encode(pip_and_moss()) == saved
}

test "a pick stays with its mushroom through a rename, until it's corrected or taken back" {
  var patch = pip_and_moss()
  patch.apply(:pick("moss", none, pick_at(5, weight: 42.5)))
  patch.apply(:rename("Moss", "Fern"))
  expect patch.mushrooms.map(it => it.pick) == [none, pick_at(5, weight: 42.5)]
  expect patch.apply(:pick("Moss", pick_at(5, weight: 42.5), none)) fails Refusal.no_such_mushroom
  patch.apply(:rename("Fern", "Moss"))
  patch.apply(:pick("Moss", pick_at(5, weight: 42.5), pick_at(3)))
  expect patch.mushrooms[1].pick == pick_at(3)
  expect patch.apply(:pick("Moss", pick_at(4), none)) fails Refusal.pick_changed
  patch.apply(:pick("Moss", pick_at(3), none))
  expect patch == pip_and_moss()
}

test "a picked mushroom still goes with its only reading" {
  var patch = pip_and_moss()
  patch.apply(:pick("Pip", none, pick_at(5)))
  patch.apply(:erase("Pip", reading(0, 5.0)))
  expect names(patch) == ["Moss"]
}

test "a merge takes a pick from any row, and names the first line that disagrees with it" {
  var patch = pip_and_moss()
  picking = row_of("Fern", reading(1, 2.0), pick: pick_at(5, weight: 9.0))
  clashes: List<(Int, Pick?, Refusal)> = [
    (2, pick_at(6, weight: 9.0), Refusal.picks_disagree),
    (2, pick_at(5), Refusal.picks_disagree),
    (6, none, Refusal.after_pick(30_024_300)),
  ]
  for (hours, pick, reason) in clashes {
    rows: List<Row> = [picking, row_of("fern", reading(hours, 3.0), pick: pick, line: 3)]
    expect refusal_of(patch, rows) == Refusal.on_line(3, reason)
  }

  patch.apply(:merge([picking, row_of("fern", reading(5, 3.0)), picking]))
  expect patch.mushrooms.map(it => it.pick) == [none, none, pick_at(5, weight: 9.0)]
}

fn refusal_of(patch: Patch, rows: [Row]) -> Refusal? {
  _ = patch.merged(rows) catch reason { return reason }
  none
}

// The grower numbers her caps from 0 in each flush, and never marks one as picked.
test "pins that reuse the names of grown caps never join two flushes" (
  grown: List<(u8, u8)>,
  pins: List<(u8, u8)>,
) {
  var patch = Patch()
  for number, (hours, tenths) in grown {
    patch.apply(:record("{number}", reading(hours % 90, Millimeters.units(520 + Int(tenths)))))
  }

  old_caps = copy patch.mushrooms
  for number, (hours, tenths) in pins {
    pin = reading(186 + Int(hours) % 90, Millimeters.units(1 + Int(tenths)))
    patch.apply(:record("{number}", pin)) catch _ { patch.apply(:record("new {number}", pin)) }
  }

  expect patch.mushrooms[..grown.size] == old_caps
  expect find_flushes(patch.mushrooms).size == min(grown.size, 1) + min(pins.size, 1)
}

test "a new cap is told by the last time and the widest width, unless a pick refuses it first" {
  var patch = Patch()
  patch.apply(:record("Ann", reading(0, 60.0)))
  patch.apply(:record("Ann", reading(30, 20.0)))
  patch.apply(:record("ann 2", reading(0, 5.0)))
  expect refusal_at(patch, 127) == Refusal.seems_new(hour(30), "Ann 3")
  expect refusal_at(patch, 126) is none and refusal_at(patch, -200) is none

  patch.apply(:pick("Ann", none, pick_at(200)))
  expect refusal_at(patch, 201) == Refusal.after_pick(hour(200))
  expect refusal_at(patch, 200) == Refusal.seems_new(hour(30), "Ann 3")
}

fn refusal_at(take patch: Patch, hours: Int) -> Refusal? {
  patch.apply(:record(" ANN", reading(hours, 29.9))) catch reason { return reason }
  none
}
