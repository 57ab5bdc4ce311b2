import ./helpers { hour, reading }

fn read_in_paris(text: Str) -> List<(Text, Reading)> {
  read_sheet(text, hour(100), local => local - 60)
}

test "a patch that's written out reads back the same" (entries: List<(u8, u8, Width)>) {
  names = ["Pip", "=SUM(A1)", "left, by the \"door\"", "'tis", "Père; fils"]
  var written = Patch(), restored = Patch()
  for (which, hours, width) in entries {
    written.apply(:record(names[which % 5], reading(hours % 100, width))) catch :minute_taken {}
  }

  restored.apply(:merge(read_in_paris(write_sheet(written))))
  expect restored == written
}

test "a sheet that was kept by hand is read in local time" {
  expect read_in_paris("Time; Mushroom ;Width_mm\n2027-02-01 09:00;Pip; 12,5\n;;\n")
    == [("Pip", reading(8, 12.5))]
}

test "a bad row is reported by its line" {
  bad = each("Pip,soon,5", "Pip,2027-02-01 09:00,0", "Pip,2031-02-01 09:00,5", "Pip,5", "\"Pip")
  expect read_in_paris(
    "mushroom,time,width_mm\nPip,2027-02-01 08:00,4\n{bad}\n"
  ) fails Refusal.on_line(3, _)
}

test read_width {
  "0.1"    => 0.1
  "1000"   => 1000.0
  "0.0"    => none
  "1000.1" => none
  "12.55"  => none
  "1,000"  => none
  "1.000"  => none
}

expect read_in_paris("name,price\nbolts,5\n") fails Refusal.on_line(1, _)

test "a lone reading with no header isn't passed over as an empty sheet" {
  expect read_in_paris("Pip,2027-01-05 08:30,12.5\n") fails Refusal.on_line(1, _)
}

test "a sheet gives all of its rows if it has the three columns, and is refused if not" {
  columns = [each("mushroom", "name"), each("time", "when"), each("width_mm", "width_cm")]
  has_header = each(true, false)
  count = each(0..3)
  header = if has_header { "{columns.join(",")}\n" } else { "" }
  text = header + List.filled_by(count, hours => "Pip,2027-02-01 0{hours + 1}:00,5\n").join("")
  if header == "mushroom,time,width_mm\n" {
    expect read_in_paris(text).map(it => it.1)
      == List.filled_by(count, hours => reading(hours, 5.0))
  } else {
    expect read_in_paris(text) fails Refusal.on_line(1, _)
  }
}
