import ./helpers { all_columns, hour, pick_at, reading, reading_columns, row_of, sheet_of }

fn read_in_paris(text: Str) -> List<Row> { read_sheet(text, hour(100), local => local - 60) }

test "a patch that's written out reads back the same" (
  entries: List<(u8, u8, Width)>,
  picks: List<(u8, Weight?)>,
) {
  names = ["Pip", "=SUM(A1)", "left, by the \"door\"", "'tis", "Père; fils"]
  var written = Patch(), restored = Patch()
  for (which, hours, width) in entries {
    taken = reading(100 - Int(hours), width)
    written.apply(:merge([row_of(names[which % 5], taken)])) catch :on_line(_, :rows_disagree) {}
  }

  for (which, weight) in picks {
    standing = written.named(names[which % 5]) else continue
    written.apply(:pick(standing.name, standing.pick, pick_at(100, weight: weight)))
  }

  restored.apply(:merge(read_in_paris(write_sheet(written))))
  expect restored == written
}

test "a sheet that was kept by hand is read in local time" {
  expect read_in_paris("Time; Mushroom ;Width_mm\n2027-02-01 09:00;Pip; 12,5\n;;\n")
    == [row_of("Pip", reading(8, 12.5))]
}

test "a bad row is reported by its line" {
  bad = each("Pip,soon,5", "Pip,2027-02-01 09:00,0", "Pip,2031-02-01 09:00,5", "Pip,5", "\"Pip")
  expect read_in_paris(sheet_of(["Pip,2027-02-01 08:00,4", bad])) fails Refusal.on_line(3, _)
}

test read_width {
  "0.1"    => 0.1
  "1000"   => 1000.0
  "0.0"    => none
  "1000.1" => none
  "12.55"  => none
  "1,000"  => none
  "1.000"  => none
}

test read_weight {
  "0.1"    => 0.1
  "42,5"   => 42.5
  "5000"   => 5000.0
  "12.500" => 12.5
  "0"      => none
  "5000.1" => none
  "42.55"  => none
  "1,000"  => none
  "2,500"  => none
  "5.000"  => none
}

test "a pick is read in local time, and its weight's column can be left out" {
  expect read_in_paris(" Picked ,mushroom,time,width_mm\n2027-02-01 11:00,Pip,2027-02-01 09:00,5\n")
    == [row_of("Pip", reading(8, 5.0), pick: pick_at(10))]
}

fn advice_on(pick_cells: Str) -> Text {
  text = sheet_of(["", "Pip,2027-02-01 08:00,4,{pick_cells}"], columns: all_columns)
  _ = read_in_paris(text) catch reason { return reason.advice(minute => "{minute}") }
  ""
}

test advice_on {
  " , "                => ""
  "2027-02-05 05:00,"  => ""
  "2027-02-05 05:01,"  => "Line 3: That time hasn't come yet."
  ",10"                => "Line 3: A weight needs the time of its pick."
  "yes,10"             => "Line 3: Write the time of the pick as 2027-01-31 08:30."
  "2027-02-01 09:00,0" => "Line 3: Give a weight from 0.1 to 5000 g, to one decimal place."
}

expect read_in_paris("name,price\nbolts,5\n") fails Refusal.on_line(1, _)

test "a lone reading with no header isn't passed over as an empty sheet" {
  expect read_in_paris("Pip,2027-01-05 08:30,12.5\n") fails Refusal.on_line(1, _)
}

test "a sheet gives all of its rows if it has the three columns, and is refused if not" {
  columns = [each("mushroom", "name"), each("time", "when"), each("width_mm", "width_cm")]
  has_header = each(true, false)
  count = each(0..3)
  header = if has_header { "{columns.join(",")}\n" } else { "" }
  text = header + List.filled_by(count, hours => "Pip,2027-02-01 0{hours + 1}:00,5\n").join("")
  if header == "{reading_columns}\n" {
    expect read_in_paris(text).map(it => it.reading)
      == List.filled_by(count, hours => reading(hours, 5.0))
  } else {
    expect read_in_paris(text) fails Refusal.on_line(1, _)
  }
}

test "an hour means the same with and without its zero, however the time is written" {
  (hours, between, rest) =
    (each(0..24), each(" ", "T"), each("05", "05:30", "05:30Z", "05:30+01:00"))
  [short, long] = ["{hours}", hours.zero_pad(2)].map(it => {
    stamp = "2027-02-01{between}{it}:{rest}"
    read_in_paris(sheet_of(["Pip,{stamp},5,{stamp}"], columns: "{reading_columns},picked"))
  }) else panic("there are two ways")

  expect short == long
    and long[0].reading.minute == hour(hours) + if rest == "05:30Z" { 5 } else { -55 }
}

test "a time that could be read two ways, or is cut short, is still refused" {
  clock = each("8", "8:5", "8:00 PM", ":00", "008:00", "x:00")
  text = sheet_of(["Pip,2027-02-01 {clock},5"])
  expect read_in_paris(text) fails Refusal.on_line(2, :unreadable_time)
}
