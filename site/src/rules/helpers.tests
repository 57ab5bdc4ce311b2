import ./mushroom { Mushroom, Pick, Reading, Weight, Width }
import ./patch { Row }

// Midnight UTC as Monday, February 1, 2027 began. The tests count hours from here.
pub const origin = 30_024_000

pub fn hour(hours: Int) -> Int { origin + hours * 60 }

pub fn reading(hours: Int, width: Width) -> Reading { Reading { minute: hour(hours), width } }

pub fn measured(widths: [(Int, Width)]) -> Mushroom {
  var made = Mushroom("Pip", 0, reading(widths[0].0, widths[0].1))
  for (hours, width) in widths[1..] {
    made.record(reading(hours, width)) catch _ { panic("two readings share an hour") }
  }

  made
}

pub fn row_of(name: Str, taken: Reading, pick: Pick? = none, line: Int = 2) -> Row {
  Row { line, name, reading: taken, pick }
}

pub const reading_columns = "mushroom,time,width_mm"
pub const all_columns = "mushroom,time,width_mm,picked,weight_g"

pub fn sheet_of(rows: [Text], columns: Str = reading_columns) -> Text {
  "{columns}\n" + rows.map(row => "{row}\n").join("")
}

pub fn pick_at(hours: Int, weight: Weight? = none) -> Pick { Pick { minute: hour(hours), weight } }

pub fn picked(standing: Mushroom, hours: Int, weight: Weight? = none) -> Mushroom {
  var made = standing
  made.set_pick(pick_at(hours, weight: weight)) catch _ { panic("it was read after that") }
  made
}

pub fn named(name: Str, take cap: Mushroom) -> Mushroom {
  cap.name = name
  cap
}

// Ann lies exactly on a curve that levels off at 80 mm, and is fastest at hour 20.
pub fn ann() -> Mushroom {
  named("Ann", measured([(0, 8.0), (10, 20.0), (20, 40.0), (30, 60.0)]))
}

pub fn picked_ann() -> Mushroom { picked(ann(), 35, weight: 42.5) }

// Bo keeps time with Ann, but levels off at 40 mm. So a typical cap of theirs is 60 mm wide, and is
// ready at 48.
pub fn bo() -> Mushroom {
  named("Bo", measured([(0, 4.0), (10, 10.0), (20, 20.0), (30, 30.0), (40, 36.0)]))
}

pub fn cy() -> Mushroom {
  named("Cy", measured([(480, 10.0), (500, 25.0), (540, 75.0), (560, 90.0), (580, 96.4)]))
}

pub fn di() -> Mushroom {
  named("Di", measured([(490, 6.0), (510, 15.0), (530, 30.0), (550, 45.0)]))
}

// Ann and Bo are one flush, and the other four are the next, which is still growing.
pub fn six() -> List<Mushroom> {
  eve = named("Eve", measured([(650, 8.0), (660, 20.0), (670, 40.0), (680, 60.0)]))
  fay = named("Fay", measured([(670, 5.0), (680, 12.0)]))
  [ann(), bo(), cy(), di(), eve, fay]
}

// Wee has Ann's pace, but levels off at 40 mm, and is fastest at hour 70.
pub fn wee() -> Mushroom {
  named("Wee", measured([(50, 4.0), (60, 10.0), (70, 20.0), (80, 30.0), (90, 36.0)]))
}

// Few has too few readings for a curve.
pub fn few() -> Mushroom { named("Few", measured([(30, 5.0), (40, 20.0), (60, 45.0)])) }

// Slow takes twice as long as Ann. It levels off at 100 mm, and is fastest at hour 40.
pub fn slow() -> Mushroom {
  named("Slow", measured([(0, 10.0), (20, 25.0), (60, 75.0), (80, 90.0), (100, 96.4)]))
}

// Grown was found full grown, and the ruler slipped once.
pub fn grown() -> Mushroom {
  named("Grown", measured([(0, 80.0), (12, 81.0), (24, 80.0), (36, 80.0)]))
}

// Sudden opened wholly between two visits.
pub fn sudden() -> Mushroom {
  named("Sudden", measured([(0, 4.0), (72, 80.0), (84, 80.0), (96, 80.0)]))
}

// Shriveled grew as Ann does, reached 80 mm at hour 60, and then dried out.
pub fn shriveled() -> Mushroom {
  named("Shriveled", measured([
    (0, 8.0), (10, 20.0), (20, 40.0), (30, 60.0), (40, 72.0), (60, 80.0), (84, 70.0), (108, 55.0),
  ]))
}
