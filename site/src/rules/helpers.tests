import ./mushroom { Mushroom, Reading, Width }

// Midnight UTC as Monday, February 1, 2027 began. The tests count hours from here.
pub const origin = 30_024_000

pub fn hour(hours: Int) -> Int { origin + hours * 60 }

pub fn reading(hours: Int, width: Width) -> Reading { Reading { minute: hour(hours), width } }

pub fn measured(widths: [(Int, Width)]) -> Mushroom {
  var made = Mushroom("Pip", 0, reading(widths[0].0, widths[0].1))
  for (hours, width) in widths[1..] {
    made.record(reading(hours, width)) catch _ { panic("two readings share an hour") }
  }

  made
}
