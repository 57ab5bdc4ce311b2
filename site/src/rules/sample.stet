// A made-up patch, for a first look.
import ./curve { logistic }
import ./mushroom { Millimeters, Pick, Reading }
import ./patch { Patch }

// When the grower passed by, in hours before now.
const visits = [171, 160, 147, 139, 124, 113, 101, 95, 77, 71, 58, 49, 43, 28, 21, 9, 2]

// How many millimeters she was out by, in turn.
const slips = [0.4, -0.9, 0.0, 1.1, -0.5, 0.7, -1.2]

// Each column of times is in hours before now.
table Cap | label: Str | width: F64 | fastest: Int | pace: F64 | found: Int | left: Int {
  juniper | "Juniper"  | 64.0       | 96           | 8.4       | 124        | 58
  bramble | "Bramble"  | 96.0       | 143          | 9.0       | 171        | 101
  pip     | "Pip"      | 47.0       | 55           | 8.0       | 77         | 21
  clover  | "Clover"   | 88.0       | 11           | 8.8       | 43         | 2
  hazel   | "Hazel"    | 58.0       | 121          | 8.2       | 147        | 77
  sorrel  | "Sorrel"   | 82.0       | 76           | 9.3       | 113        | 71
  moss    | "Moss"     | 70.0       | 33           | 8.6       | 58         | 2
  button  | "Button"   | 60.0       | 0            | 8.5       | 9          | 2
}

pub fn sample_patch(now: Int) -> Patch {
  var patch = Patch()
  for cap in Cap.all {
    for visit, hours_ago in visits {
      was_missed = (visit + Int(cap)) % 7 == 6
      if was_missed or not (cap.left <= hours_ago <= cap.found) { continue }
      width = cap.width * logistic(F64(cap.fastest - hours_ago) / cap.pace)
      read = (width + slips[(visit * 3 + Int(cap)) % slips.size]).round().to_int_clamped(1, 1000)
      minute = (now / 60 - hours_ago) * 60 + visit * 25 % 60
      reading = Reading { minute, width: Millimeters.units(read * 10) }
      patch.apply(:record(cap.label, reading)) catch _ { panic("no two visits share a minute") }
    }
  }

  // She came back for Hazel a few hours after its last reading.
  pick = Pick { minute: (now / 60 - Cap.hazel.left + 6) * 60, weight: 24.5 }
  patch.apply(:pick(Cap.hazel.label, none, pick)) catch _ { panic("Hazel has no later reading") }
  patch
}
