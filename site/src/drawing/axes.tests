test age_label {
  -720 => "−12 h"
  0    => "fastest"
  30   => "+30 min"
  90   => "+90 min"
  120  => "+2 h"
}

test "a mark's label reads back as the age that it's at" (age: i32) {
  (number, unit) = age_label(age).replace("−", "-").replace("fastest", "0 min").cut(' ')
  expect unit is some("h" | "min")
  expect number.to_int().map(it => it * (if unit == "h" { 60 } else { 1 })) == Int(age)
}
