test age_label {
  -720 => "−12 h"
  0    => "fastest"
  30   => "+30 min"
  90   => "+90 min"
  120  => "+2 h"
}
