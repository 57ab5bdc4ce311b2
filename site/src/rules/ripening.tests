import ./helpers { ann, bo, cy, few, grown, hour, measured, named, picked, six }
import ./mushroom { Width }

fn listed(patch: [Mushroom]) -> List<Ripening> {
  growths = patch.map(it => Growth(it))
  still_to_pick(growths, find_shared(growths)?.typical_cap)
}

fn beside_ann_and_bo(cap: Mushroom) -> Ripening? {
  listed([ann(), bo(), named("New", cap)]).first_where(it => it.name == "New")
}

test "only a young cap's latest reading counts, even if an earlier one was wider" {
  earlier: List<(Int, Width)> = each([], [(650, 2.0)], [(640, 70.0), (650, 55.0)])
  found = beside_ann_and_bo(measured(earlier + [(660, 30.0)])) else panic("it's young")
  expect found.ready_at == hour(660) + 757 and found.ready_width.is_near(48.0, 0.05)
}

test "a reading that's already wide enough gives both the time and the width" {
  found = beside_ann_and_bo(measured([(660, 55.0), (675, 75.0)])) else panic("it's young")
  expect found.ready_at == hour(675) and found.ready_width == 75.0
}

test "a young cap that's picked isn't listed, and nor is an older one that hasn't grown" {
  expect beside_ann_and_bo(each(picked(few(), 60), grown())) is none
}

test "young caps are sorted among the rest, with ties in the patch's order" {
  (first, between) = (measured([(1, 50.0)]), measured([(500, 50.0)]))
  patch = [named("Zed", between), bo(), cy(), named("Abe", between), named("First", first)]
  expect listed(patch).map(it => it.name) == ["First", "Bo", "Zed", "Abe", "Cy"]
}

test "a young cap leaves the others as they were listed" (hours: u16, width: Width) {
  with_it = listed([named("New", measured([(Int(hours), width)]))] + six())
  expect with_it.size == 7 and with_it.filter(it => it.name != "New") == listed(six())
}

// The last two sizes put the reading at the ready width, and a rounding error short of it.
test "a rough time is never before the reading, whatever the typical cap" (
  width: Width,
  other: Width,
  slowness: u32,
) {
  young = measured([(0, width)])
  borderline = young.last().millimeters() / 0.8
  for full_width in [F64(other.units) / 4.0, borderline, borderline * (1.0 + 3e-16)] {
    found = roughly(young, Curve { full_width, fastest: 0, pace: F64(slowness) + 0.01 })
    expect found.ready_at >= hour(0) and found.ready_width >= young.last().millimeters()
  }
}
