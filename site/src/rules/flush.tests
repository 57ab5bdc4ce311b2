import ./helpers { ann, bo, hour, measured, picked, six }
import ./mushroom { Reading }

expect find_flushes([]).is_empty()

test "flushes are in order of time, whatever the patch's order" {
  patch = six()
  expected: List<Flush> = [
    Flush { first: hour(0), last: hour(40) },
    Flush { first: hour(480), last: hour(680) },
  ]
  expect find_flushes(patch) == expected and find_flushes(patch.reversed()) == expected
}

test "a new flush takes more than 96 hours since a reading, whenever the picks were" {
  patch: List<Mushroom> = [ann(), picked(bo(), 100)]
  counts = [hour(136), hour(136) + 1].map(minute => {
    find_flushes(patch + [Mushroom("Gil", 2, Reading { minute, width: 5.0 })]).size
  })

  expect counts == [1, 2]
}

test "a straggler holds a flush together, past the end of those that came after it" {
  patch = [measured([(0, 5.0), (300, 9.0)]), measured([(1, 5.0)]), measured([(390, 5.0)])]
  expect find_flushes(patch) == [Flush { first: hour(0), last: hour(390) }]
}

// The times are whole days, so that ties and lulls of just 96 hours are common.
test "flushes match a slow reading of the rule" (days: List<(u8, u8)>) {
  patch = days.map(((start, length)) => {
    first = Int(start % 60) * 24
    measured([(first, 5.0), (first + (Int(length % 6) + 1) * 24, 9.0)])
  })

  var groups = List<List<Mushroom>>()
  in_order = patch.sorted_by(it => it.readings[0].minute)
  for place, next in in_order {
    earlier = in_order[..place].flat_map(it => it.readings)
    if earlier.all(it => next.readings[0].minute > it.minute + 5760) { groups.push([]) }
    groups[groups.size - 1].push(next)
  }

  expect find_flushes(patch).map(it => it.members(in_order)) == groups
}
