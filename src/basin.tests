test "depth counts whole marks" {
  basin = Basin { bed: 8, area: 5, water: 24 }
  expect basin.depth() == 4 and basin.level() == 12
}

test "water runs down at the given rate" {
  var high = Basin { bed: 4, area: 10, water: 50 }, low = Basin { bed: 0, area: 2, water: 10 }
  var culvert: Culvert = 0
  flow(edit low, edit high, edit culvert, 2)
  expect (high.water, low.water, culvert) == (48, 12, 0)
}

test "a unit that would tip the balance stays in the culvert" {
  var high = Basin { bed: 0, area: 4, water: 8 }, low = Basin { bed: 0, area: 2, water: 3 }
  var culvert: Culvert = 0
  flow(edit high, edit low, edit culvert, 9)
  expect (high.level(), low.level(), culvert) == (1, 1, 1)
}

test "any two basins come level, unless the higher runs dry" (
  beds: (u8, u8),
  areas: (u8, u8),
  waters: (u8, u8),
) {
  var a = Basin { bed: beds.0 % 8, area: areas.0 % 20 + 1, water: waters.0 }
  var b = Basin { bed: beds.1 % 8, area: areas.1 % 20 + 1, water: waters.1 }
  var culvert: Culvert = 0
  flow(edit a, edit b, edit culvert, 256)
  higher = if a.level() > b.level() { a } else { b }
  expect a.level() == b.level() or higher.water == 0
}
