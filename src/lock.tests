const upper = Basin { bed: 4, area: 10, water: 50 }
const lower = Basin { bed: 0, area: 10, water: 50 }

test "filling a lock spends the upper stretch's water, and frees the top gate" {
  var lock = Lock.new(lower), above = upper
  expect lock.work(:top, :gate, above) fails :levels_differ

  lock.work(:top, :sluice, above)
  for _ in 0..5 { lock.flow(:top, edit above) }
  expect above.water == 44 and lock.chamber.level() == 8

  lock.work(:top, :gate, above)
  expect lock.top is :gate_open
}

test "an open gate keeps the other end shut" {
  var lock = Lock.new(lower)
  lock.work(:bottom, :gate, lower)
  expect lock.work(:top, :sluice, upper) fails :far_gate_open
  expect lock.work(:top, :gate, lower) fails :far_gate_open
  expect lock.work(:bottom, :sluice, lower) fails :gate_open
}

test "a gate won't open while the far sluice is up" {
  var lock = Lock.new(lower)
  lock.work(:top, :sluice, upper)
  expect lock.work(:bottom, :gate, lower) fails :far_sluice_up
}

test "with both sluices up, water runs straight through" {
  var lock = Lock.new(lower), above = upper, below = lower
  lock.work(:top, :sluice, above)
  lock.work(:bottom, :sluice, below)
  for _ in 0..5 {
    lock.flow(:top, edit above)
    lock.flow(:bottom, edit below)
  }

  // Two units stay in the lock, as the head that drives the rest through.
  expect above.water == 40 and below.water == 58 and lock.water() == 12
}

test "an open gate lets through eight units a minute" {
  var lock = Lock.new(lower)
  lock.work(:bottom, :gate, lower)
  var risen = Basin { ..lower, water: 200 }
  lock.flow(:bottom, edit risen)
  expect risen.water == 192
}
