const nobody = List<Spot>()
const below_mill = Site.mill.spot(:bottom, :sluice)
const summit = Spot { line: :main, at: 22 }

test "a boat enters a chamber only through an open gate, and only if there's room" {
  var canal = Canal.new(), boat = Boat.new(below_mill, 4)
  chamber = Site.mill.chamber()
  expect boat.move(summit, canal, nobody) fails :gate_shut

  canal.work(:mill, :bottom, :gate)
  expect boat.move(summit, canal, [chamber, chamber]) fails :chamber_full

  boat.move(summit, canal, [chamber, below_mill])
  expect boat.spot == chamber
  expect boat.move(summit, canal, nobody) fails :gate_shut
}

test "a heavy boat is kept out of a drained stretch that a light one can use" {
  var canal = Canal.new()
  canal.work(:middle, :top, :sluice)
  canal.work(:middle, :bottom, :sluice)
  for minute in 1..=3 { canal.pass_minute(minute) }
  canal.work(:middle, :bottom, :sluice)
  for minute in 4..=8 { canal.pass_minute(minute) }
  canal.work(:middle, :top, :gate)
  expect canal.stretch(:short).depth() == 3

  var heavy = Boat.new(Site.middle.chamber(), 4), light = Boat.new(Site.middle.chamber(), 3)
  expect heavy.move(summit, canal, nobody) fails :too_shallow(:stretch(:short))

  light.move(summit, canal, nobody)
  expect light.spot == Site.middle.spot(:top, :sluice)

  light.draught = 4
  expect light.move(summit, canal, nobody) fails :aground
}

test "a boat turns at a junction" {
  var boat = Boat.new(Spot { line: :main, at: 25 }, 1)
  boat.move(atlas.Wharf.woolpack.spot(), Canal.new(), nobody)
  expect boat.spot == Spot { line: :woolpack, at: 0 }
}
