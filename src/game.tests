import ./walking

const woolpack = Wharf.woolpack.spot()

test "the barge follows on a taut rope, and stays put on a slack one" {
  var game = Game.new()
  start = game.barge.spot
  game.play(:walk(:right))
  expect game.barge.spot == start

  walking.go(edit game, Spot { line: :woolpack, at: 5 })
  expect game.barge.spot == Spot { line: :woolpack, at: 3 } and game.minute == 9
}

test "the rope holds her at a shut gate until she ties up" {
  var game = Game.new()
  expect walking.go(edit game, woolpack) fails :held_back(:gate_shut)
  expect game.walker == Site.fell.chamber() and game.barge.spot == Site.fell.spot(:top, :sluice)

  game.play(:rope)
  walking.go(edit game, woolpack)
  expect game.play(:rope) fails :rope_out_of_reach
  expect game.play(:work) fails :no_gear
}

test "she can't open a gate against the water" {
  var game = Game.new()
  walking.go(edit game, Site.fell.spot(:top, :gate))
  expect game.play(:work) fails :jammed(:levels_differ)
}

test "she works the barge down a lock and back up, and the summit pays for it" {
  var game = Game.new()
  walking.tow(edit game, woolpack)
  expect game.barge.spot.water() == :stretch(:woolpack)

  walking.tow(edit game, Wharf.quarry.spot())
  expect game.barge.spot.water() == :stretch(:summit) and game.canal.stretch(:summit).depth() == 4
}

test "nothing more can be done at dusk" {
  var game = Game.new()
  for _ in 0..day_length { game.play(:wait) }
  expect game.is_over() and game.play(:wait) fails :day_over
}

test "the rope never stretches" (commands: List<Command>) {
  var game = Game.new()
  walking.go(edit game, Site.fell.spot(:top, :sluice))
  for command in commands {
    game.play(command) catch _ {}
    expect not game.is_towing or game.walker.distance(game.barge.spot) <= 2
  }
}
