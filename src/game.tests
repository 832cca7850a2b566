import random
import ./fixtures
import ./walking

const woolpack = Wharf.woolpack.spot()

test "the barge follows on a taut rope, and stays put on a slack one" {
  var game = Game.new(1)
  start = game.barge.spot
  game.play(:walk(:left))
  game.play(:walk(:right))
  expect game.barge.spot == start

  walking.go(edit game, Spot { line: :woolpack, at: 5 })
  expect game.barge.spot == Spot { line: :woolpack, at: 3 } and game.minute == 11
}

test "the rope holds her at a shut gate until she ties up" {
  var game = Game.new(1)
  expect walking.go(edit game, woolpack) fails :held_back(:gate_shut)
  expect game.walker == Site.fell.chamber() and game.barge.spot == Site.fell.spot(:top, :sluice)

  game.play(:rope)
  walking.go(edit game, woolpack)
  expect game.play(:rope) fails :barge_out_of_reach
  expect game.play(:work) fails :no_gear
}

test "she can't open a gate against the water" {
  var game = Game.new(1)
  walking.go(edit game, Site.fell.spot(:top, :gate))
  expect game.play(:work) fails :jammed(:levels_differ)
}

test "she works the sluice from beside the sluice, and the gate from beside the gate" {
  var game = Game.new(1)
  game.play(:rope)
  walking.work(edit game, :fell, :bottom, :sluice)
  expect game.canal.lock(:fell).bottom is :sluice_up

  walking.work(edit game, :fell, :bottom, :gate)
  expect game.canal.lock(:fell).bottom is :gate_open
  expect walking.work(edit game, :fell, :bottom, :sluice) fails :jammed(:gate_open)

  walking.work(edit game, :fell, :bottom, :gate)
  expect game.canal.lock(:fell) == Canal.new().lock(:fell)
}

test "she works the barge down a lock and back up, and the summit pays for it" {
  var game = Game.new(1)
  walking.tow(edit game, woolpack)
  expect game.barge.spot.water() == :stretch(:woolpack)

  walking.tow(edit game, Wharf.quarry.spot())
  expect game.barge.spot.water() == :stretch(:summit) and game.canal.stretch(:summit).depth() == 4
}

test "nothing more can be done at dusk" {
  var game = Game.new(1)
  for _ in 0..day_length { game.play(:wait) }
  expect game.is_over() and game.play(:wait) fails :day_over
}

test "the rope never stretches" (commands: List<Command>) {
  var game = Game.new(1)
  walking.go(edit game, Site.fell.spot(:top, :sluice))
  for command in commands {
    game.play(command) catch _ {}
    expect not game.is_towing or game.walker.distance(game.barge.spot) <= 2
  }
}

test "a cargo is paid for once, when the barge reaches its wharf" (seed: u32) {
  var game = Game.new(seed)
  job = game.market.offer(:quarry, :light)
  game.play(:load(:light))
  expect game.cargo == job and game.barge.draught == 2
  expect game.play(:load(:heavy)) fails :already_laden

  walking.tow(edit game, job.to.spot())
  expect game.news.count(event => event == :delivered(job)) == 1
  expect game.fares == job.pay and game.barge.draught == 1

  game.play(:wait)
  expect game.fares == job.pay
}

// A plain model of the wharves' offers, which has where each job goes. A day's number settles the
// order in which destinations come up.
data Board { rng: random.Rng, bound_for: Map<(Wharf, Weight), Wharf> = Map() }

fn Board.post(edit self, from: Wharf, weight: Weight) {
  others = Wharf.all.filter(wharf => wharf != from)
  @bound_for[(from, weight)] = @rng.choice(others) else panic("there's only one wharf")
}

fn Board.check(self, game: Game) {
  for (from, weight), to in @bound_for { expect game.market.offer(from, weight).to == to }
}

test "whatever she dumps, each delivery brings the day's next job, and nothing else brings one" (
  seed: u32,
  errands: List<(Weight, Bool)>,
) {
  var game = Game.new(seed), board = Board { rng: random.stream(seed, 0) }
  for from in Wharf.all {
    for weight in Weight.all { board.post(from, weight) }
  }

  for (weight, dumps) in errands {
    from = game.mooring() else panic("she isn't at a wharf")
    game.play(:load(weight)) catch :day_over { return }
    board.check(game)
    if dumps {
      game.play(:jettison) catch :day_over { return }
    } else {
      // She may be stopped short, as for want of water.
      walking.tow(edit game, game.market.offer(from, weight).to.spot()) catch _ { return }
      board.post(from, weight)
    }

    board.check(game)
  }
}

test "walking to the wharf without the barge delivers nothing" {
  var game = Game.new(1)
  job = game.market.offer(:quarry, :light)
  game.play(:load(:light))
  game.play(:rope)
  walking.go(edit game, job.to.spot())
  expect game.fares == 0 and game.cargo == job
  expect game.play(:jettison) fails :barge_out_of_reach
}

// Returns a game in which she has grounded heavy cargo on the summit, stopped the water running
// away, and come back for the rope.
fn aground_at_the_quarry() -> Game {
  var game = fixtures.drained_through(:crag, 3, cargo: :heavy)
  expect game.news.has(:grounded)

  walking.work(edit game, :crag, :top, :sluice)
  walking.go(edit game, Wharf.quarry.spot())
  game.play(:rope)
  game
}

test "heavy cargo grounds in a drained stretch, until the spring lifts it" {
  var game = aground_at_the_quarry()
  expect walking.go(edit game, woolpack) fails :held_back(:aground)

  while not game.news.has(:refloated) { game.play(:wait) }
  expect game.canal.stretch(:summit).depth() == 4 and game.play(:walk(:right)) succeeds
}

test "throwing the cargo overboard frees the barge, and pays nothing" {
  var game = aground_at_the_quarry()
  game.play(:jettison)
  expect game.news.has(:refloated) and game.cargo is none and game.fares == 0
  expect game.play(:jettison) fails :no_cargo
}

test "she waits for another boat, works it through beside the barge, and is tipped" {
  game = fixtures.after_sharing_top_lock()
  expect game.news.any(event => event is :met(:thanks(_))) and game.purse() == tip
}

test "a chamber never holds more than two boats" (seed: u32, site: Site) {
  var game = Game.new(seed)
  walking.tow(edit game, site.spot(:top, :sluice))
  while not game.is_over() {
    game.play(:wait)
    spots = game.traffic.spots() + [game.barge.spot]
    expect Site.all.all(each => spots.count(spot => spot == each.chamber()) <= 2)
  }
}

test "the purse is her fares and three shillings a tip, and 170 is just enough" {
  expect Game { ..Game.new(1), fares: 161, locks_shared: 3 }.has_paid_off()
  expect not Game { ..Game.new(1), fares: 160, locks_shared: 3 }.has_paid_off()
}

test "play goes on once the debt is covered, and cargo that's aboard at dusk pays nothing" {
  var game = Game { ..Game.new(1), fares: 500 }
  game.play(:load(:heavy))
  while not game.is_over() { game.play(:wait) }
  expect game.minute == 18 * 60 and game.purse() == 500 and game.cargo is not none
}

test "a job may be loaded even if it grounds the barge, which floats in water just deep enough" {
  (weight, draught) = each((Weight.light, 2), (Weight.middling, 3), (Weight.heavy, 4))
  var game = aground_at_the_quarry()
  game.play(:jettison)
  while game.canal.stretch(:summit).depth() < 3 { game.play(:wait) }
  game.play(:load(weight))
  expect game.canal.stretch(:summit).depth() == 3 and game.barge.draught == draught
  expect game.news.has(:grounded) == (weight is :heavy)
  expect game.barge.is_aground(game.canal) == (weight is :heavy)
}

test "the lock-keeper drops two pairs in one minute, if she leaves one just as the other is due" {
  var game = Game.new(31)
  game.play(:rope)
  walking.work(edit game, :middle, :bottom, :sluice)
  for end in End.all { walking.work(edit game, :top, end, :sluice) }
  walking.work(edit game, :middle, :top, :sluice)
  due = game.minute + 10
  walking.go(edit game, Site.top.spot(:bottom, :sluice))
  while game.minute < due - 1 { game.play(:wait) }
  game.play(:walk(:right))
  expect game.news == [:sluices_dropped(:top), :sluices_dropped(:middle)]
}

// A plain model of the lock-keeper, which goes by the clock. `raised_at` has the minute at which
// each pair's second sluice went up.
data Watch { raised_at: Map<Site, Int> = Map() }

fn ends(game: Game, site: Site) -> (lock.Setting, lock.Setting) {
  (game.canal.lock(site).top, game.canal.lock(site).bottom)
}

// Plays a command, and compares its minute with one in which the lock-keeper can't be due.
fn Watch.play(edit self, edit game: Game, command: Command) {
  before = game
  var unkept = Game { ..game, keeper: Keeper.new() }
  unkept.play(command)
  game.play(command)

  var dropped = List<Event>()
  for site in Site.all {
    is_hers = game.walker.distance(site.chamber()) <= 2 or game.barge.spot == site.chamber()
    if ends(unkept, site) != (:sluice_up, :sluice_up) {
      _ = @raised_at.swap_remove(site)
    } else if @raised_at.get_or_insert(site, game.minute) + 10 <= game.minute and not is_hers {
      _ = @raised_at.swap_remove(site)
      dropped.push(:sluices_dropped(site))
      expect ends(game, site) == (:shut, :shut)
      expect game.canal.lock(site).water() == before.canal.lock(site).water()
      continue
    }

    expect ends(game, site) == ends(unkept, site)
  }

  expect game.news.filter(event => event is :sluices_dropped(_)) == dropped
  expect game.traffic.crews == unkept.traffic.crews and game.purse() == unkept.purse()
  if dropped.is_empty() {
    expect game.canal == unkept.canal and game.news == unkept.news
  }
}

// Walks to a gate or a sluice, and works it if it will move.
fn Watch.work(edit self, edit game: Game, post: Post) {
  goal = post.site.spot(post.end, post.gear)
  while game.walker != goal {
    way = Direction.all.first_where(each => game.walker.step(each) == game.walker.toward(goal))
    @play(edit game, :walk(way else panic("the towpath has a gap")))
  }

  @play(edit game, :work) catch :jammed(_) {}
}

test "however she meddles with the gear, the lock-keeper does just what a plain model says" (
  seed: u32,
) {
  var game = Game.new(seed), rng = random.new(seed), watch = Watch {}
  if each(false, true) {
    walking.tow(edit game, Site.fell.spot(:bottom, :sluice))
    expect game.barge.spot == Site.fell.chamber()
  }

  game.play(:rope)
  while game.minute < day_length - 150 {
    site = Site.all.sorted_by(each => each.chamber().distance(game.walker))[rng.below(4)]
    for end in End.all {
      if game.canal.lock(site).is_open(end) {
        watch.work(edit game, Post { site, end, gear: :gate })
      }
    }

    for _ in 0..=rng.below(4) {
      watch.work(edit game, Post { site, end: End.all[rng.below(2)], gear: :sluice })
      for _ in 0..[0, 0, 3, 12][rng.below(4)] { watch.play(edit game, :wait) }
    }
  }
}
