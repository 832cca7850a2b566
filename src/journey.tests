import ./boat { Boat }
import ./lock { End }
import ./walking

const crag_top = Post { site: :crag, end: :top, gear: :gate }
const top_top = Post { site: :top, end: :top, gear: :gate }

fn on_main(vessel: Vessel, at: Int, goal: Wharf) -> Crew {
  Crew { vessel, boat: Boat.new(Spot { line: :main, at }, vessel.draught), goal }
}

// Returns a day on which both of a lock's sluices have been up until its stretch is this shallow.
fn drained_through(site: Site, depth: Int) -> Game {
  var day = Game.new(1)
  day.play(:rope)
  for end in End.all { walking.work(edit day, site, end, :sluice) }
  while day.canal.stretch(site.upper).depth() > depth { day.play(:wait) }
  day
}

test "a boat is coming for a gate if it's in that stretch, within nine steps, and bound through it" {
  day = Game.new(1)
  expect is_coming(day, on_main(:otter, 29, :saltby), top_top)
  expect not is_coming(day, on_main(:otter, 28, :saltby), top_top)
  expect not is_coming(day, on_main(:otter, 33, :quarry), top_top)
  expect not is_coming(day, on_main(:otter, 41, :quarry), top_top)
  expect not is_coming(day, on_main(:otter, 36, :saltby), Post { ..top_top, site: :middle })
  expect not is_coming(day, on_main(:otter, 24, :quarry), crag_top)
}

test "a boat that's loading isn't coming, but one that's passing the wharf is" {
  at_quarry = on_main(:otter, 22, :millbrook)
  expect is_coming(Game.new(1), at_quarry, crag_top)
  expect not is_coming(Game.new(1), Crew { ..at_quarry, pause: 1 }, crag_top)
}

test "a boat that's aground isn't coming, and nor is one that lacks the water for the lock" {
  for day in [drained_through(:fell, 3), drained_through(:mill, 3)] {
    expect not is_coming(day, on_main(:goliath, 19, :millbrook), crag_top)
    expect is_coming(day, on_main(:dabchick, 19, :millbrook), crag_top)
  }
}

test "going down, she won't ground the barge by filling the lock, though a crew would" {
  var day = Game.new(1)
  day.play(:load(:heavy))
  walking.go(edit day, Site.crag.spot(:top, :sluice))
  while day.canal.stretch(:summit).water >= 70 {
    walking.tie_up_and_open(edit day, :crag, :top)
    walking.tie_up_and_open(edit day, :crag, :bottom)
  }

  expect not day.barge.is_aground(day.canal)
  expect on_main(:goliath, 18, :millbrook).shortage_at(crag_top, day.canal, []) is none
  expect Journey.new(:millbrook).next_step(day) == :ask(Shortage { stretch: :summit, site: :crag })

  // Once the chamber is level, going down draws nothing more.
  walking.tie_up_and_open(edit day, :crag, :top)
  expect day.barge.is_aground(day.canal) and shortage(day, crag_top) is none
}
