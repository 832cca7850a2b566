// Plays as a person would, for the tests of other modules.
import ./atlas { Direction, Site, Spot }
import ./game { Game }
import ./lock { End, Gear }

// Walks to `goal` without working any gear.
pub fn go(edit game: Game, goal: Spot) {
  while game.walker != goal {
    next = game.walker.toward(goal)
    direction = Direction.all.first_where(way => game.walker.step(way) == next)
    game.play(:walk(direction else panic("the towpath has a gap")))
  }
}

pub fn work(edit game: Game, site: Site, end: End, gear: Gear) {
  go(edit game, site.spot(end, gear))
  game.play(:work)
}

// Shuts the other end of a lock, brings the chamber level with this one, and opens its gate.
pub fn open(edit game: Game, site: Site, end: End) {
  while not game.canal.lock(site).is_open(end) {
    chamber = game.canal.lock(site)
    is_level = game.canal.is_level(site, end)
    match chamber.setting(end.other()) {
      :gate_open => work(edit game, site, end.other(), :gate)
      :sluice_up => work(edit game, site, end.other(), :sluice)
      :shut if not is_level and chamber.setting(end) is :shut => work(edit game, site, end, :sluice)
      :shut if game.walker != site.spot(end, :gate) => go(edit game, site.spot(end, :gate))
      :shut => game.play(if is_level { :work } else { :wait })
    }
  }
}

// Ties up, opens one end of a lock, and comes back for the rope.
pub fn tie_up_and_open(edit game: Game, site: Site, end: End) {
  moored_at = game.walker
  game.play(:rope)
  open(edit game, site, end)
  go(edit game, moored_at)
  game.play(:rope)
}

// Shuts any gate of a lock that's open, and raises its sluices, so that water runs straight
// through.
pub fn raise_both_sluices(edit game: Game, site: Site) {
  for end in End.all {
    if game.canal.lock(site).is_open(end) { work(edit game, site, end, :gate) }
  }

  for end in End.all {
    if game.canal.lock(site).setting(end) is :shut { work(edit game, site, end, :sluice) }
  }
}

// Tows the barge to `goal`, and works each lock on the way.
pub fn tow(edit game: Game, goal: Spot) {
  while game.walker != goal {
    next = game.walker.toward(goal)

    // She opens a gate as she comes to it, if the rope reaches all that she has to work.
    if next.post() is some(post) and post.gear is :gate and game.walker.water() is :stretch(_) {
      if game.canal.lock(post.site).setting(post.end.other()) is :shut {
        open(edit game, post.site, post.end)
      }
    }

    go(edit game, game.walker.toward(goal)) catch game.Refusal(refusal) {
      if refusal is not :held_back(:gate_shut) { fail refusal }
      gate = game.barge.spot.toward(goal).post() else panic("no gate is in the way")
      if game.barge.spot == gate.site.chamber() {
        open(edit game, gate.site, gate.end)
      } else {
        tie_up_and_open(edit game, gate.site, gate.end)
      }
    }
  }
}
