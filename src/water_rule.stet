// The rule for water, which says whether there's enough for a boat to take a lock. The crews keep
// to it, and so does she on a journey.
import ./atlas { Post, Site, Stretch }
import ./boat { Boat }
import ./canal { Canal }
import ./crew { Crew }

// Who would take the lock.
pub type Taker = crew(Boat) | barge(Boat)

fn Taker.draught(self) -> Size {
  :crew(boat) | :barge(boat) = self
  boat.draught
}

// Returns the stretch that has too little water for a boat to take the lock at `gate`, if any.
// That's the one beyond if it wouldn't float the boat, or else the one above if it wouldn't float
// every boat that has to be spared.
pub fn shortage(taker: Taker, gate: Post, canal: Canal, crews: [Crew]) -> Stretch? {
  claim if result is none {
    :crew(boat) | :barge(boat) = taker
    canal.stretch(gate.site.outside(gate.end.other())).depth() >= boat.draught
  }

  beyond = gate.site.outside(gate.end.other())
  if depth_after_lockfuls(beyond, gate, canal, crews) < taker.draught() { return beyond }

  // Going down from a chamber that's already level draws nothing.
  if gate.end is :top and canal.is_level(gate.site, :top) { return none }

  above = gate.site.upper
  left = depth_after_lockfuls(above, gate, canal, crews)
  if left < depth_to_spare(taker, gate.site, crews) { above } else { none }
}

// Returns how deep the stretch above a lock has to stay. It must float each boat that's about to
// come out into it from another chamber. She won't ground her own barge there either.
fn depth_to_spare(taker: Taker, site: Site, crews: [Crew]) -> Size {
  var depth: Size = match taker {
    :crew(_) => 0
    :barge(barge) => barge.draught
  }

  for each in crews {
    exit = each.way_out() else continue
    if exit.site != site and exit.site.outside(exit.end) == site.upper {
      depth = max(depth, each.boat.draught)
    }
  }

  depth
}

// Returns how deep a stretch would be once it had given every lockful that's due, and the one for a
// boat at `gate`. Water that's on its way down isn't counted on.
fn depth_after_lockfuls(stretch: Stretch, gate: Post, canal: Canal, crews: [Crew]) -> Size {
  claim result <= canal.stretch(stretch).depth()

  // A lockful that's due at this lock is the boat's own, unless the boat is shut out below it.
  can_share = gate.end is :top or canal.lock(gate.site).is_open(:bottom)
  var left = canal.stretch(stretch)
  for site in Site.all {
    if site == gate.site and can_share { continue }
    if site.upper == stretch and is_lockful_due(site, canal, crews) {
      left = left.after_filling(canal.lock(site).chamber)
    }
  }

  if gate.site.upper == stretch {
    left = left.after_filling(canal.before_lockful(gate.site, gate.end))
  }

  left.depth()
}

fn is_lockful_due(site: Site, canal: Canal, crews: [Crew]) -> Bool {
  here = canal.lock(site)
  (here.top is :sluice_up and here.bottom is :shut)
    or crews.any(crew => crew.is_in(site) and crew.way_out()?.end == :top)
}
