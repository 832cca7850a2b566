// A boat, and what stops it from moving. Her barge and the other boats follow the same rules.
import ./atlas { Site, Spot, Water }
import ./canal { Canal }
import ./lock { End }

// How many boats fit in a chamber.
pub const berths = 2

// `draught` is how many marks of water it needs.
pub type Boat { pub readonly spot: Spot, pub draught: Size }

pub type Obstacle = aground | gate_shut | chamber_full | too_shallow(Water)

pub fn Boat.new(spot: Spot, draught: Size) -> Boat { Boat { spot, draught } }

pub fn Boat.is_aground(self, canal: Canal) -> Bool { canal.basin(@spot.water()).depth() < @draught }

// Moves one spot toward `goal`, or two through a gateway, so that no boat ever stops in one.
// `others` is where the other boats are.
pub fn Boat.move(edit self, goal: Spot, canal: Canal, others: [Spot]) {
  claim @draught == old @draught
  claim if fails { self == old self }

  // **Afloat.** It moves only if there's enough water where it was, and where it ends up.
  claim if succeeds {
    canal.basin((old @spot).water()).depth() >= @draught
      and canal.basin(@spot.water()).depth() >= @draught
  }

  // **Gates.** It never passes a shut gate.
  claim every site: Site {
    every end: End {
      if passes(old @spot, @spot, site.spot(end, :gate)) { canal.lock(site).is_open(end) }
    }
  }

  // It never squeezes into a full chamber.
  claim if succeeds and @spot.water() is :chamber(_) {
    others.count(other => other == @spot) < berths
  }

  if @is_aground(canal) { fail Obstacle.aground }
  var next = @spot.toward(goal)
  if next.post() is some(post) and post.gear is :gate {
    if not canal.lock(post.site).is_open(post.end) { fail Obstacle.gate_shut }
    next.at += next.at - @spot.at
  }

  water = next.water()
  if water is :chamber(_) and others.count(other => other == next) >= berths {
    fail Obstacle.chamber_full
  }

  if canal.basin(water).depth() < @draught { fail Obstacle.too_shallow(water) }
  @spot = next
}

spec fn passes(from: Spot, to: Spot, gate: Spot) -> Bool {
  from.line == gate.line
    and to.line == gate.line
    and (from.at < gate.at <= to.at or to.at <= gate.at < from.at)
}
