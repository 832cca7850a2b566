// A boat, and what stops it from moving. Her barge and the other boats follow the same rules.
import ./atlas { Site, Spot, Water }
import ./canal { Canal }
import ./lock { End }

// How many boats fit in a chamber.
pub const berths = 2

// `draught` is how many marks of water it needs.
pub type Boat { pub readonly spot: Spot, pub draught: Size }
  claim @spot.is_on_map() and not is_gateway(@spot)

pub type Obstacle = aground | gate_shut | chamber_full | too_shallow(Water)

pub fn Boat.new(spot: Spot, draught: Size) -> Boat {
  proved require spot.is_on_map() and not is_gateway(spot)

  Boat { spot, draught }
}

pub fn Boat.is_aground(self, canal: Canal) -> Bool { canal.basin(@spot.water()).depth() < @draught }

// Moves one spot toward `goal`, or two through a gateway, so that no boat ever stops in one.
// `others` is where the other boats are.
pub fn Boat.move(edit self, goal: Spot, canal: Canal, others: [Spot]) {
  proved require goal.is_on_map()
  claim @draught == old @draught
  claim if fails { self == old self }

  // **Afloat.** It moves only if there's enough water where it was, and where it ends up.
  claim if succeeds {
    canal.basin((old @spot).water()).depth() >= @draught
      and canal.basin(@spot.water()).depth() >= @draught
  }

  // **Gates.** It never passes a shut gate.
  claim every site: Site {
    every end: End {
      if passes(old @spot, @spot, site.spot(end, :gate)) { canal.lock(site).is_open(end) }
    }
  }

  claim keeps_to_gates(old @spot, @spot, canal)

  // It never squeezes into a full chamber.
  claim if succeeds and @spot.water() is :chamber(_) {
    others.count(other => other == @spot) < berths
  }

  if @is_aground(canal) { fail Obstacle.aground }
  var next = @spot.toward(goal)
  if next.post() is some(post) and post.gear is :gate {
    if not canal.lock(post.site).is_open(post.end) { fail Obstacle.gate_shut }
    next.at += next.at - @spot.at
  }

  water = next.water()
  if water is :chamber(_) and others.count(other => other == next) >= berths {
    fail Obstacle.chamber_full
  }

  if canal.basin(water).depth() < @draught { fail Obstacle.too_shallow(water) }
  @spot = next
}

spec fn passes(from: Spot, to: Spot, gate: Spot) -> Bool {
  from.line == gate.line
    and to.line == gate.line
    and (from.at < gate.at <= to.at or to.at <= gate.at < from.at)
}

spec fn is_gateway(spot: Spot) -> Bool {
  any site: Site { spot.line == site.line and (spot.at - site.at).abs() == 1 }
}

// Whether a boat stayed put, or had enough water both where it was and where it went.
pub spec fn stays_afloat(from: Spot, to: Spot, draught: Int, canal: Canal) -> Bool {
  from == to
    or (canal.basin(from.water()).depth() >= draught and canal.basin(to.water()).depth() >= draught)
}

// Whether a boat stayed put, went one spot in the same water, or went through one open gate.
pub spec fn keeps_to_gates(from: Spot, to: Spot, canal: Canal) -> Bool {
  from == to or (from.is_next_to(to) and from.water() == to.water()) or any site: Site {
    any end: End {
      goes_through(from, to, site, end) and canal.lock(site).is_open(end)
    }
  }
}

pub spec fn goes_through(from: Spot, to: Spot, site: Site, end: End) -> Bool {
  (from == site.spot(end, :sluice) and to == site.chamber())
    or (from == site.chamber() and to == site.spot(end, :sluice))
}
