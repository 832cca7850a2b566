// Boats, canals and days that the tests of several modules start from.
import ./atlas { Site, Spot, Wharf }
import ./boat { Boat }
import ./boatwoman { Boatwoman }
import ./canal { Canal }
import ./cargo { Weight }
import ./crew { Crew, Vessel }
import ./game { Game }
import ./lock { End }
import ./walking

// She and the barge are out of every crew's way.
pub const at_saltby = Boatwoman { walker: Wharf.saltby.spot(), barge: Wharf.saltby.spot() }

pub fn crew_at(spot: Spot, vessel: Vessel, goal: Wharf) -> Crew {
  Crew { vessel, boat: Boat.new(spot, vessel.draught), goal }
}

pub fn waiting_at(site: Site, end: End, vessel: Vessel, goal: Wharf) -> Crew {
  crew_at(site.spot(end, :sluice), vessel, goal)
}

// Returns a crew who wait at whichever end of a lock leads through it toward `goal`.
pub fn waiting_to_pass(site: Site, vessel: Vessel, goal: Wharf) -> Crew {
  waiting_at(site, site.end_toward(goal.spot()).other(), vessel, goal)
}

pub fn in_chamber(site: Site, vessel: Vessel, goal: Wharf) -> Crew {
  crew_at(site.chamber(), vessel, goal)
}

// Brings a chamber level with one end, in minutes when no spring runs.
pub fn level(edit canal: Canal, site: Site, end: End) {
  canal.work(site, end, :sluice)
  while not canal.is_level(site, end) { canal.pass_minute(1) }
  canal.work(site, end, :sluice)
}

// Returns a canal whose Summit would float the Goliath after one more lockful, but not after two.
pub fn one_lockful_to_spare() -> Canal {
  var canal = Canal.new()
  for end in End.all { level(edit canal, :fell, end) }
  expect canal.stretch(:summit).water == 74

  canal
}

// Returns day 1, on which she has loaded any cargo, tied up at the Quarry, and raised both sluices
// of a lock. She stays there, which keeps the lock-keeper away.
pub fn draining_through(site: Site, cargo: Weight? = none) -> Game {
  var day = Game.new(1)
  if cargo is some(weight) { day.play(:load(weight)) }
  day.play(:rope)
  walking.raise_both_sluices(edit day, site)
  expect day.canal.lock(site).has_both_sluices_up()

  day
}

// Returns that day once the stretch above the lock has drained to this depth.
pub fn drained_through(site: Site, depth: Int, cargo: Weight? = none) -> Game {
  var day = draining_through(site, cargo)
  while day.canal.stretch(site.upper).depth() > depth { day.play(:wait) }
  day
}

// Returns day 1, with the barge alone in Top Lock and the top gate open for a boat to join it.
pub fn ready_to_share_top_lock() -> Game {
  var day = Game.new(1)
  walking.go(edit day, Site.top.spot(:top, :sluice))
  walking.open(edit day, :top, :top)
  walking.go(edit day, Site.top.spot(:bottom, :sluice))
  day
}

// Returns that day once a boat has joined the barge, and she has worked both of them down.
pub fn after_sharing_top_lock() -> Game {
  var day = ready_to_share_top_lock()
  while not day.news.any(event => event is :met(:joins(_))) { day.play(:wait) }
  walking.open(edit day, :top, :bottom)
  day
}

// Returns that day once she has gone on to Saltby, and delivered its light cargo.
pub fn after_a_tip_and_a_fare() -> Game {
  var day = after_sharing_top_lock()
  walking.tow(edit day, Wharf.saltby.spot())
  job = day.market.offer(:saltby, :light)
  day.play(:load(:light))
  walking.tow(edit day, job.to.spot())
  expect day.locks_shared > 0 and day.fares == job.pay

  day
}
