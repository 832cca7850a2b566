// Boats and days that the tests of several modules start from.
import ./atlas { Site, Spot, Wharf }
import ./boat { Boat }
import ./crew { Boatwoman, Crew, Vessel }
import ./lock { End }

// She and the barge are out of every crew's way.
pub const at_saltby = Boatwoman { walker: Wharf.saltby.spot(), barge: Wharf.saltby.spot() }

pub fn crew_at(spot: Spot, vessel: Vessel, goal: Wharf) -> Crew {
  Crew { vessel, boat: Boat.new(spot, vessel.draught), goal }
}

pub fn waiting_at(site: Site, end: End, vessel: Vessel, goal: Wharf) -> Crew {
  crew_at(site.spot(end, :sluice), vessel, goal)
}

// Returns a crew who wait at whichever end of a lock leads through it toward `goal`.
pub fn waiting_to_pass(site: Site, vessel: Vessel, goal: Wharf) -> Crew {
  waiting_at(site, site.end_toward(goal.spot()).other(), vessel, goal)
}

pub fn in_chamber(site: Site, vessel: Vessel, goal: Wharf) -> Crew {
  crew_at(site.chamber(), vessel, goal)
}
