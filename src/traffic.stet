// The other boats: where they go, and what happens when one shares a chamber with the barge.
import random { Rng }
import ./atlas { Site, Spot, Wharf }
import ./boat { Boat }
import ./canal { Canal }
import ./crew { Boatwoman, Crew, Vessel }

// A crew who have just entered a chamber wait for her, if she's bringing the barge up this close
// behind.
const hailing_distance = 9
const patience = 12

pub type Encounter = holds_gate(Vessel, Site) | joins(Vessel) | thanks(Vessel)

pub type Traffic {
  pub readonly crews: List<Crew>,
  // The boats that have risen or fallen with the barge, and haven't yet left the chamber.
  companions: Set<Vessel> = Set(),
  rng: Rng,
}

pub fn Traffic.new(take rng: Rng) -> Traffic {
  var crews = List<Crew>()
  for vessel in Vessel.all {
    var crew = Crew {
      vessel,
      boat: Boat.new(vessel.home.spot(), vessel.draught),
      goal: vessel.home,
    }

    choose_journey(edit crew, edit rng)

    // They loaded the night before, so the canal is busy from the start.
    crew.pause /= 4
    crews.push(crew)
  }

  Traffic { crews, rng }
}

pub fn Traffic.spots(self) -> List<Spot> { @crews.map(each => each.boat.spot) }

// Gives each crew its minute, and returns what she'd notice.
pub fn Traffic.pass_minute(edit self, edit canal: Canal, her: Boatwoman) -> List<Encounter> {
  claim canal.has_same_water(old canal)
  claim every site: Site {
    if her.has_lock(site) { not crew.is_worked(site, old canal, canal) }
  }

  var encounters = List<Encounter>()
  for i in 0..@crews.size {
    var each = @crews[i]
    if each.boat.spot == each.goal.spot() { choose_journey(edit each, edit @rng) }
    others = @crews.filter(other => other.vessel != each.vessel)
    was_at = each.boat.spot
    each.act(edit canal, others, her)
    if @meet(edit each, was_at, canal, others, her) is some(found) { encounters.push(found) }
    @crews[i] = each
  }

  encounters
}

// They spend a few hours loading, and then set off for any other wharf. If they were any busier,
// they would use all that the springs give, and it would hardly matter what she did.
fn choose_journey(edit each: Crew, edit rng: Rng) {
  elsewhere = Wharf.all.filter(wharf => wharf != each.goal)
  each.goal = rng.choice(elsewhere) else panic("there's only one wharf")
  each.pause = 120 + rng.below(160)
}

// Notes what a crew's last move, from `was_at`, has to do with her.
fn Traffic.meet(
  edit self,
  edit each: Crew,
  was_at: Spot,
  canal: Canal,
  others: [Crew],
  her: Boatwoman,
) -> Encounter? {
  :chamber(site) = each.boat.spot.water() else {
    return if @companions.swap_remove(each.vessel) { :thanks(each.vessel) } else { none }
  }

  exit = site.end_toward(each.goal.spot())
  is_with_barge = her.barge == site.chamber()
  if is_with_barge { each.pause = 0 }

  // What counts is whether the barge is still there when their way out opens.
  if not canal.lock(site).is_open(exit) {
    if is_with_barge { @companions.add(each.vessel) } else { @companions.swap_remove(each.vessel) }
  }

  if was_at == site.chamber() { return none }
  if is_with_barge { return :joins(each.vessel) }

  is_coming = site.end_toward(her.barge) != exit
    and her.barge.water() == was_at.water()
    and her.walker.distance(site.chamber())
      <= her.barge.distance(site.chamber())
      <= hailing_distance
  if not is_coming or others.any(other => other.is_in(site)) { return none }

  each.pause = patience
  :holds_gate(each.vessel, site)
}
