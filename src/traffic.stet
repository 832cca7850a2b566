// The other boats: where they go, and what happens when one shares a chamber with the barge.
part proofs/traffic

import random { Rng }
import ./atlas { Site, Spot, Wharf }
import ./boat { Boat }
import ./boatwoman { Boatwoman }
import ./canal { Canal, is_worked }
import ./crew { Crew, Vessel }

// A crew who have just entered a chamber wait for her, if she's bringing the barge up this close
// behind.
const hailing_distance = 9

// They wait for this long at most.
const hold_minutes = 12

pub type Encounter = holds_gate(Vessel, Site) | joins(Vessel) | thanks(Vessel)

// A crew are `alongside` once the barge is with them while their way in is open. They're `owing` if
// it stays until their way out opens.
type Share = alongside | owing

pub type Traffic {
  pub readonly crews: List<Crew>,
  // The boats that share a lockful with the barge, and haven't yet left the chamber.
  companions: Map<Vessel, Share> = Map(),
  rng: Rng,
}
  claim every each in @crews { each.boat.draught == each.vessel.draught }
  claim every each in @crews { each.pause > 0 or not each.is_holding }

  // **The held berth.** A crew who hold a chamber for her are the only crew in it.
  claim every site: Site { keeps_berth(site, @crews) }

pub fn Traffic.new(take rng: Rng) -> Traffic {
  var crews = List<Crew>()
  for vessel in Vessel.all {
    var crew = Crew {
      vessel,
      boat: Boat.new(vessel.home.spot(), vessel.draught),
      goal: vessel.home,
    }

    choose_journey(edit crew, edit rng)

    // They loaded the night before, so the canal is busy from the start.
    crew.pause /= 4
    crews.push(crew)
  }

  Traffic { crews, rng }
}

pub fn Traffic.spots(self) -> List<Spot> { @crews.map(each => each.boat.spot) }

// Gives each crew its minute, and returns what she'd notice.
pub fn Traffic.pass_minute(edit self, edit canal: Canal, her: Boatwoman) -> List<Encounter> {
  proved require every site: Site { @has_room(site, her) }
  claim every site: Site { @has_room(site, her) }
  claim canal.has_same_water(old canal) and canal.has_opened_level(old canal)

  // **Gates.** No boat passes a gate that's shut both before and after.
  claim @kept_to_gates(old self, old canal, canal)

  // **Deep enough.** No boat moves, and no lock is worked or entered, without the water for it.
  claim @had_water(old self, old canal)
  claim every site: Site {
    if is_worked(site, old canal, canal) { (old self).has_right_to(site, old canal) }
  }

  claim every site: Site {
    if her.has_lock(site) { not is_worked(site, old canal, canal) }
  }

  // **The hold** runs down a minute at a time, and only the barge's coming in cuts it short.
  claim every i, was in old @crews {
    if is_waiting_for(her, was) {
      @crews[i] == Crew { ..was, pause: was.pause - 1, is_holding: was.pause > 1 }
    }
  }

  // Meanwhile no crew works that lock, so her way in stays open.
  claim every site: Site {
    if is_held(site, old @crews) and her.barge != site.chamber() {
      not is_worked(site, old canal, canal)
    }
  }

  spec start = Round { crews: @crews, canal, done: 0 }
  var encounters = List<Encounter>()
  for i in 0..@crews.size {
    invariant @crews.size == (old @crews).size and canal.has_same_water(old canal)
    invariant canal.has_opened_level(old canal)
    invariant every each in @crews { each.boat.draught == each.vessel.draught }
    invariant every site: Site { @has_room(site, her) }
    invariant every site: Site { keeps_berth(site, @crews) }
    invariant every j in i..@crews.size { @crews[j] == (old @crews)[j] }
    invariant every j in 0..i {
      @crews[j].vessel == (old @crews)[j].vessel
        and (old @crews)[j].has_water_for(@crews[j].boat.spot, old canal)
    }

    invariant every j in 0..i {
      was = (old @crews)[j]
      if is_waiting_for(her, was) { @crews[j] == Crew { ..was, pause: was.pause - 1 } }
    }

    invariant every site: Site {
      if is_worked(site, old canal, canal) {
        not her.has_lock(site) and (old self).has_right_to(site, old canal)
      }
    }

    invariant every site: Site {
      if is_held(site, old @crews) and her.barge != site.chamber() {
        not is_worked(site, old canal, canal)
      }
    }

    invariant Round { crews: @crews, canal, done: i }.follows(start)

    spec before = Round { crews: @crews, canal, done: i }
    var each = @crews[i]
    if each.boat.spot == each.goal.spot() { choose_journey(edit each, edit @rng) }
    others = @crews[..i] + @crews[i + 1..]
    was_at = each.boat.spot
    each.act(edit canal, others, her)
    met = meet(edit @companions, edit each, was_at, canal, others, her)
    if met is some(found) { encounters.push(found) }
    @crews[i] = each
    proof after_turn(start, before, Round { crews: @crews, canal, done: i + 1 })
  }

  prove @kept_to_gates(old self, old canal, canal)
  end_holds(edit @crews)
  encounters
}

// A hold lasts to the end of its minute, so that a crew whose turn is later can't cut it short.
fn end_holds(edit crews: [Crew]) {
  claim crews.size == (old crews).size and every i, was in old crews {
    crews[i] == Crew { ..was, is_holding: was.is_holding and was.pause > 0 }
  }

  claim every site: Site { crew.boats_in(site, crews) == crew.boats_in(site, old crews) }

  for edit each in crews {
    if each.pause == 0 { each.is_holding = false }
  }
}

// Whether this chamber has a berth for every boat that's in it.
pub spec fn Traffic.has_room(self, site: Site, her: Boatwoman) -> Bool {
  crew.boats_in(site, @crews) + her.barges_in(site) <= boat.berths
}

spec fn keeps_berth(site: Site, crews: [Crew]) -> Bool {
  every each in crews {
    if each.is_holding and each.is_in(site) { crew.boats_in(site, crews) == 1 }
  }
}

spec fn is_held(site: Site, crews: [Crew]) -> Bool {
  any each in crews { each.is_holding and each.is_in(site) }
}

spec fn is_waiting_for(her: Boatwoman, each: Crew) -> Bool {
  each.is_holding and any site: Site { each.is_in(site) and her.barge != site.chamber() }
}

pub spec fn Traffic.has_right_to(self, site: Site, canal: Canal) -> Bool {
  any each in @crews { each.has_right_to(site, canal) }
}

// Whether these are the same boats as `earlier`, and each had the water for any move that it made.
pub spec fn Traffic.had_water(self, earlier: Traffic, canal: Canal) -> Bool {
  @crews.size == earlier.crews.size and every i, was in earlier.crews {
    @crews[i].vessel == was.vessel and was.has_water_for(@crews[i].boat.spot, canal)
  }
}

// Whether each boat went one spot at most, or through a gate that's open in one of these canals.
// It takes both, since one crew may open or shut a gate in the minute that another passes it.
pub spec fn Traffic.kept_to_gates(self, earlier: Traffic, before: Canal, after: Canal) -> Bool {
  @crews.size == earlier.crews.size and every i, was in earlier.crews {
    boat.keeps_to_gates(was.boat.spot, @crews[i].boat.spot, before)
      or boat.keeps_to_gates(was.boat.spot, @crews[i].boat.spot, after)
  }
}

// They spend a few hours loading, and then set off for any other wharf. If they were any busier,
// they would use all that the springs give, and it would hardly matter what she did.
fn choose_journey(edit each: Crew, edit rng: Rng) {
  elsewhere = Wharf.all.filter(wharf => wharf != each.goal)
  each.goal = rng.choice(elsewhere) else panic("there's only one wharf")
  each.pause = 120 + rng.below(160)
}

// Notes what a crew's last move, from `was_at`, has to do with her.
fn meet(
  edit companions: Map<Vessel, Share>,
  edit each: Crew,
  was_at: Spot,
  canal: Canal,
  others: [Crew],
  her: Boatwoman,
) -> Encounter? {
  claim each == Crew { ..old each, pause: each.pause, is_holding: each.is_holding }
  claim every other: Vessel {
    if other != each.vessel { companions.get(other) == (old companions).get(other) }
  }

  // A hold begins just when she's told of it, and is for the chamber that she's told of.
  claim if result is some(:holds_gate(vessel, site)) {
    vessel == each.vessel
      and each.is_in(site)
      and each.is_holding
      and each.pause == hold_minutes
      and crew.boats_in(site, others) == 0
  } else {
    each.is_holding == old each.is_holding
  }

  claim if each.boat.spot == was_at and her.barge != was_at { each == old each }

  // **The tip.** It's owed if the barge stays beside them from when their way in is open until
  // their way out is. Nothing undoes that, and they pay it once, as they leave.
  claim if each.boat.spot.water() is :chamber(site) {
    exit = site.end_toward(each.goal.spot())
    was = (old companions).get(each.vessel)
    now = companions.get(each.vessel)
    is_owed = was == :owing or (was == :alongside and canal.lock(site).is_open(exit))
    is_alongside =
      her.barge == site.chamber() and (was == :alongside or canal.lock(site).is_open(exit.other()))
    (now == :owing) == is_owed
      and (now is not none) == (is_owed or is_alongside)
      and result is not some(:thanks(_))
  } else {
    not companions.has(each.vessel)
      and (result == :thanks(each.vessel)) == (old companions).has(each.vessel)
  }

  :chamber(site) = each.boat.spot.water() else {
    return if companions.swap_remove(each.vessel) is not none { :thanks(each.vessel) } else { none }
  }

  exit = site.end_toward(each.goal.spot())
  is_with_barge = her.barge == site.chamber()
  if is_with_barge { each.pause = 0 }

  here = canal.lock(site)
  match companions.get(each.vessel) {
    none if is_with_barge and here.is_open(exit.other()) => companions[each.vessel] = :alongside
    some(:alongside) if here.is_open(exit) => companions[each.vessel] = :owing
    some(:alongside) if not is_with_barge => _ = companions.swap_remove(each.vessel)
    else => {}
  }

  if was_at == site.chamber() { return none }
  if is_with_barge { return :joins(each.vessel) }

  is_coming = site.end_toward(her.barge) != exit
    and her.barge.water() == was_at.water()
    and her.walker.distance(site.chamber())
      <= her.barge.distance(site.chamber())
      <= hailing_distance
  if not is_coming or others.any(other => other.is_in(site)) { return none }

  each.pause = hold_minutes
  each.is_holding = true
  :holds_gate(each.vessel, site)
}
