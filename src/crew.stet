// Another boat, and how its crew get it through the locks.
import ./atlas { Post, Site, Spot, Wharf }
import ./boat { Boat }
import ./boatwoman { Boatwoman }
import ./canal { Canal, is_worked }
import ./lock { End }
import ./water_rule

pub table Vessel | title: Str | draught: Size | home: Wharf {
  dabchick       | "Dabchick" | 2             | :woolpack
  kestrel        | "Kestrel"  | 3             | :quarry
  otter          | "Otter"    | 3             | :saltby
  goliath        | "Goliath"  | 4             | :colliery
}

// `pause` is how many minutes they'll be busy for, before they do anything more. `is_holding` is
// whether they're spending them keeping the other berth of their chamber for the barge.
pub data Crew { vessel: Vessel, boat: Boat, goal: Wharf, pause: Size = 0, is_holding: Bool = false }

// How long it takes a crew to walk from one piece of gear to the next.
const walking_time = 2

// Returns the gate that the boat has come to, if any.
pub fn Crew.gate_ahead(self) -> Post? {
  post = try @boat.spot.toward(@goal.spot()).post()
  if post.gear is :gate { post } else { none }
}

// Returns 1 if it's heading right along its line, and -1 if it's heading left.
pub fn Crew.heading(self) -> Int {
  if @boat.spot.toward(@goal.spot()) == @boat.spot.step(:left) { -1 } else { 1 }
}

pub fn Crew.is_in(self, site: Site) -> Bool { @boat.spot == site.chamber() }

pub fn Crew.is_loading(self) -> Bool { @pause > 0 and @boat.spot.wharf() is not none }

// Returns the gate that they'll leave by, if they're in a chamber.
pub fn Crew.way_out(self) -> Post? {
  gate = try @gate_ahead()
  if @is_in(gate.site) { gate } else { none }
}

// Moves the boat or works a lock, for one minute.
pub fn Crew.act(edit self, edit canal: Canal, others: [Crew], her: Boatwoman) {
  claim canal.has_same_water(old canal) and canal.has_opened_level(old canal)
  claim @vessel == old @vessel and @goal == old @goal and @boat.draught == old @boat.draught

  // The boat moves as any boat must, and never into a full chamber.
  claim (old self).has_water_for(@boat.spot, old canal)
  claim boat.keeps_to_gates(old @boat.spot, @boat.spot, old canal)
  claim every site: Site {
    if @is_in(site) and not (old self).is_in(site) {
      boats_in(site, others) + her.barges_in(site) < boat.berths
    }
  }

  // They keep out of a chamber that's held for her, and stay put while they're busy.
  claim every site: Site {
    if @is_in(site) and not (old self).is_in(site) {
      every other in others { not (other.is_in(site) and other.is_holding) }
    }
  }

  claim @is_holding == old @is_holding
  claim if old @pause > 0 {
    @boat == old @boat and @pause == old @pause - 1 and canal == old canal
  }

  // **Deep enough.** They neither set a lock nor enter it unless the stretch beyond would float
  // them.
  claim every site: Site {
    every end: End {
      if old @boat.spot == site.spot(end, :sluice)
          and (@boat.spot == site.chamber() or is_worked(site, old canal, canal)) {
        (old canal).stretch(site.outside(end.other())).depth() >= @boat.draught
      }
    }
  }

  // They work only the lock that they're at, and never one that's hers.
  claim every site: Site {
    if is_worked(site, old canal, canal) {
      not her.has_lock(site)
        and (old @boat.spot == site.chamber()
          or any end: End { old @boat.spot == site.spot(end, :sluice) })
    }
  }

  // They never raise a second sluice, so none can drop and go up again behind the lock-keeper's
  // back.
  claim every site: Site {
    if is_worked(site, old canal, canal) { not canal.lock(site).has_both_sluices_up() }
  }

  // They work it from outside only while no other crew is in it, and don't move in that minute.
  claim every site: Site {
    if is_worked(site, old canal, canal) {
      @boat == old @boat and (@is_in(site) or boats_in(site, others) == 0)
    }
  }

  if @pause > 0 {
    @pause -= 1
    return
  }

  gate = @gate_ahead() else return @sail(canal, others, her)
  if not @is_in(gate.site) and not @may_take(gate, canal, others) { return }
  if canal.lock(gate.site).is_open(gate.end) { return @sail(canal, others, her) }

  // Once someone else is in the chamber, it's theirs to work.
  is_taken = not @is_in(gate.site) and others.any(other => other.is_in(gate.site))
  if is_taken or her.has_lock(gate.site) { return }

  (end, gear) = canal.next_gear(gate) else return
  canal.work(gate.site, end, gear) catch _ {
    prove false  // This is never reached.
    panic("a crew chose gear that won't move")
  }

  @pause = walking_time
}

// Whether they're in this lock already, or wait at one end with enough water beyond the other.
pub spec fn Crew.has_right_to(self, site: Site, canal: Canal) -> Bool {
  @boat.spot == site.chamber() or any end: End {
    @boat.spot == site.spot(end, :sluice)
      and canal.stretch(site.outside(end.other())).depth() >= @boat.draught
  }
}

// Whether there's water enough to move to `spot`, and if that's a chamber, to go on beyond it.
pub spec fn Crew.has_water_for(self, spot: Spot, canal: Canal) -> Bool {
  boat.stays_afloat(@boat.spot, spot, @boat.draught, canal) and every site: Site {
    if spot == site.chamber() { @has_right_to(site, canal) }
  }
}

pub spec fn boats_in(site: Site, crews: [Crew]) -> Int {
  crews.count(crew => crew.boat.spot == site.chamber())
}

// A boat that can't move waits where it is.
fn Crew.sail(edit self, canal: Canal, others: [Crew], her: Boatwoman) {
  @boat.move(@goal.spot(), canal, others.map(other => other.boat.spot) + [her.barge]) catch _ {}
}

fn Crew.is_ready_at(self, gate: Post, canal: Canal, crews: [Crew]) -> Bool {
  @gate_ahead() == gate
    and not @boat.is_aground(canal)
    and water_rule.shortage(:crew(@boat), gate, canal, crews) is none
}

fn Crew.may_take(self, gate: Post, canal: Canal, others: [Crew]) -> Bool {
  far_gate = Post { ..gate, end: gate.end.other() }
  here = canal.lock(gate.site)

  // Boats that are coming the other way go first, if the lock is already being set for them. So
  // does the barge, if a berth is held for it.
  is_set_against = here.setting(gate.end) is :shut and here.setting(far_gate.end) is not :shut
  must_give_way = others.any(other => {
    if other.is_in(gate.site) {
      other.is_holding or other.gate_ahead() == gate
    } else {
      is_set_against and other.is_ready_at(far_gate, canal, others)
    }
  })

  @is_ready_at(gate, canal, others) and not must_give_way
}
