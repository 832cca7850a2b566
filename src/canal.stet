// All the water in the canal, and its account.
import ./atlas { Post, Site, Spring, Stretch, Water }
import ./basin { Basin }
import ./downhill { Waters }
import ./lock { End, Gear, Lock }

// `sprung` is all that the springs have given, and `spilled` all that has gone to the river.
pub type Canal {
  stretches: List<Basin>,
  locks: List<Lock>,
  pub readonly at_dawn: Int,
  pub readonly sprung: Int = 0,
  pub readonly spilled: Int = 0,
}
  claim @stretches.size == Stretch.all.size and @locks.size == Site.all.size

  // Every stretch is as the map says, and never more than full.
  claim every stretch: Stretch {
    here = @stretches[Int(stretch)]
    here.bed == stretch.bed and here.area == stretch.area and here.water <= stretch.capacity()
  }

  // **The account.** No water appears or vanishes.
  claim @stretches.sum(stretch => stretch.water) + @locks.sum(each => each.water())
    == @at_dawn + @sprung - @spilled
  claim every method { @at_dawn == old @at_dawn }
  claim every method except [pass_minute] { @has_same_water(old self) }

  // **Equal levels.** Whatever is done to the canal, a gate opens only between equal levels.
  claim every method {
    every site: Site {
      every end: End {
        if @lock(site).is_open(end) and not (old self).lock(site).is_open(end) {
          @lock(site).chamber.level() == @stretch(site.outside(end)).level()
        }
      }
    }
  }

// Returns the canal at dawn, when every stretch is full and every lock is empty.
pub fn Canal.new() -> Canal {
  stretches =
    Stretch.all.map(each => Basin { bed: each.bed, area: each.area, water: each.capacity() })
  locks = Site.all.map(site => Lock.new(stretches[Int(site.lower)]))
  at_dawn = stretches.sum(stretch => stretch.water) + locks.sum(each => each.water())
  Canal { stretches, locks, at_dawn }
}

pub fn Canal.stretch(self, stretch: Stretch) -> Basin { @stretches[Int(stretch)] }

pub fn Canal.lock(self, site: Site) -> Lock { @locks[Int(site)] }

// Returns whether a chamber is level with the stretch at this end.
pub fn Canal.is_level(self, site: Site, end: End) -> Bool {
  @lock(site).chamber.level() == @stretch(site.outside(end)).level()
}

// A boat floats in water that's exactly as deep as it draws.
pub fn Canal.is_too_shallow(self, stretch: Stretch, draught: Size) -> Bool {
  @stretch(stretch).depth() < draught
}

pub fn Canal.basin(self, water: Water) -> Basin {
  match water {
    :stretch(stretch) => @stretch(stretch)
    :chamber(site) => @lock(site).chamber
  }
}

// Returns all the water in the stretches and the locks.
pub fn Canal.held(self) -> Int {
  claim result == @at_dawn + @sprung - @spilled

  @stretches.sum(stretch => stretch.water) + @locks.sum(each => each.water())
}

// Opens or shuts a gate or a sluice.
pub fn Canal.work(edit self, site: Site, end: End, gear: Gear) {
  claim @stretches == old @stretches
  claim every other: Site {
    if other != site { @lock(other) == (old self).lock(other) }
  }

  claim if succeeds {
    lock.is_moved_by(gear, (old self).lock(site).setting(end), @lock(site).setting(end))
  }

  claim @lock(site).setting(end.other()) == (old self).lock(site).setting(end.other())

  @locks[Int(site)].work(end, gear, @stretches[Int(site.outside(end))])
}

// Returns what to work next so that a shut gate will open, or none while its sluice is running.
pub fn Canal.next_gear(self, gate: Post) -> (End, Gear)? {
  here = @lock(gate.site)
  match here.setting(gate.end.other()) {
    :gate_open => (gate.end.other(), :gate)
    :sluice_up => (gate.end.other(), :sluice)
    :shut if @is_level(gate.site, gate.end) => (gate.end, :gate)
    :shut if here.setting(gate.end) is :shut => (gate.end, :sluice)
    :shut => none
  }
}

// Returns a chamber as it will stand before its lockful, for a boat that enters at this end.
pub fn Canal.before_lockful(self, site: Site, end: End) -> Basin {
  here = @lock(site)
  if end is :top { return here.chamber }

  // A boat goes straight through an open gate, even if the chamber has yet to rise with the
  // stretch.
  var water = @stretch(site.lower).depth() * here.chamber.area
  if here.is_open(:bottom) { water = min(water, here.chamber.water + here.bottom_culvert) }
  Basin { ..here.chamber, water }
}

// A sluice fills even a dry chamber in fewer minutes than this, if it has the water to draw on.
const longest_filling = 12

// Returns the canal as it would be when a chamber came level, if this sluice were raised now.
// That's none if its stretch runs dry first.
pub fn Canal.once_level(self, site: Site, end: End, now: Size) -> Canal? {
  require @lock(site).top is :shut and @lock(site).bottom is :shut

  var later = self
  later.work(site, end, :sluice) catch _ { panic("a sluice always moves between shut gates") }
  for minute in now + 1..=now + longest_filling {
    later.pass_minute(minute)
    if later.is_level(site, end) { return later }
  }

  none
}

// Runs the springs, the locks and the spillways for the given minute of the day.
pub fn Canal.pass_minute(edit self, minute: Size) {
  claim @sprung == old @sprung + Spring.all.count(spring => minute % spring.minutes_per_unit == 0)
  claim @spilled >= old @spilled
  claim every site: Site {
    @lock(site).top == (old self).lock(site).top
      and @lock(site).bottom == (old self).lock(site).bottom
  }

  // **Downhill.** Apart from what the springs give, water moves only from the higher side of a gate
  // or sluice that's open, or over a spillway to somewhere lower.
  claim @is_minute_after(old self, minute)

  // **Watertight.** A lock that's shut at both ends keeps what it has. So does a stretch that's
  // shut in, up to full, and it gains only from its springs or from a full stretch above.
  claim every site: Site {
    if @lock(site).top is :shut and @lock(site).bottom is :shut {
      @lock(site) == (old self).lock(site)
    }
  }

  claim every stretch: Stretch {
    fed = (old self).stretch(stretch).water + downhill.due(stretch, minute)
    if is_shut_in(stretch, @locks) {
      @stretch(stretch).water >= min(fed, stretch.capacity())
        and (@stretch(stretch).water <= fed or is_below_full(stretch, @stretches))
    }
  }

  @sprung += run_springs(edit @stretches, minute)
  spec fed = Waters { stretches: @stretches, locks: @locks }
  run_locks(edit @stretches, edit @locks)
  spec flowed = Waters { stretches: @stretches, locks: @locks }
  @spilled += run_spillways(edit @stretches, proof_only(@locks))
  proof downhill.joins(fed, flowed, @waters())
  prove downhill.is_fed((old self).waters(), fed, minute)
}

pub spec fn Canal.is_minute_after(self, earlier: Canal, minute: Int) -> Bool {
  downhill.is_minute(earlier.waters(), @waters(), minute)
}

// Whether the two differ only in how their gates and sluices are set.
pub spec fn Canal.has_same_water(self, other: Canal) -> Bool {
  @stretches == other.stretches
    and (@at_dawn, @sprung, @spilled) == (other.at_dawn, other.sprung, other.spilled)
    and every site: Site {
      @lock(site).chamber == other.lock(site).chamber
        and @lock(site).top_culvert == other.lock(site).top_culvert
        and @lock(site).bottom_culvert == other.lock(site).bottom_culvert
    }
}

// Whether a gate or a sluice of this lock is set differently in the two.
pub spec fn is_worked(site: Site, before: Canal, after: Canal) -> Bool {
  after.lock(site).top != before.lock(site).top
    or after.lock(site).bottom != before.lock(site).bottom
}

// Whether every gate that has opened since `earlier` then had equal levels on its two sides.
pub spec fn Canal.has_opened_level(self, earlier: Canal) -> Bool {
  every site: Site {
    every end: End {
      if @lock(site).is_open(end) and not earlier.lock(site).is_open(end) {
        earlier.lock(site).chamber.level() == earlier.stretch(site.outside(end)).level()
      }
    }
  }
}

spec fn is_shut_in(stretch: Stretch, locks: [Lock]) -> Bool {
  every site: Site {
    (if site.upper == stretch { locks[Int(site)].top is :shut })
      and if site.lower == stretch { locks[Int(site)].bottom is :shut }
  }
}

spec fn is_below_full(stretch: Stretch, stretches: [Basin]) -> Bool {
  any above: Stretch {
    above.spills_to() == stretch
      and above.bed > stretch.bed
      and stretches[Int(above)].water == above.capacity()
  }
}

spec fn Canal.waters(self) -> Waters { Waters { stretches: @stretches, locks: @locks } }

spec fn total(stretches: [Basin]) -> Int { stretches.sum(stretch => stretch.water) }

// Returns how much the springs gave.
fn run_springs(edit stretches: [Basin], minute: Size) -> Int {
  require stretches.size == Stretch.all.size
  claim total(stretches) == total(old stretches) + result
  claim result == Spring.all.count(spring => minute % spring.minutes_per_unit == 0)
  claim every stretch: Stretch {
    (old stretches)[Int(stretch)].gains(downhill.due(stretch, minute), stretches[Int(stretch)])
  }

  var given = 0
  for spring in Spring.all {
    if minute % spring.minutes_per_unit != 0 { continue }
    stretches[Int(spring.stretch)].water += 1
    given += 1
  }

  given
}

fn run_locks(edit stretches: [Basin], edit locks: [Lock]) {
  require stretches.size == Stretch.all.size and locks.size == Site.all.size
  claim total(stretches) + locks.sum(each => each.water())
    == total(old stretches) + (old locks).sum(each => each.water())
  claim every i in 0..locks.size {
    locks[i].top == (old locks)[i].top and locks[i].bottom == (old locks)[i].bottom
  }

  claim every site: Site {
    if locks[Int(site)].top is :shut and locks[Int(site)].bottom is :shut {
      locks[Int(site)] == (old locks)[Int(site)]
    }
  }

  claim every stretch: Stretch {
    if is_shut_in(stretch, old locks) { stretches[Int(stretch)] == (old stretches)[Int(stretch)] }
  }

  claim downhill.drains_to(
    Waters { stretches: old stretches, locks: old locks },
    Waters { stretches, locks },
  )

  spec start = Waters { stretches, locks }
  proof downhill.no_runs(start)
  for site in Site.all {
    // What has moved so far is a series of downhill runs.
    invariant downhill.drains_to(start, Waters { stretches, locks })

    spec before = Waters { stretches, locks }
    locks[Int(site)].flow(:top, edit stretches[Int(site.upper)])
    spec between = Waters { stretches, locks }
    prove downhill.is_lock_run(before, between, site, :top)
    proof downhill.one_more_run(start, before, between)

    locks[Int(site)].flow(:bottom, edit stretches[Int(site.lower)])
    prove downhill.is_lock_run(between, Waters { stretches, locks }, site, :bottom)
    proof downhill.one_more_run(start, between, Waters { stretches, locks })
  }
}

// So that an overflow can run all the way down the hill within the minute.
const highest_first = Stretch.all.sorted_by(stretch => -stretch.bed)

spec fn has_spilled(stretch: Stretch, done: Int) -> Bool {
  any i in 0..highest_first.size { i < done and highest_first[i] == stretch }
}

// Returns how much went to the river. Only its claim needs `locks`.
fn run_spillways(edit stretches: [Basin], locks: ProofOnly<List<Lock>>) -> Int {
  require stretches.size == Stretch.all.size
  proved require locks.size == Site.all.size
  claim result >= 0 and total(stretches) + result == total(old stretches)

  // **Only the excess.** A spillway never draws a stretch below full.
  claim every stretch: Stretch {
    stretches[Int(stretch)].water >= min((old stretches)[Int(stretch)].water, stretch.capacity())
  }

  // It takes all of the excess, and a stretch gains only from a full one above it.
  claim every stretch: Stretch {
    now = stretches[Int(stretch)].water
    now <= stretch.capacity()
      and (now <= (old stretches)[Int(stretch)].water or is_below_full(stretch, stretches))
  }

  claim downhill.drains_to(Waters { stretches: old stretches, locks }, Waters { stretches, locks })

  spec start = Waters { stretches, locks }
  proof downhill.no_runs(start)
  var lost = 0
  for done, stretch in highest_first {
    // What has moved so far is a series of downhill runs.
    invariant downhill.drains_to(start, Waters { stretches, locks })
    invariant every each: Stretch {
      now = stretches[Int(each)].water
      (if has_spilled(each, done) { now <= each.capacity() })
        and (now <= (old stretches)[Int(each)].water or any above: Stretch {
          above.spills_to() == each
            and has_spilled(above, done)
            and stretches[Int(above)].water == above.capacity()
        })
    }

    spec before = Waters { stretches, locks }
    excess = stretches[Int(stretch)].water - stretch.capacity()
    if excess <= 0 { continue }
    stretches[Int(stretch)].water -= excess
    if stretch.spills_to() is some(below) {
      stretches[Int(below)].water += excess
    } else {
      lost += excess
    }

    prove downhill.is_spill(before, Waters { stretches, locks }, stretch)
    proof downhill.one_more_run(start, before, Waters { stretches, locks })
  }

  lost
}
