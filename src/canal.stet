// All the water in the canal, and its account.
import ./atlas { Site, Spring, Stretch, Water }
import ./basin { Basin }
import ./lock { End, Gear, Lock }

// `sprung` is all that the springs have given, and `spilled` all that has gone to the river.
pub type Canal {
  stretches: List<Basin>,
  locks: List<Lock>,
  pub readonly at_dawn: Int,
  pub readonly sprung: Int = 0,
  pub readonly spilled: Int = 0,
}
  claim @stretches.size == Stretch.all.size and @locks.size == Site.all.size

  // **The account.** No water appears or vanishes.
  claim @stretches.sum(stretch => stretch.water) + @locks.sum(each => each.water())
    == @at_dawn + @sprung - @spilled
  claim every method { @at_dawn == old @at_dawn }
  claim every method except [pass_minute] { @sprung == old @sprung and @spilled == old @spilled }

  // **Equal levels.** Whatever is done to the canal, a gate opens only between equal levels.
  claim every method {
    every site: Site {
      every end: End {
        if @lock(site).is_open(end) and not (old self).lock(site).is_open(end) {
          @lock(site).chamber.level() == @stretch(site.outside(end)).level()
        }
      }
    }
  }

// Returns the canal at dawn, when every stretch is full and every lock is empty.
pub fn Canal.new() -> Canal {
  stretches =
    Stretch.all.map(each => Basin { bed: each.bed, area: each.area, water: each.capacity() })
  locks = Site.all.map(site => Lock.new(stretches[Int(site.lower)]))
  at_dawn = stretches.sum(stretch => stretch.water) + locks.sum(each => each.water())
  Canal { stretches, locks, at_dawn }
}

pub fn Canal.stretch(self, stretch: Stretch) -> Basin { @stretches[Int(stretch)] }

pub fn Canal.lock(self, site: Site) -> Lock { @locks[Int(site)] }

// Returns whether a chamber is level with the stretch at this end.
pub fn Canal.is_level(self, site: Site, end: End) -> Bool {
  @lock(site).chamber.level() == @stretch(site.outside(end)).level()
}

pub fn Canal.basin(self, water: Water) -> Basin {
  match water {
    :stretch(stretch) => @stretch(stretch)
    :chamber(site) => @lock(site).chamber
  }
}

// Returns all the water in the stretches and the locks.
pub fn Canal.held(self) -> Int {
  claim result == @at_dawn + @sprung - @spilled

  @stretches.sum(stretch => stretch.water) + @locks.sum(each => each.water())
}

// Opens or shuts a gate or a sluice.
pub fn Canal.work(edit self, site: Site, end: End, gear: Gear) {
  claim @stretches == old @stretches
  claim every other: Site {
    if other != site { @lock(other) == (old self).lock(other) }
  }

  claim @lock(site).setting(end.other()) == (old self).lock(site).setting(end.other())

  @locks[Int(site)].work(end, gear, @stretches[Int(site.outside(end))])
}

// Returns what would be left above a lock, if its chamber were filled now from the level `from`.
pub fn Canal.after_filling(self, site: Site, from: Int) -> Basin {
  var above = @stretch(site.upper), chamber = @lock(site).chamber, culvert: basin.Culvert = 0
  chamber.water = max(from - chamber.bed, 0) * chamber.area
  basin.flow(edit above, edit chamber, edit culvert, above.water)
  above
}

// Runs the springs, the locks and the spillways for the given minute of the day.
pub fn Canal.pass_minute(edit self, minute: Size) {
  claim @sprung == old @sprung + Spring.all.count(spring => minute % spring.minutes_per_unit == 0)
  claim @spilled >= old @spilled
  claim every site: Site {
    @lock(site).top == (old self).lock(site).top
      and @lock(site).bottom == (old self).lock(site).bottom
  }

  @sprung += run_springs(edit @stretches, minute)
  run_locks(edit @stretches, edit @locks)
  @spilled += run_spillways(edit @stretches)
}

spec fn total(stretches: [Basin]) -> Int { stretches.sum(stretch => stretch.water) }

// Returns how much the springs gave.
fn run_springs(edit stretches: [Basin], minute: Size) -> Int {
  require stretches.size == Stretch.all.size
  claim total(stretches) == total(old stretches) + result
  claim result == Spring.all.count(spring => minute % spring.minutes_per_unit == 0)

  var given = 0
  for spring in Spring.all {
    if minute % spring.minutes_per_unit != 0 { continue }
    stretches[Int(spring.stretch)].water += 1
    given += 1
  }

  given
}

fn run_locks(edit stretches: [Basin], edit locks: [Lock]) {
  require stretches.size == Stretch.all.size and locks.size == Site.all.size
  claim total(stretches) + locks.sum(each => each.water())
    == total(old stretches) + (old locks).sum(each => each.water())
  claim every i in 0..locks.size {
    locks[i].top == (old locks)[i].top and locks[i].bottom == (old locks)[i].bottom
  }

  for site in Site.all {
    locks[Int(site)].flow(:top, edit stretches[Int(site.upper)])
    locks[Int(site)].flow(:bottom, edit stretches[Int(site.lower)])
  }
}

// So that an overflow can run all the way down the hill within the minute.
const highest_first = Stretch.all.sorted_by(stretch => -stretch.bed)

// Returns how much went to the river.
fn run_spillways(edit stretches: [Basin]) -> Int {
  require stretches.size == Stretch.all.size
  claim result >= 0 and total(stretches) + result == total(old stretches)

  // **Only the excess.** A spillway never draws a stretch below full.
  claim every stretch: Stretch {
    stretches[Int(stretch)].water >= min((old stretches)[Int(stretch)].water, stretch.capacity())
  }

  var lost = 0
  for stretch in highest_first {
    excess = stretches[Int(stretch)].water - stretch.capacity()
    if excess <= 0 { continue }
    stretches[Int(stretch)].water -= excess
    if stretch.spills_to() is some(below) {
      stretches[Int(below)].water += excess
    } else {
      lost += excess
    }
  }

  lost
}
