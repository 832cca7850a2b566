// What it means for a whole canal's water to run only downhill. Only claims use this.
//
// Several things move water in one minute, and each changes the levels that the next one meets. So
// a minute is described as a series of runs, each judged by the levels at its own moment.
import ./atlas { Site, Spring, Stretch }
import ./basin { Basin }
import ./lock { End, Lock }

// Where all the water is at one moment.
pub spec data Waters { stretches: [Basin], locks: [Lock] }

pub spec data Series { moments: [Waters] }

// The springs give what's due, and after that water only runs downhill.
pub spec fn is_minute(before: Waters, after: Waters, minute: Int) -> Bool {
  any fed: Waters { is_fed(before, fed, minute) and drains_to(fed, after) }
}

// Returns how much the springs on this stretch give in this minute.
pub spec fn due(stretch: Stretch, minute: Int) -> Int {
  Spring.all.count(spring => spring.stretch == stretch and minute % spring.minutes_per_unit == 0)
}

pub spec fn is_fed(before: Waters, after: Waters, minute: Int) -> Bool {
  are_whole(before, after) and after.locks == before.locks and every stretch: Stretch {
    before.stretches[Int(stretch)].gains(due(stretch, minute), after.stretches[Int(stretch)])
  }
}

// Whether some series of runs leads from one to the other.
pub spec fn drains_to(before: Waters, after: Waters) -> Bool {
  any series: Series { series.leads(before, after) }
}

spec fn Series.leads(self, before: Waters, after: Waters) -> Bool {
  @moments.size > 0
    and @moments[0] == before
    and @moments[@moments.size - 1] == after
    and every i in 1..@moments.size { is_run(@moments[i - 1], @moments[i]) }
}

// These are the only two ways for water to move.
pub spec fn is_run(before: Waters, after: Waters) -> Bool {
  opaque

  (any site: Site {
    any end: End { is_lock_run(before, after, site, end) }
  }) or any from: Stretch { is_spill(before, after, from) }
}

// Water runs between one chamber and the stretch at one end of it, and nowhere else.
pub spec fn is_lock_run(before: Waters, after: Waters, site: Site, end: End) -> Bool {
  here = Int(site)
  outside = Int(site.outside(end))
  are_whole(before, after)
    and after.locks == before.locks.with_item_at(here, after.locks[here])
    and after.stretches == before.stretches.with_item_at(outside, after.stretches[outside])
    and lock.is_flow(
      end,
      before.locks[here],
      before.stretches[outside],
      after.locks[here],
      after.stretches[outside],
    )
}

// A stretch loses whatever it has above full, to the river or to one stretch that lies lower.
pub spec fn is_spill(before: Waters, after: Waters, from: Stretch) -> Bool {
  if not are_whole(before, after) or after.locks != before.locks { return false }
  excess = max(before.stretches[Int(from)].water - from.capacity(), 0)
  every stretch: Stretch {
    is_below = from.spills_to() == stretch and stretch.bed < from.bed
    gain = if stretch == from { -excess } else if is_below { excess } else { 0 }
    before.stretches[Int(stretch)].gains(gain, after.stretches[Int(stretch)])
  }
}

spec fn are_whole(before: Waters, after: Waters) -> Bool {
  before.stretches.size == after.stretches.size == Stretch.all.size
    and before.locks.size == after.locks.size == Site.all.size
}

pub proof fn no_runs(waters: Waters) {
  claim drains_to(waters, waters)

  prove Series { moments: [waters] }.leads(waters, waters)
}

pub proof fn one_more_run(start: Waters, before: Waters, after: Waters) {
  require drains_to(start, before), is_run(before, after)
  claim drains_to(start, after)

  prove Series { moments: [before, after] }.leads(before, after)

  joins(start, before, after)
}

pub proof fn joins(start: Waters, middle: Waters, end: Waters) {
  require drains_to(start, middle), drains_to(middle, end)
  claim drains_to(start, end)

  prove every first: Series {
    every second: Series {
      if first.leads(start, middle) and second.leads(middle, end) { drains_to(start, end) }
    }
  } by {
    prove Series { moments: first.moments + second.moments[1..] }.leads(start, end)
  }
}
