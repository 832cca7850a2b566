// A sheet of still water, and how water runs between two of them.
//
// Water is counted in units, and heights in marks on a gauge.

// How many units it takes to raise a basin by one mark.
pub type Area = Size where it >= 1

// A stretch of canal or a lock's chamber. `bed` is the height of its bottom.
pub data Basin { bed: Size, area: Area, water: Size }

pub fn Basin.depth(self) -> Size { @water / @area }

pub fn Basin.level(self) -> Int { @bed + @depth() }

// Whether `after` is this basin with that much more water in it, or less if `units` is negative.
pub spec fn Basin.gains(self, units: Int, after: Basin) -> Bool {
  after.bed == @bed and after.area == @area and after.water == @water + units
}

// The water in the passage between two basins.
//
// A unit that went straight from one basin to the other could lower the first by a mark as it
// raised the second, so that they swapped levels for ever and never met. Resting in the culvert, it
// changes one level at a time.
pub type Culvert = Int where 0 <= it <= 1

// Lets up to `units` of water run from whichever basin is higher.
pub fn flow(edit a: Basin, edit b: Basin, edit culvert: Culvert, units: Size) {
  claim a.water + b.water + culvert == old a.water + old b.water + old culvert
  claim a == Basin { ..old a, water: a.water } and b == Basin { ..old b, water: b.water }

  // **Downhill.** The higher basin never gains, the lower never loses, and they never swap places.
  claim is_downhill(old a, old b, a, b) and is_downhill(old b, old a, b, a)

  for _ in 0..units {
    invariant is_downhill(old a, old b, a, b) and is_downhill(old b, old a, b, a)

    if a.level() > b.level() {
      run_one_unit(edit a, edit b, edit culvert)
    } else if b.level() > a.level() {
      run_one_unit(edit b, edit a, edit culvert)
    }
  }
}

// Returns what would be left of this basin, once it had given `chamber` all that it lacks.
pub fn Basin.after_filling(self, chamber: Basin) -> Basin {
  claim result.area == @area and result.water <= @water

  var left = self, filled = chamber, culvert: Culvert = 0
  if chamber.level() < @level() { flow(edit left, edit filled, edit culvert, @water) }
  left
}

pub spec fn is_downhill(high: Basin, low: Basin, high_after: Basin, low_after: Basin) -> Bool {
  if high.level() >= low.level() {
    high_after.water <= high.water
      and low_after.water >= low.water
      and high_after.level() >= low_after.level()
  }
}

fn run_one_unit(edit high: Basin, edit low: Basin, edit culvert: Culvert) {
  if culvert == 0 and high.water > 0 {
    high.water -= 1
    culvert = 1
  }

  if culvert == 1 and high.level() > low.level() {
    low.water += 1
    culvert = 0
  }
}
