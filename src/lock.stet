// A lock: a chamber with a gate and a sluice at each end.
import ./basin { Basin, Culvert }

pub const chamber_area = 2

pub type End = top | bottom

pub fn End.other(self) -> End {
  if self is :top { :bottom } else { :top }
}

// How one end of a lock is set. Its sluice drops when its gate opens.
pub table Setting | units_per_minute: Size {
  shut            | 0
  sluice_up       | 2
  gate_open       | 8
}

pub type Gear = gate | sluice

// Whether working `gear` is what changes an end from one setting to the other.
pub spec fn is_moved_by(gear: Gear, from: Setting, to: Setting) -> Bool {
  match (from, to) {
    (:shut | :sluice_up, :gate_open) | (:gate_open, :shut) => gear is :gate
    (:shut, :sluice_up) | (:sluice_up, :shut) => gear is :sluice
    else => false
  }
}

// Why a gate or a sluice won't move.
pub type Jam = levels_differ | gate_open | far_gate_open | far_sluice_up

pub type Lock {
  pub readonly chamber: Basin,
  pub readonly top: Setting = :shut,
  pub readonly bottom: Setting = :shut,
  pub readonly top_culvert: Culvert = 0,
  pub readonly bottom_culvert: Culvert = 0,
}
  // **No torrent.** While a gate is open, the other end holds the water back.
  claim if @top is :gate_open { @bottom is :shut }
  claim if @bottom is :gate_open { @top is :shut }

// Returns a lock that's shut at both ends, and level with the stretch below it.
pub fn Lock.new(below: Basin) -> Lock {
  Lock {
    chamber: Basin { bed: below.bed, area: chamber_area, water: below.depth() * chamber_area },
  }
}

pub fn Lock.setting(self, end: End) -> Setting {
  if end is :top { @top } else { @bottom }
}

pub fn Lock.is_open(self, end: End) -> Bool { @setting(end) is :gate_open }

pub fn Lock.has_both_sluices_up(self) -> Bool { @top is :sluice_up and @bottom is :sluice_up }

pub fn Lock.water(self) -> Int { @chamber.water + @top_culvert + @bottom_culvert }

// Opens a gate or a sluice that's shut, or shuts one that's open. `outside` is the stretch at that
// end.
pub fn Lock.work(edit self, end: End, gear: Gear, outside: Basin) {
  // **Equal levels.** A gate opens only between equal levels.
  claim if @is_open(end) and not (old self).is_open(end) { @chamber.level() == outside.level() }

  // A gate always shuts, and always opens if the levels are equal and the other end is shut.
  claim if gear is :gate and (old self).is_open(end) { succeeds and @setting(end) is :shut }
  claim if gear is :gate and not (old self).is_open(end) {
    @is_open(end) == (@chamber.level() == outside.level() and @setting(end.other()) is :shut)
  }

  // A sluice always moves while both gates are shut, and only the gear that's worked moves.
  claim if gear is :sluice {
    succeeds == not ((old self).is_open(:top) or (old self).is_open(:bottom))
  }

  claim if succeeds { is_moved_by(gear, (old self).setting(end), @setting(end)) }
  claim @setting(end.other()) == (old self).setting(end.other())
  claim @chamber == old @chamber and @water() == (old self).water()
  claim if fails { self == old self }

  far = @setting(end.other())
  setting: Setting = match (gear, @setting(end)) {
    (:gate, :gate_open) | (:sluice, :sluice_up) => :shut
    (:sluice, :gate_open) => fail Jam.gate_open
    _ if far is :gate_open => fail Jam.far_gate_open
    (:sluice, _) => :sluice_up
    _ if far is :sluice_up => fail Jam.far_sluice_up
    _ if @chamber.level() != outside.level() => fail Jam.levels_differ
    else => :gate_open
  }

  if end is :top { @top = setting } else { @bottom = setting }
}

// Lets a minute's water through one end. `outside` is the stretch at that end.
pub fn Lock.flow(edit self, end: End, edit outside: Basin) {
  claim @water() + outside.water == (old self).water() + old outside.water
  claim @top == old @top and @bottom == old @bottom

  // **Watertight.** Nothing passes an end that's shut.
  claim if @setting(end) is :shut { self == old self and outside == old outside }
  claim basin.is_downhill(old @chamber, old outside, @chamber, outside)
  claim basin.is_downhill(old outside, old @chamber, outside, @chamber)
  claim is_flow(end, old self, old outside, self, outside)

  match end {
    :top => basin.flow(edit @chamber, edit outside, edit @top_culvert, @top.units_per_minute)
    :bottom => {
      basin.flow(edit @chamber, edit outside, edit @bottom_culvert, @bottom.units_per_minute)
    }
  }
}

// Whether one end of a lock has only let water run from its higher side, and none if it's shut.
pub spec fn is_flow(end: End, was: Lock, was_outside: Basin, now: Lock, outside: Basin) -> Bool {
  is_far_culvert_still = if end is :top {
    now.bottom_culvert == was.bottom_culvert
  } else {
    now.top_culvert == was.top_culvert
  }

  now.top == was.top
    and now.bottom == was.bottom
    and is_far_culvert_still
    and now.chamber == Basin { ..was.chamber, water: now.chamber.water }
    and was_outside.gains(was.water() - now.water(), outside)
    and basin.is_downhill(was.chamber, was_outside, now.chamber, outside)
    and basin.is_downhill(was_outside, was.chamber, outside, now.chamber)
    and if was.setting(end) is :shut { now == was }
}
