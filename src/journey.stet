// A journey, on which she takes the barge to a wharf by herself.
//
// It only chooses commands. She has no plan, but goes by how things stand each minute, so she can
// set out from wherever she, the barge and the gear were left.
import ./atlas { Direction, Post, Site, Spot, Stretch, Water, Wharf, minutes_per_lock }
import ./boat
import ./crew { Crew, Vessel }
import ./game { Command, Game }
import ./lock { End }
import ./water_rule

// She gives up after this many minutes of waiting in a row.
pub const minutes_before_giving_up = 30

// She keeps a gate open for a boat that's this many steps from the chamber, or fewer.
const sharing_distance = 9

// What she's waiting for. A boat that's `ahead` is in her next chamber, and one that's `behind` is
// coming to share the barge's.
pub type Delay = water(Water) | level(Site) | ahead(Vessel, Site) | behind(Vessel, Site)

// Why a journey ends short of its wharf, before dusk. `waited` has what took most of the wait, and
// how many minutes that took.
pub type Halt = waited(Delay, Size) | chamber_full | sluices_up(Site)

// A stretch that has too little water for the barge to take a lock.
pub data Shortage { stretch: Stretch, site: Site }

// What she does next. The first four take a minute, and the rest take none.
pub type Step = walk(Direction) | work | rope | wait(Delay) | ask(Shortage) | finish | halt(Halt)

// `allowed` has the locks that the player has told her to take, however little water there is.
// `steps` has what she has done so far.
pub type Journey {
  pub readonly goal: Wharf,
  pub readonly allowed: List<Site> = [],
  steps: List<Step> = [],
}

pub fn Journey.new(goal: Wharf) -> Journey { Journey { goal } }

pub fn Journey.allowing(take self, site: Site) -> Journey {
  @allowed.push(site)
  self
}

// Whether the barge may take this lock from the side that it's on: either the player has said so,
// or the lock passes the rule for water.
pub spec fn Journey.may_take(self, site: Site, day: Game) -> Bool {
  gate = Post { site, end: site.end_toward(day.barge.spot), gear: :gate }
  @allowed.has(site)
    or water_rule.shortage(:barge(day.barge), gate, day.canal, day.traffic.crews) is none
}

pub fn Journey.next_step(self, day: Game) -> Step {
  claim every site: Site {
    if result is :work and day.walker.site() == site and day.barge.spot != site.chamber() {
      @may_take(site, day)
    }
  }

  claim every site: Site {
    if result is :walk(direction) and day.draws_in(direction, site) { @may_take(site, day) }
  }

  // She never stands at a lock that's draining a stretch, waiting for that stretch to fill.
  claim if result is :wait(:water(:stretch(stretch))) and day.walker.site() is some(site) {
    site.upper != stretch or not day.canal.lock(site).has_both_sluices_up()
  }

  if day.is_over() or day.mooring() == @goal { return :finish }
  if @overlong_wait() is some((delay, minutes)) { return :halt(:waited(delay, minutes)) }
  next = next_gate(day.barge.spot, @goal.spot())
  step = @make_for(day, next)
  gate = next else return step
  if day.barge.spot == gate.site.chamber() { return step }

  // Crews can't work a lock while she's at it, so she keeps back until they're through.
  is_stepping_up = day.walker.site() != gate.site
    and step is :walk(direction)
    and day.walker.step(direction)?.site() == gate.site
  if is_stepping_up and boat_ahead(day, gate) is some(vessel) {
    return :wait(:ahead(vessel, gate.site))
  }

  must_check = (is_stepping_up or day.walker.site() == gate.site) and not @allowed.has(gate.site)
  if must_check
      and water_rule.shortage(:barge(day.barge), gate, day.canal, day.traffic.crews)
        is some(stretch) {
    return :ask(Shortage { stretch, site: gate.site })
  }

  step
}

// Returns the command for her next minute, if she's going on, and remembers the step.
pub fn Journey.advance(edit self, day: Game) -> Command? {
  claim @goal == old @goal and @allowed == old @allowed
  claim result is none | some(:walk(_) | :work | :rope | :wait)
  claim every site: Site {
    sets = result is some(:work) and day.walker.site() == site and day.barge.spot != site.chamber()
    enters = result is some(:walk(direction)) and day.draws_in(direction, site)
    if sets or enters { (old self).may_take(site, day) }
  }

  claim every site: Site {
    every end: End {
      if result is some(:walk(direction))
          and day.draws_in(direction, site)
          and day.barge.spot == site.spot(end, :sluice) {
        @allowed.has(site)
          or day.canal.stretch(site.outside(end.other())).depth() >= day.barge.draught
      }
    }
  }

  step = @next_step(day)
  @steps.push(step)
  match step {
    :walk(direction) => :walk(direction)
    :work => :work
    :rope => :rope
    :wait(_) => :wait
    :ask(_) | :finish | :halt(_) => none
  }
}

// Returns what she has waited for longest, and for how many minutes, if it's time to give up.
// A tie goes to the more recent.
fn Journey.overlong_wait(self) -> (Delay, Size)? {
  recent = @steps.last_items(minutes_before_giving_up)
  if recent.size < minutes_before_giving_up or recent.any(step => step is not :wait(_)) {
    return none
  }

  delays = recent.reversed().filter_map(step => if step is :wait(delay) { delay } else { none })
  totals = delays.map(delay => (delay, delays.count(each => each == delay)))
  totals.max_by(((_, minutes)) => minutes)
}

fn Journey.has_turned_back(self) -> Bool {
  @steps.last_items(2) is [:walk(there), :walk(back)] and there != back
}

fn Journey.make_for(self, day: Game, next: Post?) -> Step {
  claim if result is :work { next is some(gate) and day.walker.site() == gate.site }
  claim every site: Site {
    if result is :walk(direction) and day.draws_in(direction, site) {
      next?.site == site or site.end_toward(@goal.spot()) != site.end_toward(day.barge.spot)
    }
  }

  goal = @goal.spot()
  if next is some(gate) and not day.canal.lock(gate.site).is_open(gate.end) {
    is_up_against = day.barge.spot.toward(goal) == gate.site.spot(gate.end, :gate)
    must_open = if day.is_towing { day.walker.site() == gate.site } else { is_up_against }
    if must_open { return @open(day, gate) }
  }

  if day.is_towing { return walk_toward(day, goal) }
  if day.can_reach_barge() { :rope } else { walk_toward(day, day.barge.spot) }
}

// Returns the first gate that the barge has to pass, whether that leads into a chamber or out of
// it.
fn next_gate(barge: Spot, goal: Spot) -> Post? {
  claim if result is some(gate)
      and barge.is_on_map()
      and goal.wharf() is not none
      and barge != gate.site.chamber() {
    gate == Post { site: gate.site, end: gate.site.end_toward(barge), gear: :gate }
  }

  claim every site: Site {
    every end: End {
      if goal.wharf() is not none
          and barge == site.spot(end, :sluice)
          and site.end_toward(goal) != end {
        result == Post { site, end, gear: :gate }
      }
    }
  }

  // A lock that the barge is up against is on its way, and nearer than any other.
  prove every site: Site {
    every end: End {
      if goal.wharf() is not none
          and barge == site.spot(end, :sluice)
          and site.end_toward(goal) != end {
        site.is_between(barge, goal)
          and barge.distance(site.chamber()) == 2
          and every other: Site { other == site or barge.distance(other.chamber()) > 2 }
      }
    }
  }

  ahead = Site.all.filter(site => site.is_between(barge, goal))
  site = try ahead.min_by(each => barge.distance(each.chamber()))
  exit = site.end_toward(goal)
  Post { site, end: if barge == site.chamber() { exit } else { exit.other() }, gear: :gate }
}

fn Journey.open(self, day: Game, gate: Post) -> Step {
  // A level can change every minute, and would have her pace between the gate and its sluice. So if
  // she has had to come back to the sluice, she raises it even if the water is level again.
  if day.walker == gate.site.spot(gate.end, :sluice) and @has_turned_back() { return :work }

  needed = day.canal.next_gear(gate)
  (end, gear) = needed else (gate.end, :gate)
  spot = gate.site.spot(end, gear)
  if day.walker != spot { return walk_toward(day, spot) }
  if needed is none { return :wait(:level(gate.site)) }
  if (end, gear) == (gate.end.other(), :gate)
      and boat_behind(day, Post { ..gate, end }) is some(vessel) {
    return :wait(:behind(vessel, gate.site))
  }

  :work
}

// Returns a boat that's in the chamber, unless the barge could go straight in beside it.
fn boat_ahead(day: Game, gate: Post) -> Vessel? {
  inside = day.traffic.crews.filter(each => each.is_in(gate.site))
  can_join = day.canal.lock(gate.site).is_open(gate.end) and inside.size < boat.berths
  if can_join { none } else { inside.first()?.vessel }
}

// Returns a boat that's coming to this gate, if the barge is alone in the chamber.
fn boat_behind(day: Game, gate: Post) -> Vessel? {
  crews = day.traffic.crews
  is_alone = day.barge.spot == gate.site.chamber() and not crews.any(each => each.is_in(gate.site))
  if is_alone {
    crews.first_where(each => is_coming(day, each, gate))?.vessel
  } else {
    none
  }
}

fn is_coming(day: Game, each: Crew, gate: Post) -> Bool {
  each.boat.spot.water() == :stretch(gate.site.outside(gate.end))
    and gate.site.is_between(each.boat.spot, each.goal.spot())
    and each.boat.spot.distance(gate.site.chamber()) <= sharing_distance
    and not each.boat.is_aground(day.canal)
    and not each.is_loading()
    and water_rule.shortage(:crew(each.boat), gate, day.canal, day.traffic.crews) is none
}

// Takes a step toward `spot`, or deals with whatever stops the rope.
fn walk_toward(day: Game, spot: Spot) -> Step {
  claim result is not :work
  claim if result is :walk(direction) { day.walker.step(direction) == day.walker.toward(spot) }

  next = day.walker.toward(spot)
  direction = Direction.all.first_where(way => day.walker.step(way) == next)
    else panic("the towpath has a gap")
  obstacle = day.obstacle(direction) else return :walk(direction)
  match obstacle {
    :aground => wait_unless_draining(day, day.barge.spot.water())
    :too_shallow(water) => wait_unless_draining(day, water)
    :gate_shut => :rope
    :chamber_full => :halt(:chamber_full)
  }
}

// She won't wait at a lock that's draining the water, where she'd keep the lock-keeper away.
fn wait_unless_draining(day: Game, water: Water) -> Step {
  if day.walker.site() is some(site)
      and water == :stretch(site.upper)
      and day.canal.lock(site).has_both_sluices_up() {
    return :halt(:sluices_up(site))
  }

  :wait(:water(water))
}

// Returns roughly the minute at which she'd arrive, if she set out now.
pub fn arrival(day: Game, goal: Wharf) -> Int {
  locks = day.barge.spot.locks_to(goal.spot())
  day.minute + day.walker.distance(goal.spot()) + minutes_per_lock * locks
}
