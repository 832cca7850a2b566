import ./fixtures { at_saltby, waiting_at, waiting_to_pass }

const above_fell = Site.fell.spot(:top, :sluice)

// Returns traffic of one boat, which is about to go down a lock.
fn kestrel_going_down(site: Site = :fell, goal: Wharf = :woolpack) -> Traffic {
  Traffic { crews: [waiting_at(site, :top, :kestrel, goal)], rng: random.new(1) }
}

fn Traffic.run(edit self, edit canal: Canal, her: Boatwoman, minutes: Size) -> List<Encounter> {
  var encounters = List<Encounter>()
  for minute in 1..=minutes {
    encounters.append(@pass_minute(edit canal, her))
    canal.pass_minute(minute)
  }

  encounters
}

test "a crew hold the gate for a barge that's close behind, but not for ever" {
  var canal = Canal.new(), traffic = kestrel_going_down()
  near = Spot { line: :woolpack, at: 3 }
  her = Boatwoman { walker: near, barge: near }
  expect traffic.run(edit canal, her, 18) == [:holds_gate(:kestrel, :fell)]
  expect canal.lock(:fell).is_open(:top)
  expect traffic.run(edit canal, her, 20) == [] and not traffic.crews[0].is_in(:fell)
}

const close_behind = Boatwoman {
  walker: Spot { line: :woolpack, at: 5 },
  barge: Spot { line: :woolpack, at: 3 },
}

// Runs until the first crew have entered Fell Lock, and returns what she noticed.
fn Traffic.enter_fell(edit self, edit canal: Canal, her: Boatwoman) -> List<Encounter> {
  var encounters = List<Encounter>()
  while not @crews[0].is_in(:fell) { encounters.append(@run(edit canal, her, 1)) }
  encounters
}

test "a crew hold the gate for just 12 minutes" {
  var canal = Canal.new(), traffic = kestrel_going_down()
  expect traffic.enter_fell(edit canal, close_behind) == [:holds_gate(:kestrel, :fell)]
  expect traffic.run(edit canal, close_behind, 12) == [] and canal.lock(:fell).is_open(:top)
  expect traffic.run(edit canal, close_behind, 1) == [] and not canal.lock(:fell).is_open(:top)
}

test "a crew stop waiting once the barge is in beside them" {
  var canal = Canal.new(), traffic = kestrel_going_down()
  _ = traffic.enter_fell(edit canal, close_behind)
  _ = traffic.run(edit canal, Boatwoman { walker: above_fell, barge: Site.fell.chamber() }, 1)
  expect traffic.crews[0].pause == 0
}

test "a crew hold the gate only for a barge that's within nine steps, and on their side" {
  (at, is_held) = each((1, true), (0, false), (14, false))
  spot = Spot { line: :woolpack, at }
  var canal = Canal.new(), traffic = kestrel_going_down()
  expect traffic.enter_fell(edit canal, Boatwoman { walker: spot, barge: spot }).size
    == if is_held { 1 } else { 0 }
}

test "a crew don't hold the gate for a barge that's a lock behind" {
  var canal = Canal.new(), traffic = kestrel_going_down(:middle, :saltby)
  above_top = Site.top.spot(:top, :sluice)
  expect traffic.run(edit canal, Boatwoman { walker: above_top, barge: above_top }, 30) == []
  expect traffic.crews[0].boat.spot.at > Site.middle.at
}

const otter_going_down = waiting_at(:fell, :top, :otter, :woolpack)

test "a crew who fill the chamber don't hold the gate" {
  var canal = Canal.new(), traffic = kestrel_going_down()
  _ = traffic.enter_fell(edit canal, at_saltby)
  traffic.crews.insert(0, otter_going_down)
  expect traffic.run(edit canal, close_behind, 1) == []
  expect traffic.crews.all(each => each.is_in(:fell))
}

// She's at the lock, so the crew leave its gate open.
const at_fell = Boatwoman { walker: above_fell, barge: above_fell }

test "another boat may have the berth after just 12 minutes, whichever crew move first" {
  var canal = Canal.new(), traffic = kestrel_going_down()
  _ = traffic.enter_fell(edit canal, close_behind)
  traffic.crews.insert(each(0, 1), otter_going_down)
  _ = traffic.run(edit canal, at_fell, 12)
  expect traffic.crews.count(each => each.is_in(:fell)) == 1

  _ = traffic.run(edit canal, at_fell, 1)
  expect traffic.crews.all(each => each.is_in(:fell))
}

test "the berth isn't kept for a barge that has come in and backed out" {
  var canal = Canal.new(), traffic = kestrel_going_down()
  _ = traffic.enter_fell(edit canal, close_behind)
  traffic.crews.insert(each(0, 1), otter_going_down)
  _ = traffic.run(edit canal, Boatwoman { ..at_fell, barge: Site.fell.chamber() }, 1)
  _ = traffic.run(edit canal, at_fell, 1)
  expect traffic.crews.all(each => each.is_in(:fell))
}

// Every boat wants the same lock as she does, and their turns come in any order.
test "the barge can enter a chamber that's held for her, at any minute of the hold" (
  seed: u32,
  site: Site,
  goal: Wharf,
) {
  var rng = random.new(seed), crews = List<Crew>()
  at_gate = site.spot(site.end_toward(goal.spot()).other(), :sluice)
  for vessel in Vessel.all {
    crews.push(Crew { ..waiting_to_pass(site, vessel, goal), pause: rng.below(20) })
  }

  rng.shuffle(edit crews)
  behind = Spot { ..at_gate, at: at_gate.at + (at_gate.at - site.at).sign() }
  her = Boatwoman { walker: behind, barge: behind }
  var canal = Canal.new(), traffic = Traffic { crews, rng }
  while not traffic.run(edit canal, her, 1).any(met => met is :holds_gate(_, _)) {}

  for _ in 0..=12 {
    var barge = Boat.new(at_gate, 1)
    expect barge.move(site.chamber(), canal, traffic.spots()) succeeds
    _ = traffic.run(edit canal, her, 1)
  }
}

test "a crew don't hold the gate if she's leading the barge away" {
  var canal = Canal.new(), traffic = kestrel_going_down()
  her = Boatwoman {
    walker: Spot { line: :woolpack, at: 1 },
    barge: Spot { line: :woolpack, at: 3 },
  }

  expect traffic.run(edit canal, her, 18) == []
}

test "a boat that shares her chamber thanks her once, as it leaves" {
  var canal = Canal.new(), traffic = kestrel_going_down()
  her = Boatwoman { walker: above_fell, barge: Site.fell.chamber() }
  canal.work(:fell, :top, :sluice)
  expect traffic.run(edit canal, her, 5) == []

  canal.work(:fell, :top, :gate)
  expect traffic.run(edit canal, her, 5) == [:joins(:kestrel)]

  canal.work(:fell, :top, :gate)
  canal.work(:fell, :bottom, :sluice)
  expect traffic.run(edit canal, her, 5) == []

  canal.work(:fell, :bottom, :gate)
  expect traffic.run(edit canal, her, 5) == [:thanks(:kestrel)]
}

test "there are no thanks if she backs out of the chamber" {
  var canal = Canal.new(), traffic = kestrel_going_down()
  _ = traffic.run(edit canal, at_saltby, 7)
  expect traffic.crews[0].is_in(:fell) and canal.lock(:fell).is_open(:top)

  _ = traffic.run(edit canal, Boatwoman { walker: above_fell, barge: Site.fell.chamber() }, 2)
  expect traffic.run(edit canal, at_saltby, 30) == [] and not traffic.crews[0].is_in(:fell)
}

// Leaves the Kestrel in Top Lock on its way down, with the gate still open behind it.
fn just_in_top_lock(edit canal: Canal) -> Traffic {
  var traffic = kestrel_going_down(:top, :saltby)
  while not traffic.crews[0].is_in(:top) { _ = traffic.run(edit canal, at_saltby, 1) }
  traffic
}

// Leaves the Kestrel in Top Lock ready for its way out to open, with too little water beyond.
fn stuck_in_top_lock(edit canal: Canal, her: Boatwoman) -> Traffic {
  var traffic = just_in_top_lock(edit canal)
  _ = traffic.run(edit canal, her, 1)
  canal.work(:top, :top, :gate)
  for end in End.all { canal.work(:middle, end, :sluice) }
  canal.work(:top, :bottom, :sluice)
  _ = traffic.run(edit canal, her, 15)
  for end in End.all { canal.work(:middle, end, :sluice) }
  _ = traffic.run(edit canal, her, 5)
  expect canal.stretch(:short).depth() < 3

  traffic
}

const inside = Boatwoman { walker: Site.top.spot(:bottom, :gate), barge: Site.top.chamber() }
const outside = Boatwoman { ..inside, barge: Site.top.spot(:bottom, :sluice) }

// Waits for the spring to float the Kestrel out of Top Lock, and returns how often she was tipped.
fn Traffic.float_out(edit self, edit canal: Canal, her: Boatwoman) -> Int {
  var tips = 0
  for _ in 0..20 {
    if @crews[0].is_in(:top) {
      tips += @run(edit canal, her, 30).count(met => met == :thanks(:kestrel))
    }
  }

  expect not @crews[0].is_in(:top)

  tips
}

test "the tip depends on where the barge is when their way out opens, and not on where it goes next" {
  at_opening = each(inside, outside)
  afterward = each(inside, outside)
  var canal = Canal.new()
  var traffic = stuck_in_top_lock(edit canal, at_opening)
  canal.work(:top, :bottom, :gate)
  expect traffic.run(edit canal, at_opening, 1) == [] and traffic.crews[0].is_in(:top)
  expect traffic.float_out(edit canal, afterward) == if at_opening == inside { 1 } else { 0 }
}

test "shutting their way out again neither loses a tip nor earns one" {
  (going_down, afterward, tips) = each((inside, outside, 1), (outside, inside, 0))
  var canal = Canal.new()
  var traffic = stuck_in_top_lock(edit canal, going_down)
  canal.work(:top, :bottom, :gate)
  _ = traffic.run(edit canal, going_down, 1)
  for _ in 0..2 {
    _ = traffic.run(edit canal, afterward, 1)
    canal.work(:top, :bottom, :gate)
  }

  expect traffic.float_out(edit canal, afterward) == tips
}

// `tow` takes the barge in or out, through whichever gate is open. If she stands back, the crew may
// work the lock themselves.
type Move = open(End) | shut | tow | stand_back

// How Top Lock stood at the start of a minute.
data Sight { open_end: End?, has_barge: Bool }

// The Kestrel's way down Top Lock. `sights` has one for each minute that it spent in the chamber.
data Passage {
  canal: Canal,
  traffic: Traffic,
  her: Boatwoman,
  sights: List<Sight> = [],
  tips: Int = 0,
  minute: Size = 0,
}

fn Passage.open_end(self) -> End? { End.all.first_where(end => @canal.lock(:top).is_open(end)) }

fn Passage.tick(edit self) {
  if @traffic.crews[0].is_in(:top) {
    @sights.push(Sight { open_end: @open_end(), has_barge: @her.barge == Site.top.chamber() })
  }

  @tips += @traffic.pass_minute(edit @canal, @her).count(met => met == :thanks(:kestrel))
  @minute += 1
  @canal.pass_minute(@minute)
}

fn Passage.make(edit self, move: Move) {
  @her.walker = if move is :stand_back { Wharf.quarry.spot() } else { Site.top.chamber() }
  if move is :open(_) | :shut {
    for end in End.all {
      if @canal.lock(:top).is_open(end) { @canal.work(:top, end, :gate) }
      if @canal.lock(:top).setting(end) is :sluice_up { @canal.work(:top, end, :sluice) }
    }
  }

  if move is :open(end) {
    @canal.work(:top, end, :sluice)
    @tick()
    while not @canal.is_level(:top, end) { @tick() }
    @canal.work(:top, end, :gate)
  }

  if move is :tow and @open_end() is some(end) {
    is_in = @her.barge == Site.top.chamber()
    @her.barge = if is_in { Site.top.spot(end, :sluice) } else { Site.top.chamber() }
  }

  @tick()
}

// Whether the barge stayed in from some minute when the top gate was open, until the bottom one
// was.
fn Passage.went_down_together(self) -> Bool {
  @sights.split_where(sight => not sight.has_barge).any(stay => {
    boarded = stay.find_where(sight => sight.open_end == :top) else return false
    stay[boarded..].any(sight => sight.open_end == :bottom)
  })
}

test "whatever she does at a lock, a crew tip once if they went down together, and else never" (
  moves: List<Move>,
  is_shallow_beyond: Bool,
) {
  var canal = Canal.new()
  traffic = just_in_top_lock(edit canal)
  her = Boatwoman { ..inside, barge: Site.top.spot(:top, :sluice) }
  var passage = Passage { canal, traffic, her }
  if is_shallow_beyond {
    for end in End.all { passage.canal.work(:middle, end, :sluice) }
    for _ in 0..15 { passage.tick() }
  }

  for move in moves + [:open(:bottom)] {
    if passage.traffic.crews[0].is_in(:top) { passage.make(move) }
  }

  if passage.traffic.crews[0].is_in(:top) {
    for end in End.all { passage.canal.work(:middle, end, :sluice) }
    passage.tips += passage.traffic.float_out(edit passage.canal, passage.her)
  }

  expect passage.tips == if passage.went_down_together() { 1 } else { 0 }
}

test "left to themselves, the boats never jam the canal" (seed: u32) {
  var canal = Canal.new(), traffic = Traffic.new(random.new(seed))
  for _ in 0..3 {
    var moved = Set<Vessel>()
    for minute in 1..=1000 {
      before = traffic.spots()
      _ = traffic.pass_minute(edit canal, at_saltby)
      canal.pass_minute(minute)
      for i, each in traffic.crews {
        if each.boat.spot != before[i] { moved.add(each.vessel) }
      }
    }

    expect moved.size == Vessel.all.size
  }
}

// Whether a boat can't leave its chamber for want of water. The rules allow that only where it
// lacks no more than the unit that went down the bottom culvert, so that unit is counted as still
// there.
fn is_stranded(each: Crew, canal: Canal) -> Bool {
  :chamber(site) = each.boat.spot.water() else return false
  exit = site.end_toward(each.goal.spot())
  here = canal.lock(site)
  beyond = canal.stretch(site.outside(exit))
  if not here.is_open(exit) or beyond.depth() >= each.boat.draught { return false }

  in_chamber = (beyond.bed + each.boat.draught - here.chamber.bed) * here.chamber.area
  beyond.water + here.water() < beyond.area * each.boat.draught + in_chamber
}

// Runs a minute in which she works no gear.
fn Traffic.pass_unstranded(edit self, edit canal: Canal, minute: Size, her: Boatwoman = at_saltby) {
  _ = @pass_minute(edit canal, her)
  canal.pass_minute(minute)
  expect @crews.filter(each => is_stranded(each, canal)) == []
}

test "on any day, crews who are left to themselves strand no boat in a chamber" (seed: u32) {
  var canal = Canal.new(), traffic = Traffic.new(random.new(seed))
  for minute in 1..=1080 { traffic.pass_unstranded(edit canal, minute) }
}

// Crews can't work a lock while she stands at it, so their lockful stays due for longer.
test "on any day, crews whom she delays in their chambers strand no boat" (seed: u32) {
  var canal = Canal.new(), traffic = Traffic.new(random.stream(seed, 0))
  var rng = random.stream(seed, 1), walker = at_saltby.walker
  for minute in 1..=1080 {
    if rng.below(8) == 0 {
      chambers = traffic.spots().filter(spot => spot.water() is :chamber(_))
      walker = rng.choice(chambers + [at_saltby.walker]) else panic("there's always Saltby")
    }

    traffic.pass_unstranded(edit canal, minute, Boatwoman { ..at_saltby, walker })
  }
}

test "a crew allow for a chamber that's open, but lower than the stretch below" {
  var canal = Canal.new(), traffic = Traffic.new(random.stream(27346, 1))
  for minute in 1..=400 { traffic.pass_unstranded(edit canal, minute) }
}

// Returns traffic in which every boat is at a lock, and will want it within a few minutes.
fn all_at_locks(take rng: Rng) -> Traffic {
  var crews = List<Crew>()
  for vessel in Vessel.all {
    site = Site.all[rng.below(Site.all.size)]
    goal = Wharf.all[rng.below(Wharf.all.size)]
    crews.push(Crew { ..waiting_to_pass(site, vessel, goal), pause: rng.below(12) })
  }

  Traffic { crews, rng }
}

test "crews who all want locks at once strand no boat, and all reach their wharves" (seed: u32) {
  var canal = Canal.new(), traffic = all_at_locks(random.new(seed))
  for minute in 1..=3000 {
    traffic.pass_unstranded(edit canal, minute)

    // Those who arrive go no farther, so that they can't break a deadlock among the rest.
    traffic.crews.retain(each => each.boat.spot != each.goal.spot())
  }

  expect traffic.crews == []
}
