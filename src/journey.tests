import random { Rng }
import ./cargo { Weight }
import ./fixtures { crew_at, drained_through }
import ./lock { Gear, Setting }
import ./walking
import ./words

const crag_top = Post { site: :crag, end: :top, gear: :gate }
const top_top = Post { site: :top, end: :top, gear: :gate }

fn on_main(vessel: Vessel, at: Int, goal: Wharf) -> Crew {
  crew_at(Spot { line: :main, at }, vessel, goal)
}

test "a boat is coming for a gate if it's in that stretch, within nine steps, and bound through it" {
  day = Game.new(1)
  expect is_coming(day, on_main(:otter, 29, :saltby), top_top)
  expect not is_coming(day, on_main(:otter, 28, :saltby), top_top)
  expect not is_coming(day, on_main(:otter, 33, :quarry), top_top)
  expect not is_coming(day, on_main(:otter, 41, :quarry), top_top)
  expect not is_coming(day, on_main(:otter, 36, :saltby), Post { ..top_top, site: :middle })
  expect not is_coming(day, on_main(:otter, 24, :quarry), crag_top)
}

test "a boat that's loading isn't coming, but one that's passing the wharf is" {
  at_quarry = on_main(:otter, 22, :millbrook)
  expect is_coming(Game.new(1), at_quarry, crag_top)
  expect not is_coming(Game.new(1), Crew { ..at_quarry, pause: 1 }, crag_top)
}

test "a boat that's aground isn't coming, and nor is one that lacks the water for the lock" {
  for day in [drained_through(:fell, 3), drained_through(:mill, 3)] {
    expect not is_coming(day, on_main(:goliath, 19, :millbrook), crag_top)
    expect is_coming(day, on_main(:dabchick, 19, :millbrook), crag_top)
  }
}

test "going down, she won't ground the barge by filling the lock, though a crew would" {
  var day = Game.new(1)
  day.play(:load(:heavy))
  walking.go(edit day, Site.crag.spot(:top, :sluice))
  while day.canal.stretch(:summit).water >= 70 {
    walking.tie_up_and_open(edit day, :crag, :top)
    walking.tie_up_and_open(edit day, :crag, :bottom)
  }

  expect not day.barge.is_aground(day.canal)
  expect water_rule.shortage(:crew(on_main(:goliath, 18, :millbrook).boat), crag_top, day.canal, [])
    is none
  expect Journey.new(:millbrook).next_step(day) == :ask(Shortage { stretch: :summit, site: :crag })

  // Once the chamber is level, going down draws nothing more.
  walking.tie_up_and_open(edit day, :crag, :top)
  expect day.barge.is_aground(day.canal)
  expect water_rule.shortage(:barge(day.barge), crag_top, day.canal, day.traffic.crews) is none
}

// Runs a journey for so many minutes at most, with `y` to each question. A refusal fails the test.
// Returns the day as it stood after each minute in which she didn't wait.
fn travel(edit day: Game, goal: Wharf, minutes: Size) -> List<Game> {
  var journey = Journey.new(goal), moves: List<Game> = [day]
  for _ in 0..minutes {
    if journey.next_step(day) is :ask(shortage) { journey = journey.allowing(shortage.site) }
    command = journey.advance(day) else break
    expect day.play(command) succeeds
    if command is not :wait { moves.push(day) }
  }

  moves
}

// Takes the barge partway to some wharf, and then wanders about and meddles with the gear.
fn make_mischief(edit day: Game, edit rng: Rng) {
  day.play(:load(Weight.all[rng.below(3)])) catch _ {}
  goal = day.cargo?.to else Wharf.all[rng.below(5)]
  _ = travel(edit day, goal, rng.below(70))
  if day.is_towing and rng.below(3) > 0 { day.play(:rope) }
  nearest = Site.all.sorted_by(site => site.chamber().distance(day.barge.spot))
  for _ in 0..rng.below(4) {
    site = nearest[rng.below(3)]
    gear = [Gear.gate, :sluice, :sluice][rng.below(3)]
    for end in End.all {
      if day.canal.lock(site).is_open(end) { walking.work(edit day, site, end, :gate) }
    }

    for end in End.all {
      if rng.below(5) > 0 {
        walking.work(edit day, site, end, gear) catch :jammed(_) {}
      }
    }
  }

  direction = Direction.all[rng.below(3)]
  for _ in 0..rng.below(6) { day.play(:walk(direction)) }
}

// Returns a day at several moments, at each of which things have been left in a different muddle.
fn muddles(seed: u32) -> List<Game> {
  var day = Game.new(seed), rng = random.new(seed), days = List<Game>()
  while not day.is_over() {
    make_mischief(edit day, edit rng) catch _ {}
    days.push(day)
  }

  days
}

// Where she and the barge are, and how the lock that she's at is set.
data Position { walker: Spot, barge: Spot, is_towing: Bool, gear: List<Setting> }

fn position(day: Game) -> Position {
  gear = if day.walker.site() is some(site) {
    End.all.map(end => day.canal.lock(site).setting(end))
  } else {
    []
  }

  Position { walker: day.walker, barge: day.barge.spot, is_towing: day.is_towing, gear }
}

// She may be in one position twice, if the water changed just as she reached a gate or its sluice.
// Any other repeat is a circle.
fn check_no_circles(take day: Game, goal: Wharf) {
  positions = travel(edit day, goal, game.day_length).map(each => position(each))
  for i, here in positions {
    repeats = positions[..i].count(earlier => earlier == here)
    expect repeats == 0
      or (repeats == 1 and positions[i - 2] == here and here.walker.post() is not none)
    if i > 0 {
      expect here.barge.distance(goal.spot()) <= positions[i - 1].barge.distance(goal.spot())
    }
  }
}

test "wherever things were left, she's never refused, never goes in circles and never tows backward" (
  seed: u32,
) {
  for day in muddles(seed) {
    for goal in Wharf.all { check_no_circles(day, goal) }
  }
}

// With both sluices of a lock up, a unit can slosh to and fro, and move a level every minute.
test "she doesn't pace between a gate and its sluice while a level flickers" {
  for day in muddles(each(u32(286), u32(2739), u32(3898))) {
    for goal in Wharf.all {
      check_no_circles(day, goal)
      check_against_model(day, goal)
    }
  }
}

// Whether in one minute she raised a sluice that had level water on its two sides.
fn has_raised_level_sluice(before: Game, after: Game) -> Bool {
  post = after.walker.post() else return false
  after.minute == before.minute + 1
    and before.canal.is_level(post.site, post.end)
    and before.canal.lock(post.site).setting(post.end) is :shut
    and after.canal.lock(post.site).setting(post.end) is :sluice_up
}

test "she raises a sluice that she has had to come back to, though the water is level" {
  var raised = 0
  for day in muddles(each(u32(2506), u32(8070), u32(10652))) {
    for goal in Wharf.all {
      check_against_model(day, goal)
      var later = copy day
      moves = travel(edit later, goal, game.day_length)
      for i in 1..moves.size {
        if has_raised_level_sluice(moves[i - 1], moves[i]) { raised += 1 }
      }
    }
  }

  expect raised > 0
}

// A plain model of a journey, from the rules in NOTES.md. It follows routes spot by spot, tries
// each step on a copy of the day, and shares nothing with the journey's or the crews' code.
type Choice = command(Command) | ask(Stretch, Site) | end

data Model { goal: Spot, allowed: List<Site> = [], waits: Int = 0, stood_at: List<Spot> = [] }

fn gate_on_way(from: Spot, to: Spot) -> Post? {
  from.route(to).filter_map(spot => spot.post()).first_where(post => post.gear is :gate)
}

fn crews_in(day: Game, site: Site) -> List<Crew> {
  day.traffic.crews.filter(each => each.boat.spot == site.chamber())
}

fn way_out(each: Crew) -> Post? { gate_on_way(each.boat.spot, each.goal.spot()) }

fn depth_left(day: Game, stretch: Stretch, gate: Post) -> Int {
  var left = day.canal.stretch(stretch)
  for site in Site.all.filter(each => each.upper == stretch) {
    here = day.canal.lock(site)
    is_due = (here.top is :sluice_up and here.bottom is :shut)
      or crews_in(day, site).any(each => way_out(each)?.end == :top)
    is_shared = site == gate.site and (gate.end is :top or here.bottom is :gate_open)
    if is_due and not is_shared { left = left.after_filling(here.chamber) }
  }

  if stretch == gate.site.upper {
    left = left.after_filling(day.canal.before_lockful(gate.site, gate.end))
  }

  left.depth()
}

// `own` has the draught of a boat that counts itself among those that the stretch above must float.
fn too_low(day: Game, gate: Post, draught: Int, own: [Int]) -> Stretch? {
  (above, beyond) = (gate.site.upper, gate.site.outside(gate.end.other()))
  if depth_left(day, beyond, gate) < draught { return beyond }
  if gate.end is :top and day.canal.is_level(gate.site, :top) { return none }
  var draughts = copy own
  for site in Site.all.filter(each => each != gate.site) {
    for each in crews_in(day, site) {
      if way_out(each) is some(exit) and site.outside(exit.end) == above {
        draughts.push(each.boat.draught)
      }
    }
  }

  if draughts.any(each => depth_left(day, above, gate) < each) { above } else { none }
}

fn would_share(day: Game, gate: Post) -> Bool {
  chamber = gate.site.chamber()
  day.barge.spot == chamber and crews_in(day, gate.site) == [] and day.traffic.crews.any(each => {
    is_loading = each.pause > 0 and Wharf.all.any(wharf => wharf.spot() == each.boat.spot)
    way_out(each) == gate
      and each.boat.spot.water() is :stretch(_)
      and each.boat.spot.route(chamber).size <= 10
      and not each.boat.is_aground(day.canal)
      and not is_loading
      and too_low(day, gate, each.boat.draught, []) is none
  })
}

fn wait_for_water(day: Game, water: Water) -> Choice {
  is_draining = Site.all.any(site => {
    here = day.canal.lock(site)
    water == :stretch(site.upper)
      and day.walker.distance(site.chamber()) <= 2
      and (here.top, here.bottom) == (:sluice_up, :sluice_up)
  })

  if is_draining { :end } else { :command(:wait) }
}

fn try_walking(take day: Game, to: Spot) -> Choice {
  next = day.walker.route(to)[1]
  way = Direction.all.first_where(each => day.walker.step(each) == next) else panic("no way")
  day.play(:walk(way)) catch refusal {
    return match refusal {
      :held_back(:gate_shut) => :command(:rope)
      :held_back(:chamber_full) => :end
      :held_back(:too_shallow(water)) => wait_for_water(day, water)
      else => wait_for_water(day, day.barge.spot.water())
    }
  }

  :command(:walk(way))
}

fn Model.open(self, day: Game, gate: Post) -> Choice {
  here = day.canal.lock(gate.site)
  is_level = day.canal.is_level(gate.site, gate.end)
  sluice = gate.site.spot(gate.end, :sluice)
  has_come_back =
    day.walker == sluice and @stood_at.last_items(2) == [sluice, gate.site.spot(gate.end, :gate)]
  needed = match here.setting(gate.end.other()) {
    :gate_open => Post { ..gate, end: gate.end.other() }
    :sluice_up => Post { ..gate, end: gate.end.other(), gear: :sluice }
    :shut if here.setting(gate.end) is :shut and (has_come_back or not is_level) => Post {
      ..gate,
      gear: :sluice,
    }
    :shut => gate
  }

  if day.walker.post() != needed {
    return try_walking(day, gate.site.spot(needed.end, needed.gear))
  }

  must_wait = if needed == gate {
    not is_level
  } else {
    needed.gear is :gate and would_share(day, needed)
  }

  :command(if must_wait { :wait } else { :work })
}

fn Model.choose(self, day: Game) -> Choice {
  is_in_reach = day.walker.route(day.barge.spot).size <= 3
  if day.is_over() or (day.walker == @goal and is_in_reach) or @waits == 30 { return :end }
  next = gate_on_way(day.barge.spot, @goal)
  is_shut = next is some(gate) and day.canal.lock(gate.site).setting(gate.end) is not :gate_open
  is_up_against = is_shut and day.barge.spot.route(@goal)[1].post() == next
  choice = match next {
    _ if not day.is_towing and not is_up_against => {
      if is_in_reach { Choice.command(:rope) } else { try_walking(day, day.barge.spot) }
    }
    some(gate) if is_shut and (day.walker.site() == gate.site or not day.is_towing) =>
      @open(day, gate)
    _ => try_walking(day, @goal)
  }

  gate = next else return choice
  chamber = gate.site.chamber()
  if day.barge.spot == chamber { return choice }
  if day.walker.distance(chamber) > 2 {
    :command(:walk(way)) = choice else return choice
    if day.walker.step(way)?.distance(chamber) != 2 { return choice }
    boats = crews_in(day, gate.site).size
    if boats == 2 or (boats == 1 and is_shut) { return :command(:wait) }
  }

  draught = day.barge.draught
  stretch = too_low(day, gate, draught, [draught]) else return choice
  if @allowed.has(gate.site) { choice } else { :ask(stretch, gate.site) }
}

fn check_against_model(take day: Game, goal: Wharf) {
  var journey = Journey.new(goal), model = Model { goal: goal.spot() }
  loop {
    match model.choose(day) {
      :command(command) => {
        expect journey.advance(day) == command
        model.waits = if command is :wait { model.waits + 1 } else { 0 }
        model.stood_at.push(day.walker)
        day.play(command)
      }
      :ask(stretch, site) => {
        expect journey.next_step(day) == :ask(Shortage { stretch, site })
        journey = journey.allowing(site)
        model.allowed.push(site)
      }
      :end => {
        expect journey.next_step(day) is :finish | :halt(_)
        expect (journey.next_step(day) is :finish) == (day.is_over() or day.mooring() == goal)
        return
      }
    }
  }
}

test "wherever things were left, a journey follows the rules minute for minute" (seed: u32) {
  for day in muddles(seed) {
    for goal in Wharf.all { check_against_model(day, goal) }
  }
}

test "above, in or below a lock with both sluices up, a journey follows the rules" (seed: u32) {
  for site in Site.all {
    for end in End.all {
      var day = Game.new(seed)
      day.play(:load(:heavy))
      walking.tow(edit day, site.spot(end, :sluice)) catch _ {}
      moored_at = day.walker
      day.play(:rope)
      walking.raise_both_sluices(edit day, site)
      walking.go(edit day, moored_at)
      day.play(:rope)
      for _ in 0..3 {
        for goal in Wharf.all { check_against_model(day, goal) }
        for _ in 0..10 { day.play(:wait) }
      }
    }
  }
}

// Things to wait for, some of which differ in only one part, with the screen's words for each.
table Cause | delay: Delay              | wording: Str {
  summit    | :water(:stretch(:summit)) | "water in Summit"
  chamber   | :water(:chamber(:top))    | "water in Top Lock"
  level     | :level(:top)              | "Top Lock to come level"
  otter     | :ahead(:otter, :top)      | "the Otter to clear Top Lock"
  kestrel   | :ahead(:kestrel, :top)    | "the Kestrel to clear Top Lock"
  sharer    | :behind(:otter, :top)     | "the Otter to share Top Lock"
}

// Returns what she's told after these 30 minutes. An earlier wait, which she moved on from,
// mustn't count.
fn told_after(waits: [Cause], earlier: Cause) -> Text {
  steps =
    List.filled(29, Step.wait(earlier.delay)) + [:work] + waits.map(each => Step.wait(each.delay))
  :halt(halt) = Journey { goal: :saltby, steps }.next_step(Game.new(1)) else panic("she went on")
  words.halt(halt)
}

fn true_account(waits: [Cause]) -> Text {
  var longest = waits[0], most = 0
  for cause in waits {
    minutes = waits.count(each => each == cause)
    if minutes >= most { (longest, most) = (cause, minutes) }
  }

  match longest {
    _ if most < 30 =>
      "The journey ends after 30 minutes of waiting, {most} of them for {longest.wording}."
    :summit | :chamber => "After 30 minutes, the journey ends for want of {longest.wording}."
    else => "The journey ends, after 30 minutes of waiting for {longest.wording}."
  }
}

// Spells of five minutes often tie.
test "whatever she waited for, and in whatever order, she's given a true account of it" (
  causes: [Cause; 30],
  earlier: Cause,
) {
  spell = each(1, 5, 15, 29, 30)
  waits = List.filled_by(30, minute => causes[minute / spell])
  expect told_after(waits, earlier) == true_account(waits)
}

test "a wait's minutes are added up though they're apart, and a tie goes to the more recent" {
  (spells, account) = each(
    (
      [(Cause.otter, 8), (:summit, 12), (:otter, 8), (:level, 2)],
      "16 of them for the Otter to clear",
    ),
    (
      [(Cause.summit, 1), (:otter, 14), (:summit, 13), (:level, 2)],
      "14 of them for water in Summit",
    ),
  )
  waits = spells.flat_map(((cause, minutes)) => List.filled(minutes, cause))
  expect told_after(waits, :kestrel).contains(account)
}
