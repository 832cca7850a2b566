// What the game says to the player.
import ./atlas { Post, Site, Spot, Stretch, Water, Wharf }
import ./boat { Obstacle }
import ./cargo { Job, Weight }
import ./crew { Crew }
import ./game { Event, Game, Refusal }
import ./journey { Delay, Halt, Shortage, Step }
import ./keeper
import ./lock { End, Jam }
import ./messages { Notice }
import ./water_rule

const dawn = 4 * 60

// How many steps away she can make out another boat.
const sight = 9

pub fn clock(minute: Int) -> Text {
  "{((dawn + minute) / 60).zero_pad(2)}:{(minute % 60).zero_pad(2)}"
}

pub const keys = "←→↑↓ walk  g go  Space work  r rope  w wait  1-3 load  x dump  ? help  q quit"

pub fn help() -> Text {
  """
    Earn {shillings(game.debt)} by dusk at {clock(game.day_length)}, and the barge is yours. Heavy cargo
    pays best, but needs deep water, and each lock you fill drains the stretch
    above it. The springs are slow. The chart shows how deep each stretch is.

    To pass a lock
      1. Raise the near sluice ╬, wait for the level, and open the gate ━┳━.
      2. Walk on until the barge is in. Go back and shut the gate behind it.
      3. Raise the far sluice, wait, open the far gate, and walk on.

    Other crews leave a lock to you while you're at it. Wait and share a chamber,
    and one lockful does for two boats. They tip you {shillings(game.tip)} for it.
    If you run aground, wait for a spring, or tie up and raise both sluices of
    the lock above, if any, to let water down. After {keeper.minutes_before_dropping} minutes the lock-keeper
    drops them, but not while you're at that lock or the barge is in it.

    ← → or h l   walk                    1 2 3   load a job at a wharf ■
    ↑ ↓ or k j   turn at a junction      x       dump the cargo, to float free
    Space        work a gate or sluice   w       wait until something happens
    r            tie up, or cast off     .       wait one minute
    g            go to a wharf, working the locks on the way. Any key stops you.

    Time passes only when you act or wait. Press any key to go on.
    """
}

// The wharves in the order that they're listed and numbered, which is left to right on the chart.
pub const wharves = [Wharf.millbrook, :quarry, :woolpack, :colliery, :saltby]

// Returns a line for each wharf that she could go to.
pub fn destinations(day: Game) -> List<Text> {
  List.filled_by(wharves.size, i => {
    wharf = wharves[i]
    mark = if day.cargo?.to == wharf { "◆" } else { " " }
    locks = day.barge.spot.locks_to(wharf.spot()).with_noun("lock", "locks")
    arrival = journey.arrival(day, wharf)
    time = if arrival > game.day_length { "after dusk" } else { clock(arrival) }
    "{mark} {i + 1} {wharf.title.pad_end(11)}{locks.pad_end(9)}{time}"
  })
}

pub fn how_to_choose(day: Game) -> Str {
  if day.cargo is none { "Press a number." } else { "Press a number, or g for ◆." }
}

// Returns where she's going, and what she's waiting for if she is.
pub fn progress(goal: Wharf, step: Step) -> Text {
  :wait(delay) = step else return "You make for {goal.title}. Any key stops you."
  "Bound for {goal.title}, you wait for {awaited(delay)}."
}

pub fn go_on(shortage: Shortage) -> Text {
  "Too little water in {shortage.stretch.title} for {shortage.site.title}. Go on? (y/n)"
}

pub fn halt(reason: Halt) -> Text {
  whole_wait = "{journey.minutes_before_giving_up} minutes"
  match reason {
    :waited(delay, minutes) if minutes < journey.minutes_before_giving_up =>
      "The journey ends after {whole_wait} of waiting, {minutes} of them for {awaited(delay)}."
    :waited(:water(water), _) =>
      "After {whole_wait}, the journey ends for want of water in {title(water)}."
    :waited(delay, _) => "The journey ends, after {whole_wait} of waiting for {awaited(delay)}."
    :chamber_full => "The journey ends. {held_back(:chamber_full)}"
    :sluices_up(site) => "The journey ends. Both sluices are up at {site.title}."
  }
}

fn awaited(delay: Delay) -> Text {
  match delay {
    :water(water) => "water in {title(water)}"
    :level(site) => "{site.title} to come level"
    :ahead(vessel, site) => "the {vessel.title} to clear {site.title}"
    :behind(vessel, site) => "the {vessel.title} to share {site.title}"
  }
}

fn title(water: Water) -> Str {
  match water {
    :stretch(stretch) => stretch.title
    :chamber(site) => site.title
  }
}

// Returns how the day ended.
pub fn reckoning(day: Game, seed: u32) -> List<Text> {
  verdict = if day.has_paid_off() {
    "The barge is yours, with {shillings(day.purse() - game.debt)} to spare."
  } else {
    "You're {shillings(game.debt - day.purse())} short, and the barge goes back."
  }

  [
    verdict,
    "",
    "Deliveries paid {shillings(day.fares)}.",
    "You shared {day.locks_shared.with_noun("lock", "locks")}, for {shillings(day.purse() - day.fares)}.",
    "The springs gave {day.canal.sprung} units, and the river took {day.canal.spilled}.",
    "",
    "That was day {seed}. Press n for the next, or q to quit.",
  ]
}

pub fn notice(told: Notice) -> Text {
  match told {
    :news(events, _) => events.map(each => event(each)).join(" ")
    :refusal(reason) => refusal(reason)
  }
}

fn refusal(reason: Refusal) -> Text {
  match reason {
    :day_over => "It's too dark to go on."
    :no_path => "The towpath doesn't go that way."
    :held_back(obstacle) => held_back(obstacle)
    :no_gear => "There's no gate or sluice here."
    :jammed(jam) => jammed(jam)
    :barge_out_of_reach => "You're too far from the barge for that."
    :no_wharf => "Cargo is loaded at a wharf, which is a ■ on the chart."
    :already_laden => "The barge is laden already."
    :no_cargo => "The barge is empty."
  }
}

pub fn event(news: Event) -> Text {
  match news {
    :loaded(job) => "You load {goods(job)} for {job.to.title}."
    :delivered(job) => "You deliver the {goods(job)}, and earn {shillings(job.pay)}."
    :jettisoned(job) => "You tip the {goods(job)} overboard."
    :grounded => "The barge has grounded!"
    :refloated => "The barge floats again."
    :met(:holds_gate(vessel, site)) => "The {vessel.title} is holding {site.title} for you."
    :met(:joins(vessel)) => "The {vessel.title} slides in beside you."
    :met(:thanks(vessel)) => "The {vessel.title}'s crew toss you {shillings(game.tip)}."
    :sluices_dropped(site) => "The lock-keeper drops the sluices at {site.title}."
  }
}

pub fn goods(job: Job) -> Str { cargo.goods(job.from, job.weight) }

pub fn shillings(amount: Int) -> Text { amount.with_noun("shilling", "shillings") }

fn held_back(obstacle: Obstacle) -> Text {
  match obstacle {
    :aground => "The barge is aground. Tie up (r) to walk on alone."
    :gate_shut => "The barge is up against a shut gate. Open it, or tie up (r) to walk on alone."
    :chamber_full => "Two boats fill the chamber. Tie up (r) and work them through, or stand back."
    :too_shallow(:stretch(stretch)) if not stretch.has_lock_above() => {
      "{stretch.title} is too shallow. Wait (w) for its spring."
    }
    :too_shallow(:stretch(stretch)) => {
      "{stretch.title} is too shallow. Wait (w), or tie up (r) and let water down to it."
    }
    :too_shallow(:chamber(_)) => "The chamber is too shallow. Wait (w) for water."
  }
}

table jammed(jam: Jam) -> Str {
  :levels_differ => "The water holds the gate shut. The sluice beside it will bring it level."
  :gate_open     => "This gate is open, so its sluice has nothing to do."
  :far_gate_open => "Shut the gate at the other end first."
  :far_sluice_up => "Drop the sluice at the other end first."
}

// Returns a few lines on where she stands and what she can do there, most useful first.
pub fn surroundings(day: Game) -> List<Text> {
  var lines = place(day)
  if day.barge.is_aground(day.canal) { lines.push("Aground. {ways_afloat(day)}.") }

  nearest = day.traffic.crews.min_by(each => each.boat.spot.distance(day.walker))
  if nearest is some(each) and each.boat.spot.distance(day.walker) <= sight {
    lines.push(other_boat(day, each))
  }

  lines
}

fn ways_afloat(day: Game) -> Str {
  can_let_down = match day.barge.spot.water() {
    :stretch(stretch) => stretch.has_lock_above()
    :chamber(_) => true
  }

  match (can_let_down, day.can_jettison() and day.would_float_empty()) {
    (true, true) => "Wait for water (w), let some down from above, or dump the cargo (x)"
    (true, false) => "Wait for water (w), or let some down from above"
    (false, true) => "Wait for water (w), or dump the cargo (x)"
    (false, false) => "Wait for water (w)"
  }
}

fn other_boat(day: Game, each: Crew) -> Text {
  doing = match each.gate_ahead() {
    _ if each.boat.is_aground(day.canal) => ", is aground"
    some(gate)
        if not each.is_in(gate.site)
          and water_rule.shortage(:crew(each.boat), gate, day.canal, day.traffic.crews)
            is some(stretch) => {
      ", waits for water in {stretch.title}"
    }
    some(gate) if day.canal.lock(gate.site).is_open(gate.end) => ""
    some(gate) if day.boatwoman().has_lock(gate.site) => ", leaves the lock to you"
    _ => ""
  }

  "The {each.vessel.title} (draws {each.boat.draught}), bound for {each.goal.title}{doing}."
}

// Returns a boat's initial, and which way it's heading.
pub fn badge(each: Crew) -> Text {
  initial = each.vessel.title.first_bytes(1)
  if each.heading() > 0 { " {initial}>" } else { "<{initial} " }
}

fn place(day: Game) -> List<Text> {
  if day.walker.site() is some(site) {
    action = if day.walker.post() is some(post) { gear_action(day, post) } else { "" }
    return [lock_levels(day, site), action]
  }

  if day.walker.wharf() is some(wharf) and day.cargo is none {
    return Weight.all.map(weight => offer(day, day.market.offer(wharf, weight)))
  }

  if day.walker.arm() is some(arm) { return ["A junction. ↑ or ↓ turns onto the {arm.title}."] }
  if day.walker.aqueduct() is some(span) { return ["{span.title}, high above the valley."] }
  []
}

fn offer(day: Game, job: Job) -> Text {
  route = job.from.spot().route(job.to.spot())
  locks = job.from.spot().locks_to(job.to.spot()).with_noun("lock", "locks")
  prompt = if day.can_reach_barge() { "Press" } else { "Job" }
  what = "{prompt} {Int(job.weight) + 1}: {goods(job)} to {job.to.title}".pad_end(33)
  terms = "{job.pay}s".pad_start(3) + "  draws {job.weight.draught}  {locks.pad_end(8)}"
  warning = if first_shoal(day, route, job.weight.draught) is some(stretch) {
    "{stretch.title} is only {day.canal.stretch(stretch).depth()} deep"
  } else {
    ""
  }

  "{what}{terms} {warning}"
}

// Returns the first stretch on a route that's too shallow at the moment.
fn first_shoal(day: Game, route: [Spot], draught: Size) -> Stretch? {
  for spot in route {
    if spot.water() is :stretch(stretch) and day.canal.is_too_shallow(stretch, draught) {
      return stretch
    }
  }

  none
}

fn lock_levels(day: Game, site: Site) -> Text {
  above = "{site.upper.title} {day.canal.stretch(site.upper).level()}"
  below = "{site.lower.title} {day.canal.stretch(site.lower).level()}"
  (left, right) = if site.downhill > 0 { (above, below) } else { (below, above) }
  "{site.title}. Levels: {left} │ chamber {day.canal.lock(site).chamber.level()} │ {right}"
}

fn gear_action(day: Game, post: Post) -> Text {
  here = day.canal.lock(post.site)
  is_level = day.canal.is_level(post.site, post.end)
  name = "{post.end.name} {post.gear.name}"
  match (post.gear, here.setting(post.end)) {
    (:gate, :gate_open) => "Space shuts the {name}."
    (:sluice, :sluice_up) => "The {name} is up. Space drops it."
    _ if here.is_open(post.end.other()) => jammed(:far_gate_open)
    (:gate, _) if here.setting(post.end.other()) is :sluice_up => jammed(:far_sluice_up)
    (:gate, _) if is_level => "Space opens the {name}."
    (:gate, :sluice_up) => "The {name} will open once the water is level. w waits for that."
    (:gate, :shut) => "The {name} won't open until its sluice has leveled the water."
    (:sluice, :gate_open) => "The {post.end.name} gate is open."
    (:sluice, :shut) => sluice_advice(day, post.site, post.end)
  }
}

// Returns what would come of raising a sluice, at a lock whose gates are shut.
fn sluice_advice(day: Game, site: Site, end: End) -> Text {
  here = day.canal.lock(site)
  outside = site.outside(end)
  raises = "Space raises the {end.name} sluice"
  if here.setting(end.other()) is :sluice_up {
    is_backward = day.canal.stretch(site.upper).level() < day.canal.stretch(site.lower).level()
    (from, to) = if is_backward { (site.lower, site.upper) } else { (site.upper, site.lower) }
    return "{raises}. With both up, {from.title} drains into {to.title}."
  }

  if day.canal.is_level(site, end) {
    return "The water is level already, so there's no need for the {end.name} sluice."
  }

  if here.chamber.level() > day.canal.stretch(outside).level() {
    return "{raises}, to {if end is :bottom { "empty" } else { "lower" }} the chamber."
  }

  filled = day.canal.once_level(site, end, day.minute)
    else return "{raises}, but {outside.title} has too little to fill the chamber."
  spent = (filled.lock(site).water() - here.water()).with_noun("unit", "units")
  "{raises}. It spends {spent}, and leaves {outside.title} {filled.stretch(outside).depth()} deep."
}
