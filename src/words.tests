import random
import ./atlas { Wharf }
import ./fixtures { crew_at, waiting_at }
import ./lock { End, Gear }
import ./walking

test "the reckoning counts her tips toward the debt, and lists them apart from her fares" {
  var day = fixtures.after_a_tip_and_a_fare()
  while not day.is_over() { day.play(:wait) }

  // The springs give 1080/13 + 1080/20 + 1080/30 + 1080/15, and the river takes what isn't kept.
  spilled = 245 - (day.canal.held() - day.canal.at_dawn)
  expect spilled != 245 and (day.fares, day.locks_shared) == (13, 2)
  expect reckoning(day, 1) == [
    "You're 151 shillings short, and the barge goes back.",
    "",
    "Deliveries paid 13 shillings.",
    "You shared 2 locks, for 6 shillings.",
    "The springs gave 245 units, and the river took {spilled}.",
    "",
    "That was day 1. Press n for the next, or q to quit.",
  ]
}

test "a job pays what the wharf said that it would, and the news says the same" (seed: u32) {
  var day = Game.new(seed)
  offered = surroundings(day)[0]
  day.play(:load(:light))
  job = day.cargo else panic("nothing was loaded")
  walking.tow(edit day, job.to.spot())
  expect offered.contains("to {job.to.title} ") and offered.contains(" {day.fares}s  draws 2 ")
  expect day.news
    .map(news => event(news))
    .has("You deliver the whetstones, and earn {day.fares} shillings.")
}

test "a crew's thanks say what they tip" {
  expect event(:met(:thanks(:otter))) == "The Otter's crew toss you 3 shillings."
}

test "a boat that waits for water names the stretch beyond its lock" {
  var day = fixtures.draining_through(:mill)
  for _ in 0..30 { day.play(:wait) }
  kestrel = waiting_at(:crag, :top, :kestrel, :millbrook)
  expect other_boat(day, kestrel)
    == "The Kestrel (draws 3), bound for Millbrook, waits for water in Alder."
}

test "a boat that would strand another names the stretch above, though it's going down" {
  var day = Game.new(120)
  while clock(day.minute) < "10:45" { day.play(:wait) }
  kestrel = waiting_at(:top, :top, :kestrel, :saltby)
  expect other_boat(day, kestrel).ends_with("waits for water in Summit.")
}

test "a lock's levels are given from left to right, whichever way it falls" {
  expect lock_levels(Game.new(1), :crag) == "Crag Lock. Levels: Alder 13 │ chamber 13 │ Summit 17"
  expect lock_levels(Game.new(1), :top) == "Top Lock. Levels: Summit 17 │ chamber 13 │ Short 13"
}

test "a boat's badge points the way that it's going" {
  (goal, shown) = each((Wharf.saltby, " K>"), (Wharf.millbrook, "<K "))
  expect badge(crew_at(Wharf.quarry.spot(), :kestrel, goal)) == shown
}

// Walks to a sluice, and returns what she's told about it.
fn advice_at(edit day: Game, site: Site, end: End) -> Text {
  walking.go(edit day, site.spot(end, :sluice))
  surroundings(day)[1]
}

test "a sluice warns that it will drain the stretch, if the other one is up" {
  end = each(End.all)
  var day = Game.new(1)
  day.play(:rope)
  walking.work(edit day, :fell, end.other(), :sluice)
  expect advice_at(edit day, :fell, end).ends_with("Summit drains into Woolpack.")
}

test "the cost of filling a lock allows for what its last lockful left in it" {
  var day = Game.new(1)
  day.play(:rope)
  for end in End.all { walking.open(edit day, :crag, end) }
  day.play(:work)  // This shuts the bottom gate again.
  advice = advice_at(edit day, :crag, :top)
  held = day.canal.lock(:crag).water()
  day.play(:work)
  while not day.canal.is_level(:crag, :top) { day.play(:wait) }
  expect advice.contains("spends {day.canal.lock(:crag).water() - held} units")
}

// Lets water down for half an hour. She stands by, so that the lock-keeper leaves the lock to her.
fn let_down(edit day: Game, site: Site) {
  walking.go(edit day, site.chamber())
  walking.raise_both_sluices(edit day, site)
  for _ in 0..30 { day.play(:wait) }
  for end in End.all { walking.work(edit day, site, end, :sluice) }
}

test "a sluice says so if its stretch is too dry to fill the chamber" {
  var day = Game.new(1)
  day.play(:rope)

  // Each round takes more of Short into Nether, and Nether must be left low for the chamber to be.
  for _ in 0..4 {
    for site in [Site.bottom, :middle] { let_down(edit day, site) }
  }

  expect advice_at(edit day, :middle, :top).ends_with("Short has too little to fill the chamber.")
}

// Raises the sluice that she stands at, and checks that the water does what she was told. It runs
// without the crews, since the advice can't know what they'll do.
fn check_advice(day: Game, site: Site, end: End, advice: Str) {
  var canal = day.canal, minute = day.minute
  was = day.canal.lock(site)
  outside = site.outside(end)
  canal.work(site, end, :sluice) catch _ {
    expect not advice.contains("Space")
    return
  }

  if canal.lock(site).setting(end) is :shut {
    expect advice.ends_with("Space drops it.")
  } else if was.setting(end.other()) is :sluice_up {
    sides = [site.upper, site.lower].sorted_by(side => -canal.stretch(side).level())
    expect advice.ends_with("{sides[0].title} drains into {sides[1].title}.")
  } else if canal.is_level(site, end) {
    expect advice.contains("level already")
  } else if was.chamber.level() > canal.stretch(outside).level() {
    expect advice.ends_with("the chamber.") and not advice.contains("fill")
  } else {
    while not canal.is_level(site, end) and minute < day.minute + 12 {
      minute += 1
      canal.pass_minute(minute)
    }

    if canal.is_level(site, end) {
      spent = canal.lock(site).water() - was.water()
      expect spent >= 0 and advice.contains("spends {spent} unit")
      expect advice.ends_with("leaves {outside.title} {canal.stretch(outside).depth()} deep.")
    } else {
      expect canal.stretch(outside).depth() == 0
      expect advice.contains("{outside.title} has too little")
    }
  }
}

test "however the locks have been left, a sluice does what she's told that it will" (seed: u32) {
  var day = Game.new(seed), rng = random.new(seed), site = Site.top
  day.play(:rope)
  while day.minute < game.day_length - 90 {
    if rng.below(12) == 0 { site = Site.all[rng.below(Site.all.size)] }
    end = End.all[rng.below(2)]
    advice = advice_at(edit day, site, end)
    expect advice.char_count() < 80
    check_advice(day, site, end, advice)
    walking.work(edit day, site, end, Gear.all[rng.below(2)]) catch :jammed(_) {}
  }
}

test "aground on the summit, she isn't told to let water down from above" {
  var day = fixtures.drained_through(:crag, 3, cargo: :heavy)
  expect surroundings(day).has("Aground. Wait for water (w).")

  walking.go(edit day, Wharf.quarry.spot())
  expect surroundings(day).has("Aground. Wait for water (w), or dump the cargo (x).")
}

// Takes the advice on a copy of the day, to see what comes of it.
fn check_advice_to_dump(day: Game) {
  var emptied = copy day
  emptied.play(:jettison)
  would_help = day.barge.is_aground(day.canal)
    and day.canal.basin(day.barge.spot.water()).depth() >= 1
    and emptied.news.has(:refloated)
  expect surroundings(day).any(line => line.contains("dump")) == would_help
}

test "as a stretch runs dry, she's advised to dump the cargo just while that floats the barge" (
  seed: u32,
  weight: Weight,
) {
  // A stretch drains right out only if the next one down has been let down first.
  (site, next_down) =
    each((Site.crag, Site.mill), (Site.top, Site.middle), (Site.middle, Site.bottom))
  berth = site.spot(:top, :sluice)
  var day = Game.new(seed), is_dry = false
  day.play(:load(weight))
  walking.tow(edit day, berth) catch :held_back(_) { return }
  day.play(:rope)
  for _ in 0..6 {
    let_down(edit day, next_down)
    walking.go(edit day, site.chamber())
    walking.raise_both_sluices(edit day, site)
    walking.go(edit day, berth)
    for _ in 0..30 {
      check_advice_to_dump(day)
      is_dry = is_dry or day.canal.stretch(site.upper).depth() == 0
      day.play(:wait)
    }
  }

  expect is_dry
}

test "she's told to let water down to a stretch just if some lock can do that" {
  stretch = each(Stretch.all)
  canal = Game.new(1).canal
  would_help = Site.all.any(site => End.all.any(end => {
    site.outside(end) == stretch
      and canal.stretch(site.outside(end.other())).level() > canal.stretch(stretch).level()
  }))

  expect held_back(:too_shallow(:stretch(stretch))).contains("down") == would_help
}
