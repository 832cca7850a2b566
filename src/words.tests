import ./atlas { Wharf }
import ./lock { End }
import ./walking

test "the reckoning counts her tips toward the debt, and lists them apart from her fares" {
  var day = walking.after_a_tip_and_a_fare()
  while not day.is_over() { day.play(:wait) }

  // The springs give 1080/13 + 1080/20 + 1080/30 + 1080/15, and the river takes what isn't kept.
  spilled = 245 - (day.canal.held() - day.canal.at_dawn)
  expect spilled != 245 and (day.fares, day.locks_shared) == (13, 2)
  expect reckoning(day, 1) == [
    "You're 141 shillings short, and the barge goes back.",
    "",
    "Deliveries paid 13 shillings.",
    "You shared 2 locks, for 6 shillings.",
    "The springs gave 245 units, and the river took {spilled}.",
    "",
    "That was day 1. Press n for the next, or q to quit.",
  ]
}

test "a job pays what the wharf said that it would, and the news says the same" (seed: u32) {
  var day = Game.new(seed)
  offered = surroundings(day)[0]
  day.play(:load(:light))
  job = day.cargo else panic("nothing was loaded")
  walking.tow(edit day, job.to.spot())
  expect offered.contains("to {job.to.title} ") and offered.contains(" {day.fares}s  draws 2 ")
  expect day.news
    .map(news => event(news))
    .has("You deliver the whetstones, and earn {day.fares} shillings.")
}

test "a crew's thanks say what they tip" {
  expect event(:met(:thanks(:otter))) == "The Otter's crew toss you 3 shillings."
}

test "a boat that waits for water names the stretch beyond its lock" {
  var day = Game.new(1)
  day.play(:rope)
  for end in End.all { walking.work(edit day, :mill, end, :sluice) }
  for _ in 0..30 { day.play(:wait) }
  kestrel = Crew {
    vessel: :kestrel,
    boat: boat.Boat.new(Site.crag.spot(:top, :sluice), 3),
    goal: Wharf.millbrook,
  }

  expect other_boat(day, kestrel)
    == "The Kestrel (draws 3), bound for Millbrook, waits for water in Alder."
}

// Walks to a sluice, and returns what she's told about it.
fn advice_at(edit day: Game, site: Site, end: End) -> Text {
  walking.go(edit day, site.spot(end, :sluice))
  surroundings(day)[1]
}

test "a sluice warns that it will drain the stretch, if the other one is up" {
  end = each(End.all)
  var day = Game.new(1)
  day.play(:rope)
  walking.work(edit day, :fell, end.other(), :sluice)
  expect advice_at(edit day, :fell, end).ends_with("Summit drains into Woolpack.")
}

test "the cost of filling a lock allows for what its last lockful left in it" {
  var day = Game.new(1)
  day.play(:rope)
  for end in End.all { walking.open(edit day, :crag, end) }
  day.play(:work)  // This shuts the bottom gate again.
  advice = advice_at(edit day, :crag, :top)
  held = day.canal.lock(:crag).water()
  day.play(:work)
  while not day.canal.is_level(:crag, :top) { day.play(:wait) }
  expect advice.contains("spends {day.canal.lock(:crag).water() - held} units")
}
