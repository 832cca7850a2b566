import ./atlas { Spot }
import ./cargo { Weight }
import ./fixtures
import ./walking

// Returns a day on which she has loaded the barge, tied it up, and walked to this lock.
fn standing_at(seed: u32, weight: Weight, site: Site) -> Game {
  var day = Game.new(seed)
  day.play(:load(weight))
  day.play(:rope)
  walking.go(edit day, site.spot(:top, :sluice))
  day
}

// The rule for `w`, as NOTES.md gives it.
fn is_worth_stopping(before: Game, after: Game, site: Site) -> Bool {
  draught = after.barge.draught
  has_boat_come_or_gone = before.traffic.spots().map(spot => spot.site() == site)
    != after.traffic.spots().map(spot => spot.site() == site)
  has_depth_crossed = Stretch.all.any(each => {
    (before.canal.stretch(each).depth() < draught) != (after.canal.stretch(each).depth() < draught)
  })

  has_come_level = End.all.any(end => {
    after.canal.lock(site).setting(end) is :sluice_up
      and after.canal.is_level(site, end) != before.canal.is_level(site, end)
  })

  after.is_over()
    or not after.news.is_empty()
    or has_boat_come_or_gone
    or has_depth_crossed
    or has_come_level
}

// Waits again and again until dusk, and checks the minute at which each wait ends.
fn check_waits(day: Game, site: Site) {
  var app = App { seed: 0, game: day }
  while not app.game.is_over() {
    app.mode = :waiting(longest_wait)
    for minutes in 1..=30 {
      before = app.game
      app.keep_waiting()
      must_stop = minutes == 30 or is_worth_stopping(before, app.game, site)
      expect (app.mode is :playing) == must_stop
      if must_stop { break }
    }
  }
}

test "a wait ends when there's something to see, and no sooner" (
  seed: u32,
  weight: Weight,
  site: Site,
  raises_sluice: Bool,
) {
  var day = standing_at(seed, weight, site)
  if raises_sluice {
    day.play(:work) catch _ {}
  }

  check_waits(day, site)
}

test "a wait ends if one boat comes to her lock just as another goes" {
  var day = Game.new(41)
  day.play(:rope)
  walking.go(edit day, Spot { line: :main, at: 35 })
  while day.minute < 69 { day.play(:wait) }
  day.play(:walk(:right))

  var app = App { seed: 41, game: day, mode: :waiting(longest_wait) }
  app.keep_waiting()
  expect [day, app.game].all(each => each.traffic.spots().count(spot => spot.site() == :top) == 1)
  expect app.mode is :playing
}

test "a wait ends at news, though she's at no lock" {
  var day = fixtures.ready_to_share_top_lock()
  day.play(:rope)
  walking.go(edit day, Spot { line: :main, at: 41 })

  var app = App { seed: 1, game: day }
  while app.game.news.is_empty() {
    app.mode = :waiting(longest_wait)
    app.keep_waiting()
  }

  expect app.game.news is [:met(:joins(_))] and app.mode is :playing
}
