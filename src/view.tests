import random
import ./atlas { Direction, Site, Spot, Water, Wharf }
import ./crew { Vessel }
import ./lock { End, Setting }
import ./walking
import ./play/driver {
  Window, close_help, dawn, day_just_typed, day_typed_and_run, ends, expect_same, has_arrived,
  idle_until, just_type, left, right, run_until, screen_after, shows, type_and_run, up, water_under,
}

// From the start to the top sluice of Fell Lock.
const to_fell_lock = right.repeat(3) + up + right.repeat(8)

test "each step takes a minute, and a refusal takes none" {
  expect screen_after("").contains("04:00")
  expect screen_after(right + "h.").contains("04:03")
  expect screen_after(" ").contains("04:00") and screen_after(" ").contains("no gate or sluice")
}

test "the letters walk and turn as the arrows do, and Enter works gear as Space does" {
  expect screen_after("lllkll") == screen_after(right.repeat(3) + up + right.repeat(2))
  expect screen_after("llljh") == screen_after(right.repeat(3) + up + left)
  expect screen_after("lll\x1b[B") == screen_after(right.repeat(3) + up)
  expect screen_after(to_fell_lock + "\r") == screen_after(to_fell_lock + " ")
}

test "a junction says where it leads" {
  expect screen_after(right.repeat(3)).contains("turns onto the Woolpack Arm")
  expect screen_after(right.repeat(3) + up + left).contains("A junction")
}

test "a lock shows its levels, and what filling it would cost" {
  screen = screen_after(to_fell_lock)
  expect screen.contains("Levels: Summit 17 │ chamber 13 │ Woolpack 13")
  expect screen.contains("spends 6 units, and leaves Summit 4 deep")
}

test "a gate opens once the sluice has done its work" {
  expect screen_after(to_fell_lock + right + " ").contains("The water holds the gate shut")
  expect screen_after(to_fell_lock + " " + right + ".. ").contains("Space shuts the top gate")
}

test "a wharf lists its jobs, and a digit loads one" {
  job = Game.new(1).market.offer(:quarry, :heavy)
  expect screen_after("").contains("Press 3: granite to {job.to.title}")
  expect screen_after("3").contains("Towing: granite for {job.to.title}, {job.pay}s, draws 4")
  expect screen_after("2").contains("Towing: slates")
  expect not screen_after("3").contains("slates")
}

test "a job warns of a stretch that's too shallow for it" {
  screen = screen_after(
    "r" + left.repeat(8) + " " + right.repeat(4) + " " + ".".repeat(10) + " " + right.repeat(4)
  )
  expect screen.count("Summit is only 3 deep") == 1
}

test "a boat nearby is drawn, and says where it's going" {
  screen = screen_after(right.repeat(3) + up + right.repeat(8))
  expect screen.contains("The Dabchick (draws 2), bound for") and screen.contains("<D")
}

test "a wait runs until the water is level" {
  screen = screen_after(to_fell_lock + " " + right + "w", 50)
  expect screen.contains("04:15") and screen.contains("Space opens the top gate")
}

test "a wait in which nothing happens ends after half an hour, or at a key" {
  expect screen_after("w", 50).contains("04:30")
  expect screen_after("w.", 50).contains("04:01")
}

test "news stays up for a few steps" {
  expect screen_after("1" + right.repeat(3)).contains("You load whetstones")
  expect not screen_after("1" + right.repeat(9)).contains("You load whetstones")
}

test "the help fits, and the key that closes it does nothing else" {
  screen = screen_after("?")
  expect screen.contains("Earn 170 shillings by dusk at 22:00") and screen.contains("Press any key")
  expect not screen.contains("…") and screen_after("?l").contains("04:00")
}

test "dumping the cargo and quitting both ask first" {
  expect screen_after("1xn").contains("whetstones for") and screen_after("1xy").contains("empty")

  var window = Window.new(App.new(1))
  window.send(close_help + "qn")
  expect not window.has_quit()

  window.send("qy")
  expect window.has_quit()
}

fn at_dusk(seed: u32) -> App {
  var app = dawn(seed)
  while not app.game.is_over() { app.play(:wait) }
  app
}

test "dusk brings the reckoning, and n starts the next day" {
  var window = Window.new(at_dusk(1))
  window.send(right + " w")
  expect window.screen.contains("You're 170 shillings short")

  window.send("n")
  expect window.screen.contains("04:00") and window.app.seed == 2
}

test "a small window says so" {
  expect Window.new(App.new(1), (79, 24)).screen.contains("needs a window of 80 by 24")
}

test "whatever keys are pressed, nothing panics or is cut off" (seed: u32, runs: List<(u8, u8)>) {
  keys = [left, right, right, up, " ", " ", "r", ".", "1", "3", "x", "y", "?"]
  var window = Window.new(App.new(seed))
  for (choice, count) in runs.first_items(30) {
    window.send(keys[choice % keys.size].repeat(count % 7 + 1))
    expect not window.screen.contains("…")
  }
}

test "gear that can't move yet says what's in the way" {
  in_the_lock = to_fell_lock + " " + right + ".. " + right.repeat(3)
  expect screen_after(in_the_lock).contains("Shut the gate at the other end first")
  expect screen_after(in_the_lock + right).contains("Open it, or tie up")
  expect screen_after(to_fell_lock + "r " + right.repeat(3))
    .contains("Drop the sluice at the other end")
}

test "the purse on the screen has both her fares and her tips" {
  day = walking.after_a_tip_and_a_fare()
  window = Window.new(App { seed: 1, game: day, mode: :playing })
  expect window.screen.contains("Purse {day.fares + 3 * day.locks_shared}/170s")
}

test "a delivery doesn't cut off the news that a crew are holding a lock" {
  var day = Game.new(9)
  walking.tow(edit day, Wharf.woolpack.spot())
  day.play(:load(:light))
  walking.tow(edit day, Spot { line: :main, at: 23 })
  while day.minute < 76 { day.play(:wait) }

  var window = Window.new(App { seed: 9, game: day, mode: :playing })
  window.send(left)
  expect window.screen.contains("You deliver the fleeces") and window.screen.contains("for you.")
}

test "the reckoning of the last day still says how to quit" {
  expect Window.new(at_dusk(u32.max_value())).screen.contains("or q to quit.")
}

// A minute has room for her cargo, one thing from each of the four crews, a grounding, and two
// locks for the lock-keeper: one that has just come due, and one that she has just left.
type News = List<game.Event> where it.size <= 8

test "all of a minute's news is shown" (news: News) {
  notice = news.map(event => words.event(event)).join(" ")
  expect shows(App { ..App.new(1), mode: :playing, notice }, notice)
}

test "all of any day's reckoning is shown" (seed: u32) {
  app = at_dusk(seed)
  for line in words.reckoning(app.game, seed) { expect shows(app, line) }
}

test "she can't load or walk while the window is too small to show it" {
  var window = Window.new(App.new(1), (79, 24))
  window.send(close_help + "3" + right.repeat(3))
  expect window.app.game.minute == 0 and window.app.game.cargo is none
}

test "nothing happens while the window is too small, and play goes on once it isn't" (
  keys: Text,
  is_narrow: Bool,
) {
  var window = Window.new(App.new(1))
  window.send(close_help + each("", "w", "?", "q", "1x", "g", "g3"))
  screen = window.screen

  window.resize(if is_narrow { (79, 24) } else { (80, 23) })
  window.send(keys.replace("\x03", ""))  // Ctrl-C still quits.
  window.tick(3)
  window.resize((80, 24))
  expect window.screen == screen and not window.has_quit()

  minute = window.app.game.minute
  window.send("n.")
  expect window.app.game.minute == minute + 1
}

test "Ctrl-C quits from a small window, as it says" {
  var window = Window.new(App.new(1), (79, 24))
  window.send("\x03")
  expect window.has_quit()
}

test "away from the barge, she isn't asked to confirm a dump or told to load" {
  expect screen_after("1r" + right + "x").contains("too far from the barge")

  at_woolpack = screen_after("r" + to_fell_lock + right.repeat(7))
  expect at_woolpack.contains("fleeces to") and not at_woolpack.contains("Press 1")
}

fn is_allowed(take day: Game, command: Command) -> Bool {
  day.play(command) catch _ { return false }
  true
}

test "wherever she wanders, a key that she's offered isn't refused" (seed: u32, is_drained: Bool) {
  var day = Game.new(seed), rng = random.new(seed)
  if is_drained {
    day.play(:rope)
    for site in [Site.mill, :crag] {
      for end in End.all {
        walking.work(edit day, site, end, :sluice) catch :jammed(_) {}
      }
    }
  }

  commands = Direction.all.map(way => Command.walk(way)) + [:work, :rope, :load(:heavy), :jettison]
  while day.minute < game.day_length - 5 {
    command = commands[rng.below(commands.size)]
    for _ in 0..=rng.below(5) {
      day.play(command) catch _ {}
    }

    advice = words.surroundings(day).join("\n")
    if advice.contains("Space") { expect is_allowed(day, :work) }
    if advice.contains("(x)") { expect is_allowed(day, :jettison) }
    expect advice.contains("Press 1") == is_allowed(day, :load(:light))

    var app = App { seed, game: day, mode: :playing }
    press_in_play(edit app, :char('x'))
    expect (app.mode is :confirming(:jettison)) == is_allowed(day, :jettison)
  }
}

test "on day 120, the Dabchick stays below Top Lock until the Goliath is out of Fell Lock" {
  var app = dawn(120)
  idle_until(edit app, "10:43")
  expect water_under(app, :goliath) == :stretch(:woolpack)

  for minute in 44..=53 {
    idle_until(edit app, "10:{minute}")
    expect water_under(app, :goliath) == :chamber(:fell)
    expect water_under(app, :dabchick) == :stretch(:short)
  }

  idle_until(edit app, "10:54")
  expect water_under(app, :goliath) == :stretch(:summit)
  expect water_under(app, :dabchick) == :stretch(:short)

  idle_until(edit app, "10:55")
  expect water_under(app, :dabchick) == :chamber(:top)
}

test "on day 120, the screen says which stretch holds the Dabchick back" {
  var app = day_just_typed(120, "r" + "l".repeat(10))
  idle_until(edit app, "10:47")
  expect shows(app, "The Dabchick (draws 2), bound for Quarry, waits for water in Summit.")
}

test "on day 76, the Goliath allows for the lockful that the Otter has yet to draw" {
  var app = dawn(76)
  idle_until(edit app, "10:28")
  expect water_under(app, :otter) == :stretch(:alder)

  idle_until(edit app, "10:29")
  expect water_under(app, :otter) == :chamber(:crag)

  while words.clock(app.game.minute) < "11:00" {
    app.play(:wait)
    expect water_under(app, :goliath) == :stretch(:short)
  }
}

// On day 31, these keys bring the barge up behind the Kestrel and the Dabchick at Top Lock.
const to_held_lock = "3llljllllllll l. lllhhh lll h. llll3hhhhhhhlll hhh l. hhhhhhhhhhllllllll"

fn App.crews_in_top_lock(self) -> List<Vessel> {
  Vessel.all.filter(vessel => water_under(self, vessel) == :chamber(:top))
}

test "on day 31, the barge gets the berth that the Kestrel holds, and the tip" {
  held = day_just_typed(31, to_held_lock)
  expect shows(held, "05:12") and shows(held, "Purse 13/")
  expect shows(held, "The Kestrel is holding Top Lock for you.")

  inside = day_just_typed(31, to_held_lock + "llllll")
  expect shows(inside, "05:18") and inside.game.barge.spot.water() == :chamber(:top)
  expect inside.crews_in_top_lock() == [:kestrel]

  through = day_just_typed(31, to_held_lock + "llllll" + "hh lll h. ")
  expect shows(through, "05:28") and shows(through, "Purse 16/")
  expect shows(through, "The Kestrel's crew toss you 3 shillings.")
}

test "on day 31, the berth is kept while she's tied up" {
  app = day_just_typed(31, to_held_lock + "r...rllllll")
  expect shows(app, "05:23") and app.game.barge.spot.water() == :chamber(:top)
  expect app.crews_in_top_lock() == [:kestrel]
}

test "on day 31, the Dabchick takes the berth once the 12 minutes are up" {
  var app = day_just_typed(31, to_held_lock + ".".repeat(12))
  expect shows(app, "05:24") and app.crews_in_top_lock() == [:kestrel]

  idle_until(edit app, "05:25")
  expect app.crews_in_top_lock() == [:dabchick, :kestrel]
}

test "on day 31, g lists the wharves with their locks and times, and takes no time" {
  app = day_just_typed(31, "g")
  expect shows(app, "04:00 Towing") and not shows(app, "◆")
  for line in [
    "1 Millbrook 2 locks 04:50",
    "2 Quarry 0 locks 04:00",
    "3 Woolpack 1 lock 04:34",
    "4 Colliery 3 locks 05:27",
    "5 Saltby 3 locks 05:24",
  ] {
    expect shows(app, line)
  }
}

test "on day 31, the list gives 22:00 as a time, and anything later as after dusk" {
  var app = dawn(31)
  idle_until(edit app, "21:10")
  just_type(edit app, "g")
  expect shows(app, "1 Millbrook 2 locks 22:00")
  expect shows(app, "4 Colliery 3 locks after dusk") and shows(app, "5 Saltby 3 locks after dusk")
  expect shows(day_just_typed(31, ".".repeat(17 * 60 + 11) + "g"), "1 Millbrook 2 locks after dusk")
}

test "the list marks the cargo's wharf, and leaves the chart in sight" {
  app = day_just_typed(31, "3g")
  expect shows(app, "◆ 3 Woolpack") and shows(app, "Millbrook 5") and shows(app, "Woolpack 5")
  expect words.destinations(app.game).count(line => line.contains("◆")) == 1
}

test "the list counts locks from the barge, even one that it's in, and steps from where she stands" {
  expect shows(day_just_typed(31, "rllljlllllllllllllllg"), "3 Woolpack 1 lock 04:35")

  in_fell_lock = day_just_typed(31, "llljllllllll l. llg")
  expect shows(in_fell_lock, "2 Quarry 1 lock 04:48")
    and shows(in_fell_lock, "Woolpack 1 lock 04:37")
}

test "any other key just closes the list" {
  expect screen_after("g" + each("l", "g", "0", "6", "q", "w", "?", ".", left), 3)
    == screen_after("")
}

test "the help and the key line name g" {
  expect shows(day_just_typed(1, "?"), "g go to a wharf") and shows(dawn(1), "g go Space work")
}

test "on day 31, a journey to Woolpack leaves the day just as her own keys would" {
  var app = day_just_typed(31, "3gg")
  expect shows(app, "04:01") and shows(app, "You make for Woolpack.")
  expect shows(app, "You load granite for Woolpack.")

  run_until(edit app)
  expect has_arrived(app, :woolpack, "04:33", 10) and shows(app, "You deliver the granite")
  expect_same(app, day_just_typed(31, "3llljllllllll l. llhh lll h. llll"))
}

test "on day 31, she goes back for a barge that she has left tied up" {
  var app = day_just_typed(31, "rlllllg3")
  run_until(edit app, "04:11")
  expect app.game.walker == Wharf.quarry.spot() and shows(app, "04:11 Tied up")

  run_until(edit app, "04:12")
  expect shows(app, "04:12 Towing")

  run_until(edit app)
  expect has_arrived(app, :woolpack, "04:44", 0)
}

test "on day 5, she ties up to drop the far sluice of Pit Lock" {
  var app = day_just_typed(5, "1gg")
  run_until(edit app, "05:03")
  expect shows(app, "05:03 Towing") and app.game.canal.lock(:pit).top is :sluice_up

  run_until(edit app, "05:04")
  expect shows(app, "05:04 Tied up")

  run_until(edit app, "05:15")
  expect shows(app, "05:15 Tied up")

  run_until(edit app, "05:16")
  expect shows(app, "05:16 Towing") and app.game.canal.lock(:pit).is_open(:bottom)

  run_until(edit app)
  expect has_arrived(app, :colliery, "05:33", 8)
}

test "each digit starts a journey to the wharf that's listed beside it" {
  (digit, title) = each((1, "Millbrook"), (3, "Woolpack"), (4, "Colliery"), (5, "Saltby"))
  expect screen_after("1g{digit}").contains("You make for {title}.")
  expect screen_after("lg2").contains("You make for Quarry.")
}

test "a journey to the wharf that she's at is over at once, even if she's tied up" {
  keys = each("", "r")
  expect screen_after(keys + "g2", 3) == screen_after(keys)
}

test "a journey runs at the pace of a wait" {
  expect screen_after("w", 5).contains("04:05") and screen_after("g3", 5).contains("04:05")
}

test "any key ends a journey, and then does what it usually does" {
  key = each("l", "h", " ", "r", "1", ".", "?", "q", "g", "y", "w")
  expect screen_after("g3" + key, 3) == screen_after(key, 3)
}

test "the screen says that she's waiting for the level" {
  var app = day_just_typed(31, "3gg")
  run_until(edit app, "04:15")
  expect shows(app, "Bound for Woolpack, you wait for Fell Lock to come level.")
}

test "a journey ends at dusk" {
  var app = day_just_typed(31, ".".repeat(18 * 60 - 5) + "g5")
  run_until(edit app)
  expect app.mode is :playing and shows(app, "That was day 31.")
}

test "aground, she waits for 30 minutes, and then says why the journey ends" {
  var app = day_just_typed(1, "3r" + "h".repeat(8) + " llll llll" + "g3")
  while not app.game.barge.is_aground(app.game.canal) { app.keep_traveling() }
  app.keep_traveling()
  expect shows(app, "Bound for Woolpack, you wait for water in Summit.")

  var minutes = 0, walker = app.game.walker
  just_type(edit app, "g3")
  while app.mode is :traveling(_) {
    app.keep_traveling()
    minutes += 1
  }

  expect minutes == 30 and app.game.walker == walker
  expect shows(app, "After 30 minutes, the journey ends for want of water in Summit.")

  just_type(edit app, ".")
  expect not shows(app, "the journey ends")
}

test "on day 31, a journey ends when two boats fill the chamber and stop the rope" {
  var app = day_just_typed(31, to_held_lock + ".".repeat(12) + "lllg5")
  run_until(edit app)
  expect shows(app, "Too little water in Summit for Top Lock.")

  just_type(edit app, "y")
  run_until(edit app)
  expect app.crews_in_top_lock().size == 2 and app.game.walker == Site.top.chamber()
  expect shows(app, "The journey ends. Two boats fill the chamber.")
}

test "on day 0, she keeps back from Bottom Lock while the Otter is in it" {
  var app = day_just_typed(0, "1gg")
  short_of_it = Spot { line: :main, at: 52 }
  for time in ["04:57", "04:58", "04:59", "05:00", "05:01"] {
    run_until(edit app, time)
    expect app.game.walker == short_of_it and water_under(app, :otter) == :chamber(:bottom)
    expect shows(app, "Bound for Saltby, you wait for the Otter to clear Bottom Lock.")
  }

  run_until(edit app, "05:02")
  expect app.game.walker == short_of_it

  run_until(edit app, "05:03")
  expect app.game.walker == Site.bottom.spot(:top, :sluice)

  run_until(edit app)
  expect has_arrived(app, :saltby, "05:21", 8)
}

test "on day 75, she keeps Pit Lock open for the Otter, and is tipped" {
  var app = day_just_typed(75, "1gg")
  for time in ["05:07", "05:08"] {
    run_until(edit app, time)
    expect app.game.walker == Site.pit.spot(:bottom, :gate)
    expect shows(app, "you wait for the Otter to share Pit Lock.")
  }

  run_until(edit app, "05:09")
  expect shows(app, "The Otter slides in beside you.") and shows(app, "You make for Colliery.")

  run_until(edit app, "05:17")
  expect app.game.news == [:met(:thanks(:otter))] and shows(app, "crew toss you 3 shillings.")

  run_until(edit app)
  expect has_arrived(app, :colliery, "05:22", 11)
}

test "on day 31, she goes straight into a chamber that's held for her" {
  var app = day_just_typed(31, to_held_lock + "g5")
  run_until(edit app, "05:28")
  expect_same(app, day_just_typed(31, to_held_lock + "llllll" + "hh lll h. "))
}

const pit_lock_question = "Too little water in Colliery for Pit Lock. Go on? (y/n)"

fn asked_about_pit_lock() -> App {
  var app = day_just_typed(42, "3gg")
  run_until(edit app)
  expect shows(app, "05:00 Towing") and shows(app, pit_lock_question)
  expect app.game.walker == Spot { line: :colliery, at: 4 }

  app
}

test "on day 42, any key but y just ends the journey, and a new one asks again" {
  var app = asked_about_pit_lock()
  just_type(edit app, each("n", "l", ".", "g", "q", "w", "Y"))
  expect app.mode is :playing and shows(app, "05:00 Towing") and not shows(app, "Go on?")

  just_type(edit app, "gg")
  expect shows(app, "05:00 Towing") and shows(app, pit_lock_question)
}

test "on day 42, y holds only for that journey" {
  var app = asked_about_pit_lock()
  just_type(edit app, "y")
  run_until(edit app, "05:02")
  just_type(edit app, "gg")
  expect shows(app, "05:02 Towing") and shows(app, pit_lock_question)
}

test "on day 42, time stops while she's asking" {
  var window = Window.new(asked_about_pit_lock())
  for _ in 0..3 {
    expect window.screen.contains("05:00")
    window.tick(1)
  }
}

test "on day 42, after y she takes Pit Lock, and waits in it for water" {
  var app = asked_about_pit_lock()
  just_type(edit app, "y")
  for minute in 15..30 {
    run_until(edit app, "05:{minute}")
    expect app.game.barge.spot.water() == :chamber(:pit)
    expect shows(app, "Bound for Colliery, you wait for water in Colliery.")
  }

  run_until(edit app, "05:30")
  expect shows(app, "You make for Colliery.")

  run_until(edit app)
  expect has_arrived(app, :colliery, "05:34", 26)
}

test "on day 1, she asks about each lock in turn, and gives up in Crag Lock for want of water" {
  var app = day_just_typed(1, "3gg")
  run_until(edit app)
  expect has_arrived(app, :millbrook, "04:47", 15)

  just_type(edit app, "3gg")
  run_until(edit app)
  expect shows(app, "04:51 Towing") and shows(app, "Too little water in Alder for Mill Lock.")

  just_type(edit app, "y")
  run_until(edit app)
  expect shows(app, "05:10 Towing") and shows(app, "Too little water in Summit for Crag Lock.")

  just_type(edit app, "y")
  run_until(edit app, "05:24")
  expect shows(app, "You make for")

  run_until(edit app, "05:25")
  expect shows(app, "you wait for water in Summit.")

  run_until(edit app)
  expect shows(app, "05:55 Towing") and shows(app, "the journey ends for want of water in Summit.")
  expect app.game.barge.spot.water() == :chamber(:crag) and shows(app, "Purse 15/")
}

test "whatever keys come between its minutes, a journey panics at nothing and cuts nothing off" (
  seed: u32,
) {
  keys = ["gg", "gg", "g1", "g4", "g5", "y", "y", "y", "g", "3", "r", " ", "ll", "hh"]
  var app = dawn(seed), rng = random.new(seed)
  while not app.game.is_over() {
    just_type(edit app, keys[rng.below(keys.size)])
    for _ in 0..rng.below(60) { app.keep_traveling() }
    expect not Window.new(app).screen.contains("…")
  }
}

test "any journey leaves the day and its news as some key would have, minute for minute" (
  seed: u32,
  digit: u8,
) {
  var app = day_just_typed(seed, "3g{digit % 5 + 1}")
  var by_hand = day_just_typed(seed, "3")
  while app.mode is :traveling(_) {
    app.keep_traveling()
    by_hand = "hlj r.".chars
        .map(key => {
          var trial = by_hand
          just_type(edit trial, "{key}")
          trial
        })
        .first_where(
          each => each.game.minute == app.game.minute
            and each.game.walker == app.game.walker
            and each.game.is_towing == app.game.is_towing
            and each.game.canal == app.game.canal
        )
      else panic("no key does that")
    expect_same(app, by_hand)
    if app.mode is :confirming(_) { just_type(edit app, "y") }
  }
}

test "all that a journey says is shown whole" (
  goal: Wharf,
  delay: journey.Delay,
  reason: journey.Halt,
) {
  expect words.progress(goal, :wait(delay)).char_count() < 80
  expect shows(App { ..App.new(1), mode: :halted(reason) }, words.halt(reason))
}

// She ties up, and raises the top sluice of Crag Lock and then the bottom one, where she stays.
const raise_both_at_crag = "rhhhh hhhh "

const keeper_at_crag = "The lock-keeper drops the sluices at Crag Lock."

test "on day 31, the lock-keeper drops both sluices after ten minutes, which ends a wait" {
  raised = day_just_typed(31, raise_both_at_crag)
  expect shows(raised, "04:11") and ends(raised, :crag) == (:sluice_up, :sluice_up)

  app = day_typed_and_run(31, raise_both_at_crag + "hw")
  expect shows(app, "04:21") and shows(app, keeper_at_crag) and ends(app, :crag) == (:shut, :shut)
  expect shows(app, "Summit 3") and shows(app, "Water 466 = 485 + springs 3 - spilled 22")
  expect shows(app, "Purse 0/")
}

test "on day 31, he leaves a sluice that's up alone" {
  app = day_typed_and_run(31, "rhhhh lw")
  expect shows(app, "04:37") and app.notice == "" and ends(app, :crag) == (:sluice_up, :shut)
}

test "on day 31, his count starts afresh when she drops a sluice" {
  dropped = day_just_typed(31, raise_both_at_crag + "... ")
  expect shows(dropped, "04:15") and ends(dropped, :crag) == (:sluice_up, :shut)

  app = day_typed_and_run(31, raise_both_at_crag + "...  hw")
  expect shows(app, "04:26") and shows(app, keeper_at_crag) and ends(app, :crag) == (:shut, :shut)
  expect shows(app, "Water 459 = 485 + springs 4 - spilled 30")
}

test "on day 31, he keeps a count for each lock" {
  keys = raise_both_at_crag + "hhhh hhhh "
  first = day_just_typed(31, keys)
  expect shows(first, "04:21") and shows(first, keeper_at_crag)
  expect ends(first, :crag) == (:shut, :shut) and ends(first, :mill) == (:sluice_up, :sluice_up)

  app = day_typed_and_run(31, keys + "hw")
  expect shows(app, "04:31") and shows(app, "The lock-keeper drops the sluices at Mill Lock.")
  expect ends(app, :mill) == (:shut, :shut) and shows(app, "Alder 2") and shows(app, "Summit 3")
}

test "on day 31, news of him doesn't stop a journey" {
  var app = day_just_typed(31, "rhhhhhhhh llll g3")
  expect shows(app, "04:15") and ends(app, :crag) == (:sluice_up, :sluice_up)

  run_until(edit app, "04:24")
  expect not shows(app, keeper_at_crag)

  run_until(edit app, "04:25")
  expect shows(app, keeper_at_crag) and shows(app, "You make for Woolpack.")

  run_until(edit app)
  expect has_arrived(app, :woolpack, "04:50", 0)
}

test "on day 13, he never comes, since the Kestrel's crew drop a sluice first" {
  keys = ".".repeat(20) + raise_both_at_crag
  var app = day_just_typed(13, keys)
  expect shows(app, "04:31") and ends(app, :crag) == (:sluice_up, :sluice_up)

  just_type(edit app, "h")
  idle_until(edit app, "04:36")
  expect ends(app, :crag) == (:sluice_up, :sluice_up)

  idle_until(edit app, "04:37")
  expect ends(app, :crag) == (:sluice_up, :shut)

  waited = day_typed_and_run(13, keys + "hw")
  expect shows(waited, "04:43") and waited.notice == "The Kestrel is holding Crag Lock for you."
}

test "on day 31, he waits while she's at the lock, and acts in the minute that she steps away" {
  var app = day_just_typed(31, raise_both_at_crag + ".".repeat(10) + "llll")
  expect shows(app, "04:25") and app.notice == "" and ends(app, :crag) == (:sluice_up, :sluice_up)

  just_type(edit app, "l")
  expect shows(app, "04:26") and shows(app, keeper_at_crag) and ends(app, :crag) == (:shut, :shut)
}

test "on day 31, he leaves a lock alone while the barge is in it, though she has walked off" {
  var app = day_just_typed(31, "llljllllllll l. lllrhhh h llll ll")
  expect app.game.barge.spot == Site.fell.chamber() and app.game.walker.site() is none

  for _ in 0..60 {
    just_type(edit app, ".")
    expect ends(app, :fell) == (:sluice_up, :sluice_up)
  }
}

test "the help tells of the lock-keeper, and all of it fits" {
  app = day_just_typed(1, "?")
  expect shows(app, "After 10 minutes the lock-keeper")
  for line in words.help().lines() { expect shows(app, line.words().list().join(" ")) }
}

test "on day 31, a job that's dumped is still on offer, and can be loaded again and delivered" {
  var app = day_typed_and_run(31, "3xy".repeat(5))
  expect shows(app, "04:10 Towing: empty") and shows(app, "Press 3: granite to Woolpack 10s")

  type_and_run(edit app, "3gg")
  expect has_arrived(app, :woolpack, "04:43", 10)
}

test "on day 13, a job that's delivered gives way to a new one" {
  var app = day_typed_and_run(13, "1gg")
  expect app.game.mooring() == :millbrook and shows(app, "04:47 Towing: empty")
  expect shows(app, "You deliver the whetstones")

  type_and_run(edit app, "g2")
  expect shows(app, "05:27 Towing") and shows(app, "Press 1: whetstones to Woolpack 3s")
}

// She loads granite, raises both sluices of Crag Lock, and takes up the rope again.
const draining_the_summit = "3hhhh hhrhh llr"

test "on day 31, a journey ends at once rather than wait for water that she's letting drain" {
  var app = day_typed_and_run(31, draining_the_summit + "...g1")
  expect shows(app, "Too little water in Summit for Crag Lock. Go on? (y/n)")

  type_and_run(edit app, "y")
  expect shows(app, "04:18 Towing") and shows(app, "Summit!3")
  expect ends(app, :crag) == (:sluice_up, :sluice_up)
  expect shows(app, "The journey ends. Both sluices are up at Crag Lock.")
}

test "on day 31, she still waits at a lock that's letting water down to the barge" {
  var app = day_typed_and_run(31, "3hhhh h. hhhlll hhh l. hhhhhr hhhh lllllllll lll hhhh rg2")
  just_type(edit app, "y")
  expect shows(app, "04:55 Towing") and ends(app, :crag) == (:sluice_up, :sluice_up)
  expect app.game.walker.site() == :crag
  expect shows(app, "Bound for Quarry, you wait for water in Alder.")

  run_until(edit app, "04:57")
  expect shows(app, "04:57 Towing") and shows(app, "The barge floats again.")
}

test "on day 0, she isn't advised to dump the cargo in a dry stretch, though she still may" {
  round = "hhhh hhhh wwllllllll llll w"
  var app = day_typed_and_run(0, "1rhhhh hhhh ww" + [round, round, round].join("hhhh") + "ll")
  expect shows(app, "06:48") and shows(app, "Summit!0")
  expect shows(app, "Aground. Wait for water (w).")

  type_and_run(edit app, "xy")
  expect shows(app, "You tip the whetstones overboard.") and app.game.cargo is none
}

test "on day 31, she's advised to dump the cargo in a stretch that just floats the empty barge" {
  var app = day_typed_and_run(31, draining_the_summit + ".".repeat(33))
  expect shows(app, "04:48") and shows(app, "Summit!1")
  expect shows(app, "Aground. Wait for water (w), or dump the cargo (x).")

  type_and_run(edit app, "xy")
  expect shows(app, "The barge floats again.")
}

// Shift+→, Ctrl+→, Ctrl+A and Shift+Tab.
const modified_keys = ["\x1b[1;2C", "\x1b[1;5C", "\x01", "\x1b[Z"]

test "on day 31, a key that's held with Shift or Ctrl stops a journey, and does no more" {
  var app = day_just_typed(31, "3gg")
  run_until(edit app, "04:05")
  var window = Window.new(app)
  window.send(each(modified_keys))
  window.tick(40)  // That's longer than the journey would have taken.
  expect window.app.mode is :playing and shows(window.app, "04:05 Towing")
  expect_same(window.app, app)
}

test "such a key also ends a wait, and closes the help and the list of wharves" {
  expect screen_after(each("w", "?", "g") + each(modified_keys), 3) == screen_after("")
}

test "Ctrl+Y isn't y, but it ends the question" {
  expect screen_after("1x\x19") == screen_after("1")
}

// Returns a day in each of the interface's modes, and one at dusk.
fn in_every_mode() -> List<Window> {
  typed = ["", "w", "?", "q", "1x", "1g", "3gg", ".".repeat(18 * 60)].map(
    keys => day_just_typed(31, keys)
  )
  (typed + [asked_about_pit_lock(), day_typed_and_run(1, "3gg3ggyy")]).map(app => Window.new(app))
}

// Returns the screen after one key, or none if that quits.
fn screen_at_key(take window: Window, key: Key, mods: Mods) -> Text? {
  window.send_key(key, mods)
  if window.has_quit() { none } else { window.screen }
}

test "in every mode, a key with any modifier does just what a key with no use does" {
  set_time_limit(120s)
  letters = "hljk r123x.wg?qyna".chars.map(letter => Key.char(letter))
  keys = letters + [:left, :right, :up, :down, :enter, :tab, :delete, :function(1)]
  for window in in_every_mode() {
    unused = screen_at_key(window, :char('z'), :plain) else panic("z quit")
    for mods in Mods.all.filter(held => held is not :plain) {
      for key in keys { expect screen_at_key(window, key, mods) == unused }
    }
  }
}

test "in every mode, Ctrl+C quits" {
  for window in in_every_mode() { expect screen_at_key(window, :char('c'), :ctrl) is none }
}

test "on day 157, a journey that waited for several things names the one that took longest" {
  app = day_typed_and_run(157, "3gg3gg")
  expect shows(app, "05:43 Towing")
  expect shows(app, "The journey ends after 30 minutes of waiting, 18 of them for water in Summit.")
}

test "on day 348, a journey that waited for one thing names just that" {
  app = day_typed_and_run(348, "1gg3gg")
  expect shows(app, "05:40 Towing")
  expect shows(app, "After 30 minutes, the journey ends for want of water in Summit.")
}
