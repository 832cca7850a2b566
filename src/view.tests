import random
import ./atlas { Direction, Site, Spot }
import ./lock { End }
import ./play/driver {
  Window, close_help, dawn, day_just_typed, day_typed_and_run, ends, expect_same, has_arrived,
  idle_until, just_type, left, right, run_until, screen_after, shows, type_and_run, up, water_under,
}
import ./play/openings {
  asked_about_pit_lock, at_dusk, draining_the_summit, pit_lock_question, to_fell_lock,
}
import ./walking

test "each step takes a minute, and a refusal takes none" {
  expect screen_after("").contains("04:00")
  expect screen_after(right + "h.").contains("04:03")
  expect screen_after(" ").contains("04:00") and screen_after(" ").contains("no gate or sluice")
}

test "the letters walk and turn as the arrows do, and Enter works gear as Space does" {
  expect screen_after("lllkll") == screen_after(right.repeat(3) + up + right.repeat(2))
  expect screen_after("llljh") == screen_after(right.repeat(3) + up + left)
  expect screen_after("lll\x1b[B") == screen_after(right.repeat(3) + up)
  expect screen_after(to_fell_lock + "\r") == screen_after(to_fell_lock + " ")
}

test "a junction says where it leads" {
  expect screen_after(right.repeat(3)).contains("turns onto the Woolpack Arm")
  expect screen_after(right.repeat(3) + up + left).contains("A junction")
}

test "a lock shows its levels, and what filling it would cost" {
  screen = screen_after(to_fell_lock)
  expect screen.contains("Levels: Summit 17 │ chamber 13 │ Woolpack 13")
  expect screen.contains("spends 6 units, and leaves Summit 4 deep")
}

test "a gate opens once the sluice has done its work" {
  expect screen_after(to_fell_lock + right + " ").contains("The water holds the gate shut")
  expect screen_after(to_fell_lock + " " + right + ".. ").contains("Space shuts the top gate")
}

test "a wait runs until the water is level" {
  screen = screen_after(to_fell_lock + " " + right + "w", 50)
  expect screen.contains("04:15") and screen.contains("Space opens the top gate")
}

test "a wait in which nothing happens ends after half an hour, or at a key" {
  expect screen_after("w", 50).contains("04:30")
  expect screen_after("w.", 50).contains("04:01")
}

test "news stays up for a few steps" {
  expect screen_after("1" + right.repeat(3)).contains("You load whetstones")
  expect not screen_after("1" + right.repeat(9)).contains("You load whetstones")
}

test "the help fits, and the key that closes it does nothing else" {
  screen = screen_after("?")
  expect screen.contains("Earn 170 shillings by dusk at 22:00") and screen.contains("Press any key")
  expect not screen.contains("…") and screen_after("?l").contains("04:00")
}

test "dumping the cargo and quitting both ask first" {
  expect screen_after("1xn").contains("whetstones for") and screen_after("1xy").contains("empty")

  var window = Window.new(App.new(1))
  window.send(close_help + "qn")
  expect not window.has_quit()

  window.send("qy")
  expect window.has_quit()
}

test "dusk brings the reckoning, and n starts the next day" {
  var window = Window.new(at_dusk(1))
  window.send(right + " w")
  expect window.screen.contains("You're 170 shillings short")

  window.send("n")
  expect window.screen.contains("04:00") and window.app.seed == 2
}

test "a small window says so" {
  expect Window.new(App.new(1), (79, 24)).screen.contains("needs a window of 80 by 24")
}

test "whatever keys are pressed, nothing panics or is cut off" (seed: u32, runs: List<(u8, u8)>) {
  keys = [left, right, right, up, " ", " ", "r", ".", "1", "3", "x", "y", "?"]
  var window = Window.new(App.new(seed))
  for (choice, count) in runs.first_items(30) {
    window.send(keys[choice % keys.size].repeat(count % 7 + 1))
    expect not window.screen.contains("…")
  }
}

test "gear that can't move yet says what's in the way" {
  in_the_lock = to_fell_lock + " " + right + ".. " + right.repeat(3)
  expect screen_after(in_the_lock).contains("Shut the gate at the other end first")
  expect screen_after(in_the_lock + right).contains("Open it, or tie up")
  expect screen_after(to_fell_lock + "r " + right.repeat(3))
    .contains("Drop the sluice at the other end")
}

test "the purse on the screen has both her fares and her tips" {
  day = walking.after_a_tip_and_a_fare()
  window = Window.new(App { seed: 1, game: day, mode: :playing })
  expect window.screen.contains("Purse {day.fares + 3 * day.locks_shared}/170s")
}

test "a delivery doesn't cut off the news that a crew are holding a lock" {
  var day = Game.new(9)
  walking.tow(edit day, Wharf.woolpack.spot())
  day.play(:load(:light))
  walking.tow(edit day, Spot { line: :main, at: 23 })
  while day.minute < 76 { day.play(:wait) }

  var window = Window.new(App { seed: 9, game: day, mode: :playing })
  window.send(left)
  expect window.screen.contains("You deliver the fleeces") and window.screen.contains("for you.")
}

test "the reckoning of the last day still says how to quit" {
  expect Window.new(at_dusk(u32.max_value())).screen.contains("or q to quit.")
}

// A minute has room for her cargo, one thing from each of the four crews, a grounding, and two
// locks for the lock-keeper: one that has just come due, and one that she has just left.
type News = List<game.Event> where it.size <= 8

test "all of a minute's news is shown" (news: News) {
  notice = news.map(event => words.event(event)).join(" ")
  expect shows(App { ..App.new(1), mode: :playing, notice }, notice)
}

test "all of any day's reckoning is shown" (seed: u32) {
  app = at_dusk(seed)
  for line in words.reckoning(app.game, seed) { expect shows(app, line) }
}

test "she can't load or walk while the window is too small to show it" {
  var window = Window.new(App.new(1), (79, 24))
  window.send(close_help + "3" + right.repeat(3))
  expect window.app.game.minute == 0 and window.app.game.cargo is none
}

test "nothing happens while the window is too small, and play goes on once it isn't" (
  keys: Text,
  is_narrow: Bool,
) {
  var window = Window.new(App.new(1))
  window.send(close_help + each("", "w", "?", "q", "1x", "g", "g3"))
  screen = window.screen

  window.resize(if is_narrow { (79, 24) } else { (80, 23) })
  window.send(keys.replace("\x03", ""))  // Ctrl-C still quits.
  window.tick(3)
  window.resize((80, 24))
  expect window.screen == screen and not window.has_quit()

  minute = window.app.game.minute
  window.send("n.")
  expect window.app.game.minute == minute + 1
}

test "Ctrl-C quits from a small window, as it says" {
  var window = Window.new(App.new(1), (79, 24))
  window.send("\x03")
  expect window.has_quit()
}

fn is_allowed(take day: Game, command: Command) -> Bool {
  day.play(command) catch _ { return false }
  true
}

test "wherever she wanders, a key that she's offered isn't refused" (seed: u32, is_drained: Bool) {
  var day = Game.new(seed), rng = random.new(seed)
  if is_drained {
    day.play(:rope)
    for site in [Site.mill, :crag] {
      for end in End.all {
        walking.work(edit day, site, end, :sluice) catch :jammed(_) {}
      }
    }
  }

  commands = Direction.all.map(way => Command.walk(way)) + [:work, :rope, :load(:heavy), :jettison]
  while day.minute < game.day_length - 5 {
    command = commands[rng.below(commands.size)]
    for _ in 0..=rng.below(5) {
      day.play(command) catch _ {}
    }

    advice = words.surroundings(day).join("\n")
    if advice.contains("Space") { expect is_allowed(day, :work) }
    if advice.contains("(x)") { expect is_allowed(day, :jettison) }
    expect advice.contains("Press 1") == is_allowed(day, :load(:light))

    var app = App { seed, game: day, mode: :playing }
    press_in_play(edit app, :char('x'))
    expect (app.mode is :confirming(:jettison)) == is_allowed(day, :jettison)
  }
}

test "on day 31, g lists the wharves with their locks and times, and takes no time" {
  app = day_just_typed(31, "g")
  expect shows(app, "04:00 Towing") and not shows(app, "◆")
  for line in [
    "1 Millbrook 2 locks 04:50",
    "2 Quarry 0 locks 04:00",
    "3 Woolpack 1 lock 04:34",
    "4 Colliery 3 locks 05:27",
    "5 Saltby 3 locks 05:24",
  ] {
    expect shows(app, line)
  }
}

test "on day 31, the list gives 22:00 as a time, and anything later as after dusk" {
  var app = dawn(31)
  idle_until(edit app, "21:10")
  just_type(edit app, "g")
  expect shows(app, "1 Millbrook 2 locks 22:00")
  expect shows(app, "4 Colliery 3 locks after dusk") and shows(app, "5 Saltby 3 locks after dusk")
  expect shows(day_just_typed(31, ".".repeat(17 * 60 + 11) + "g"), "1 Millbrook 2 locks after dusk")
}

test "the list marks the cargo's wharf, and leaves the chart in sight" {
  app = day_just_typed(31, "3g")
  expect shows(app, "◆ 3 Woolpack") and shows(app, "Millbrook 5") and shows(app, "Woolpack 5")
  expect words.destinations(app.game).count(line => line.contains("◆")) == 1
}

test "the list counts locks from the barge, even one that it's in, and steps from where she stands" {
  expect shows(day_just_typed(31, "rllljlllllllllllllllg"), "3 Woolpack 1 lock 04:35")

  in_fell_lock = day_just_typed(31, "llljllllllll l. llg")
  expect shows(in_fell_lock, "2 Quarry 1 lock 04:48")
    and shows(in_fell_lock, "Woolpack 1 lock 04:37")
}

test "any other key just closes the list" {
  expect screen_after("g" + each("l", "g", "0", "6", "q", "w", "?", ".", left), 3)
    == screen_after("")
}

test "the help and the key line name g" {
  expect shows(day_just_typed(1, "?"), "g go to a wharf") and shows(dawn(1), "g go Space work")
}

test "on day 31, a journey to Woolpack leaves the day just as her own keys would" {
  var app = day_just_typed(31, "3gg")
  expect shows(app, "04:01") and shows(app, "You make for Woolpack.")
  expect shows(app, "You load granite for Woolpack.")

  run_until(edit app)
  expect has_arrived(app, :woolpack, "04:33", 10) and shows(app, "You deliver the granite")
  expect_same(app, day_just_typed(31, "3llljllllllll l. llhh lll h. llll"))
}

test "on day 31, she goes back for a barge that she has left tied up" {
  var app = day_just_typed(31, "rlllllg3")
  run_until(edit app, "04:11")
  expect app.game.walker == Wharf.quarry.spot() and shows(app, "04:11 Tied up")

  run_until(edit app, "04:12")
  expect shows(app, "04:12 Towing")

  run_until(edit app)
  expect has_arrived(app, :woolpack, "04:44", 0)
}

test "on day 5, she ties up to drop the far sluice of Pit Lock" {
  var app = day_just_typed(5, "1gg")
  run_until(edit app, "05:03")
  expect shows(app, "05:03 Towing") and app.game.canal.lock(:pit).top is :sluice_up

  run_until(edit app, "05:04")
  expect shows(app, "05:04 Tied up")

  run_until(edit app, "05:15")
  expect shows(app, "05:15 Tied up")

  run_until(edit app, "05:16")
  expect shows(app, "05:16 Towing") and app.game.canal.lock(:pit).is_open(:bottom)

  run_until(edit app)
  expect has_arrived(app, :colliery, "05:33", 8)
}

test "each digit starts a journey to the wharf that's listed beside it" {
  (digit, title) = each((1, "Millbrook"), (3, "Woolpack"), (4, "Colliery"), (5, "Saltby"))
  expect screen_after("1g{digit}").contains("You make for {title}.")
  expect screen_after("lg2").contains("You make for Quarry.")
}

test "a journey to the wharf that she's at is over at once, even if she's tied up" {
  keys = each("", "r")
  expect screen_after(keys + "g2", 3) == screen_after(keys)
}

test "a journey runs at the pace of a wait" {
  expect screen_after("w", 5).contains("04:05") and screen_after("g3", 5).contains("04:05")
}

test "any key ends a journey, and then does what it usually does" {
  key = each("l", "h", " ", "r", "1", ".", "?", "q", "g", "y", "w")
  expect screen_after("g3" + key, 3) == screen_after(key, 3)
}

test "the screen says that she's waiting for the level" {
  var app = day_just_typed(31, "3gg")
  run_until(edit app, "04:15")
  expect shows(app, "Bound for Woolpack, you wait for Fell Lock to come level.")
}

test "a journey ends at dusk" {
  var app = day_just_typed(31, ".".repeat(18 * 60 - 5) + "g5")
  run_until(edit app)
  expect app.mode is :playing and shows(app, "That was day 31.")
}

test "aground, she waits for 30 minutes, and then says why the journey ends" {
  var app = day_just_typed(1, "3r" + "h".repeat(8) + " llll llll" + "g3")
  while not app.game.barge.is_aground(app.game.canal) { app.keep_traveling() }
  app.keep_traveling()
  expect shows(app, "Bound for Woolpack, you wait for water in Summit.")

  var minutes = 0, walker = app.game.walker
  just_type(edit app, "g3")
  while app.mode is :traveling(_) {
    app.keep_traveling()
    minutes += 1
  }

  expect minutes == 30 and app.game.walker == walker
  expect shows(app, "After 30 minutes, the journey ends for want of water in Summit.")

  just_type(edit app, ".")
  expect not shows(app, "the journey ends")
}

test "on day 0, she keeps back from Bottom Lock while the Otter is in it" {
  var app = day_just_typed(0, "1gg")
  short_of_it = Spot { line: :main, at: 52 }
  for time in ["04:57", "04:58", "04:59", "05:00", "05:01"] {
    run_until(edit app, time)
    expect app.game.walker == short_of_it and water_under(app, :otter) == :chamber(:bottom)
    expect shows(app, "Bound for Saltby, you wait for the Otter to clear Bottom Lock.")
  }

  run_until(edit app, "05:02")
  expect app.game.walker == short_of_it

  run_until(edit app, "05:03")
  expect app.game.walker == Site.bottom.spot(:top, :sluice)

  run_until(edit app)
  expect has_arrived(app, :saltby, "05:21", 8)
}

test "on day 75, she keeps Pit Lock open for the Otter, and is tipped" {
  var app = day_just_typed(75, "1gg")
  for time in ["05:07", "05:08"] {
    run_until(edit app, time)
    expect app.game.walker == Site.pit.spot(:bottom, :gate)
    expect shows(app, "you wait for the Otter to share Pit Lock.")
  }

  run_until(edit app, "05:09")
  expect shows(app, "The Otter slides in beside you.") and shows(app, "You make for Colliery.")

  run_until(edit app, "05:17")
  expect app.game.news == [:met(:thanks(:otter))] and shows(app, "crew toss you 3 shillings.")

  run_until(edit app)
  expect has_arrived(app, :colliery, "05:22", 11)
}

test "on day 42, any key but y just ends the journey, and a new one asks again" {
  var app = asked_about_pit_lock()
  just_type(edit app, each("n", "l", ".", "g", "q", "w", "Y"))
  expect app.mode is :playing and shows(app, "05:00 Towing") and not shows(app, "Go on?")

  just_type(edit app, "gg")
  expect shows(app, "05:00 Towing") and shows(app, pit_lock_question)
}

test "on day 42, y holds only for that journey" {
  var app = asked_about_pit_lock()
  just_type(edit app, "y")
  run_until(edit app, "05:02")
  just_type(edit app, "gg")
  expect shows(app, "05:02 Towing") and shows(app, pit_lock_question)
}

test "on day 42, time stops while she's asking" {
  var window = Window.new(asked_about_pit_lock())
  for _ in 0..3 {
    expect window.screen.contains("05:00")
    window.tick(1)
  }
}

test "on day 42, after y she takes Pit Lock, and waits in it for water" {
  var app = asked_about_pit_lock()
  just_type(edit app, "y")
  for minute in 15..30 {
    run_until(edit app, "05:{minute}")
    expect app.game.barge.spot.water() == :chamber(:pit)
    expect shows(app, "Bound for Colliery, you wait for water in Colliery.")
  }

  run_until(edit app, "05:30")
  expect shows(app, "You make for Colliery.")

  run_until(edit app)
  expect has_arrived(app, :colliery, "05:34", 26)
}

test "on day 1, she asks about each lock in turn, and gives up in Crag Lock for want of water" {
  var app = day_just_typed(1, "3gg")
  run_until(edit app)
  expect has_arrived(app, :millbrook, "04:47", 15)

  just_type(edit app, "3gg")
  run_until(edit app)
  expect shows(app, "04:51 Towing") and shows(app, "Too little water in Alder for Mill Lock.")

  just_type(edit app, "y")
  run_until(edit app)
  expect shows(app, "05:10 Towing") and shows(app, "Too little water in Summit for Crag Lock.")

  just_type(edit app, "y")
  run_until(edit app, "05:24")
  expect shows(app, "You make for")

  run_until(edit app, "05:25")
  expect shows(app, "you wait for water in Summit.")

  run_until(edit app)
  expect shows(app, "05:55 Towing") and shows(app, "the journey ends for want of water in Summit.")
  expect app.game.barge.spot.water() == :chamber(:crag) and shows(app, "Purse 15/")
}

test "whatever keys come between its minutes, a journey panics at nothing and cuts nothing off" (
  seed: u32,
) {
  keys = ["gg", "gg", "g1", "g4", "g5", "y", "y", "y", "g", "3", "r", " ", "ll", "hh"]
  var app = dawn(seed), rng = random.new(seed)
  while not app.game.is_over() {
    just_type(edit app, keys[rng.below(keys.size)])
    for _ in 0..rng.below(60) { app.keep_traveling() }
    expect not Window.new(app).screen.contains("…")
  }
}

test "any journey leaves the day and its news as some key would have, minute for minute" (
  seed: u32,
  digit: u8,
) {
  var app = day_just_typed(seed, "3g{digit % 5 + 1}")
  var by_hand = day_just_typed(seed, "3")
  while app.mode is :traveling(_) {
    app.keep_traveling()
    by_hand = "hlj r.".chars
        .map(key => {
          var trial = by_hand
          just_type(edit trial, "{key}")
          trial
        })
        .first_where(
          each => each.game.minute == app.game.minute
            and each.game.walker == app.game.walker
            and each.game.is_towing == app.game.is_towing
            and each.game.canal == app.game.canal
        )
      else panic("no key does that")
    expect_same(app, by_hand)
    if app.mode is :confirming(_) { just_type(edit app, "y") }
  }
}

test "all that a journey says is shown whole" (
  goal: Wharf,
  delay: journey.Delay,
  reason: journey.Halt,
) {
  expect words.progress(goal, :wait(delay)).char_count() < 80
  expect shows(App { ..App.new(1), mode: :halted(reason) }, words.halt(reason))
}

test "on day 31, a journey ends at once rather than wait for water that she's letting drain" {
  var app = day_typed_and_run(31, draining_the_summit + "...g1")
  expect shows(app, "Too little water in Summit for Crag Lock. Go on? (y/n)")

  type_and_run(edit app, "y")
  expect shows(app, "04:18 Towing") and shows(app, "Summit!3")
  expect ends(app, :crag) == (:sluice_up, :sluice_up)
  expect shows(app, "The journey ends. Both sluices are up at Crag Lock.")
}

test "on day 31, she still waits at a lock that's letting water down to the barge" {
  var app = day_typed_and_run(31, "3hhhh h. hhhlll hhh l. hhhhhr hhhh lllllllll lll hhhh rg2")
  just_type(edit app, "y")
  expect shows(app, "04:55 Towing") and ends(app, :crag) == (:sluice_up, :sluice_up)
  expect app.game.walker.site() == :crag
  expect shows(app, "Bound for Quarry, you wait for water in Alder.")

  run_until(edit app, "04:57")
  expect shows(app, "04:57 Towing") and shows(app, "The barge floats again.")
}

// Shift+→, Ctrl+→, Ctrl+A and Shift+Tab.
const modified_keys = ["\x1b[1;2C", "\x1b[1;5C", "\x01", "\x1b[Z"]

test "on day 31, a key that's held with Shift or Ctrl stops a journey, and does no more" {
  var app = day_just_typed(31, "3gg")
  run_until(edit app, "04:05")
  var window = Window.new(app)
  window.send(each(modified_keys))
  window.tick(40)  // That's longer than the journey would have taken.
  expect window.app.mode is :playing and shows(window.app, "04:05 Towing")
  expect_same(window.app, app)
}

test "such a key also ends a wait, and closes the help and the list of wharves" {
  expect screen_after(each("w", "?", "g") + each(modified_keys), 3) == screen_after("")
}

test "Ctrl+Y isn't y, but it ends the question" {
  expect screen_after("1x\x19") == screen_after("1")
}

// Returns a day in each of the interface's modes, and one at dusk.
fn in_every_mode() -> List<Window> {
  typed = ["", "w", "?", "q", "1x", "1g", "3gg", ".".repeat(18 * 60)].map(
    keys => day_just_typed(31, keys)
  )
  (typed + [asked_about_pit_lock(), day_typed_and_run(1, "3gg3ggyy")]).map(app => Window.new(app))
}

// Returns the screen after one key, or none if that quits.
fn screen_at_key(take window: Window, key: Key, mods: Mods) -> Text? {
  window.send_key(key, mods)
  if window.has_quit() { none } else { window.screen }
}

test "in every mode, a key with any modifier does just what a key with no use does" {
  set_time_limit(120s)
  letters = "hljk r123x.wg?qyna".chars.map(letter => Key.char(letter))
  keys = letters + [:left, :right, :up, :down, :enter, :tab, :delete, :function(1)]
  for window in in_every_mode() {
    unused = screen_at_key(window, :char('z'), :plain) else panic("z quit")
    for mods in Mods.all.filter(held => held is not :plain) {
      for key in keys { expect screen_at_key(window, key, mods) == unused }
    }
  }
}

test "in every mode, Ctrl+C quits" {
  for window in in_every_mode() { expect screen_at_key(window, :char('c'), :ctrl) is none }
}

test "on day 157, a journey that waited for several things names the one that took longest" {
  app = day_typed_and_run(157, "3gg3gg")
  expect shows(app, "05:43 Towing")
  expect shows(app, "The journey ends after 30 minutes of waiting, 18 of them for water in Summit.")
}

test "on day 348, a journey that waited for one thing names just that" {
  app = day_typed_and_run(348, "1gg3gg")
  expect shows(app, "05:40 Towing")
  expect shows(app, "After 30 minutes, the journey ends for want of water in Summit.")
}
