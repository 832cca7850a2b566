// A journey: the way there, the other boats on it, and how it ends.
import random
import ../app { App }
import ../atlas { Site, Spot, Wharf }
import ../journey
import ../words
import ./driver {
  Window, dawn, day_just_typed, day_typed_and_run, ends, expect_same, has_arrived, just_type,
  run_until, screen_after, shows, type_and_run, water_under,
}
import ./openings { aground_in_alder, draining_the_summit }

// **The way there.**

test "the first delivery in README.md runs as shown" {
  var window = Window.new(App.new(31))
  window.send(" ")
  for text in ["04:00", "Press 3: granite to Woolpack", "Summit 5"] {
    expect window.screen.contains(text)
  }

  window.send("3")
  expect window.screen.contains("You load granite for Woolpack.")

  window.send("gg")
  expect window.screen.contains("You make for Woolpack. Any key stops you.")

  window.tick(40)
  for text in [
    "04:33",
    "You deliver the granite, and earn 10 shillings.",
    "Purse 10/170s",
    "Summit 4",
  ] {
    expect window.screen.contains(text)
  }

  expect window.screen.count("Press ") == 3
}

test "on day 31, a journey to Woolpack leaves the day just as her own keys would" {
  var app = day_just_typed(31, "3gg")
  expect shows(app, "04:01") and shows(app, "You make for Woolpack.")
  expect shows(app, "You load granite for Woolpack.")

  run_until(edit app)
  expect has_arrived(app, :woolpack, "04:33", 10) and shows(app, "You deliver the granite")
  expect_same(app, day_just_typed(31, "3llljllllllll l. llhh lll h. llll"))
}

test "on day 31, she goes back for a barge that she has left tied up" {
  var app = day_just_typed(31, "rlllllg3")
  run_until(edit app, "04:11")
  expect app.game.walker == Wharf.quarry.spot() and shows(app, "04:11 Tied up")

  run_until(edit app, "04:12")
  expect shows(app, "04:12 Towing")

  run_until(edit app)
  expect has_arrived(app, :woolpack, "04:44", 0)
}

test "on day 5, she ties up to drop the far sluice of Pit Lock" {
  var app = day_just_typed(5, "1gg")
  run_until(edit app, "05:03")
  expect shows(app, "05:03 Towing") and app.game.canal.lock(:pit).top is :sluice_up

  run_until(edit app, "05:04")
  expect shows(app, "05:04 Tied up")

  run_until(edit app, "05:15")
  expect shows(app, "05:15 Tied up")

  run_until(edit app, "05:16")
  expect shows(app, "05:16 Towing") and app.game.canal.lock(:pit).is_open(:bottom)

  run_until(edit app)
  expect has_arrived(app, :colliery, "05:33", 8)
}

test "a journey runs at the pace of a wait" {
  expect screen_after("w", 5).contains("04:05") and screen_after("g3", 5).contains("04:05")
}

test "the screen says that she's waiting for the level" {
  var app = day_just_typed(31, "3gg")
  run_until(edit app, "04:15")
  expect shows(app, "Bound for Woolpack, you wait for Fell Lock to come level.")
}

test "any journey leaves the day and its news as some key would have, minute for minute" (
  seed: u32,
  digit: u8,
) {
  var app = day_just_typed(seed, "3g{digit % 5 + 1}")
  var by_hand = day_just_typed(seed, "3")
  while app.mode is :traveling(_) {
    app.keep_traveling()
    by_hand = "hlj r.".chars
        .map(key => {
          var trial = by_hand
          just_type(edit trial, "{key}")
          trial
        })
        .first_where(
          each => each.game.minute == app.game.minute
            and each.game.walker == app.game.walker
            and each.game.is_towing == app.game.is_towing
            and each.game.canal == app.game.canal
        )
      else panic("no key does that")
    expect_same(app, by_hand)
    if app.mode is :confirming(_) { just_type(edit app, "y") }
  }
}

test "whatever keys come between its minutes, a journey panics at nothing and cuts nothing off" (
  seed: u32,
) {
  keys = ["gg", "gg", "g1", "g4", "g5", "y", "y", "y", "g", "3", "r", " ", "ll", "hh"]
  var app = dawn(seed), rng = random.new(seed)
  while not app.game.is_over() {
    just_type(edit app, keys[rng.below(keys.size)])
    for _ in 0..rng.below(60) { app.keep_traveling() }
    expect not Window.new(app).screen.contains("…")
  }
}

// **Other boats.**

test "on day 0, she keeps back from Bottom Lock while the Otter is in it" {
  var app = day_just_typed(0, "1gg")
  short_of_it = Spot { line: :main, at: 52 }
  for time in ["04:57", "04:58", "04:59", "05:00", "05:01"] {
    run_until(edit app, time)
    expect app.game.walker == short_of_it and water_under(app, :otter) == :chamber(:bottom)
    expect shows(app, "Bound for Saltby, you wait for the Otter to clear Bottom Lock.")
  }

  run_until(edit app, "05:02")
  expect app.game.walker == short_of_it

  run_until(edit app, "05:03")
  expect app.game.walker == Site.bottom.spot(:top, :sluice)

  run_until(edit app)
  expect has_arrived(app, :saltby, "05:21", 8)
}

test "on day 75, she keeps Pit Lock open for the Otter, and is tipped" {
  var app = day_just_typed(75, "1gg")
  for time in ["05:07", "05:08"] {
    run_until(edit app, time)
    expect app.game.walker == Site.pit.spot(:bottom, :gate)
    expect shows(app, "you wait for the Otter to share Pit Lock.")
  }

  run_until(edit app, "05:09")
  expect shows(app, "The Otter slides in beside you.") and shows(app, "You make for Colliery.")

  run_until(edit app, "05:17")
  expect app.game.news == [:met(:thanks(:otter))] and shows(app, "crew toss you 3 shillings.")

  run_until(edit app)
  expect has_arrived(app, :colliery, "05:22", 11)
}

// **How it ends.**

test "a journey to the wharf that she's at is over at once, even if she's tied up" {
  keys = each("", "r")
  expect screen_after(keys + "g2", 3) == screen_after(keys)
}

test "any key ends a journey, and then does what it usually does" {
  key = each("l", "h", " ", "r", "1", ".", "?", "q", "g", "y", "w")
  expect screen_after("g3" + key, 3) == screen_after(key, 3)
}

test "a journey ends at dusk" {
  var app = day_just_typed(31, ".".repeat(18 * 60 - 5) + "g5")
  run_until(edit app)
  expect app.mode is :playing and shows(app, "That was day 31.")
}

test "aground, she waits for 30 minutes, and then says why the journey ends" {
  var app = day_just_typed(1, "3r" + "h".repeat(8) + " llll llll" + "g3")
  while not app.game.barge.is_aground(app.game.canal) { app.keep_traveling() }
  app.keep_traveling()
  expect shows(app, "Bound for Woolpack, you wait for water in Summit.")

  var minutes = 0, walker = app.game.walker
  just_type(edit app, "g3")
  while app.mode is :traveling(_) {
    app.keep_traveling()
    minutes += 1
  }

  expect minutes == 30 and app.game.walker == walker
  expect shows(app, "After 30 minutes, the journey ends for want of water in Summit.")

  just_type(edit app, ".")
  expect not shows(app, "the journey ends")
}

test "on day 348, a journey that waited for one thing names just that" {
  app = day_typed_and_run(348, "1gg3gg")
  expect shows(app, "05:40 Towing")
  expect shows(app, "After 30 minutes, the journey ends for want of water in Summit.")
}

test "on day 157, a journey that waited for several things names the one that took longest" {
  app = day_typed_and_run(157, "3gg3gg")
  expect shows(app, "05:43 Towing")
  expect shows(app, "The journey ends after 30 minutes of waiting, 18 of them for water in Summit.")
}

test "on day 31, a journey ends at once rather than wait for water that she's letting drain" {
  var app = day_typed_and_run(31, draining_the_summit + "...g1")
  expect shows(app, "Too little water in Summit for Crag Lock. Go on? (y/n)")

  type_and_run(edit app, "y")
  expect shows(app, "04:18 Towing") and shows(app, "Summit!3")
  expect ends(app, :crag) == (:sluice_up, :sluice_up)
  expect shows(app, "The journey ends. Both sluices are up at Crag Lock.")
}

test "on day 31, she still waits at a lock that's letting water down to the barge" {
  var app = day_typed_and_run(31, aground_in_alder + "g2")
  just_type(edit app, "y")
  expect shows(app, "04:55 Towing") and ends(app, :crag) == (:sluice_up, :sluice_up)
  expect app.game.walker.site() == :crag
  expect shows(app, "Bound for Quarry, you wait for water in Alder.")

  run_until(edit app, "04:57")
  expect shows(app, "04:57 Towing") and shows(app, "The barge floats again.")
}

test "all that a journey says is shown whole" (
  goal: Wharf,
  delay: journey.Delay,
  reason: journey.Halt,
) {
  expect words.progress(goal, :wait(delay)).char_count() < 80

  var app = dawn(1)
  app.messages.on_halt(reason)
  expect shows(app, words.halt(reason))
}
