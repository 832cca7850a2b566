// The question that a journey asks before a lock that has too little water.
import ./driver { Window, day_just_typed, has_arrived, just_type, run_until, shows, up }
import ./openings { asked_about_pit_lock, pit_lock_question }

test "on day 42, any key but y just ends the journey, and a new one asks again" {
  var app = asked_about_pit_lock()
  just_type(edit app, each("n", "l", ".", "g", "q", "w", "Y"))
  expect app.mode is :playing and shows(app, "05:00 Towing") and not shows(app, "Go on?")

  just_type(edit app, "gg")
  expect shows(app, "05:00 Towing") and shows(app, pit_lock_question)
}

test "on day 42, y holds only for that journey" {
  var app = asked_about_pit_lock()
  just_type(edit app, "y")
  run_until(edit app, "05:02")
  just_type(edit app, "gg")
  expect shows(app, "05:02 Towing") and shows(app, pit_lock_question)
}

test "on day 42, time stops while she's asking" {
  var window = Window.new(asked_about_pit_lock())
  for _ in 0..3 {
    expect window.screen.contains("05:00")
    window.tick(1)
  }
}

test "on day 42, after y she takes Pit Lock, and waits in it for water" {
  var app = asked_about_pit_lock()
  just_type(edit app, "y")
  for minute in 15..30 {
    run_until(edit app, "05:{minute}")
    expect app.game.barge.spot.water() == :chamber(:pit)
    expect shows(app, "Bound for Colliery, you wait for water in Colliery.")
  }

  run_until(edit app, "05:30")
  expect shows(app, "You make for Colliery.")

  run_until(edit app)
  expect has_arrived(app, :colliery, "05:34", 26)
}

test "on day 1, she asks about each lock in turn, and gives up in Crag Lock for want of water" {
  var app = day_just_typed(1, "3gg")
  run_until(edit app)
  expect has_arrived(app, :millbrook, "04:47", 15)

  just_type(edit app, "3gg")
  run_until(edit app)
  expect shows(app, "04:51 Towing") and shows(app, "Too little water in Alder for Mill Lock.")

  just_type(edit app, "y")
  run_until(edit app)
  expect shows(app, "05:10 Towing") and shows(app, "Too little water in Summit for Crag Lock.")

  just_type(edit app, "y")
  run_until(edit app, "05:24")
  expect shows(app, "You make for")

  run_until(edit app, "05:25")
  expect shows(app, "you wait for water in Summit.")

  run_until(edit app)
  expect shows(app, "05:55 Towing") and shows(app, "the journey ends for want of water in Summit.")
  expect app.game.barge.spot.water() == :chamber(:crag) and shows(app, "Purse 15/")
}
