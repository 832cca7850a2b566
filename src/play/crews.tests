// How the other boats mind the water, on days that are played by their keys.
import ../words
import ./driver {
  dawn, day_just_typed, idle_until, right, screen_after, shows, type_and_run, up, water_under,
}

test "a boat nearby is drawn, and says where it's going" {
  screen = screen_after(right.repeat(3) + up + right.repeat(8))
  expect screen.contains("The Dabchick (draws 2), bound for") and screen.contains("<D")
}

test "on day 120, the Dabchick stays below Top Lock until the Goliath is out of Fell Lock" {
  var app = dawn(120)
  idle_until(edit app, "10:43")
  expect water_under(app, :goliath) == :stretch(:woolpack)

  for minute in 44..=53 {
    idle_until(edit app, "10:{minute}")
    expect water_under(app, :goliath) == :chamber(:fell)
    expect water_under(app, :dabchick) == :stretch(:short)
  }

  idle_until(edit app, "10:54")
  expect water_under(app, :goliath) == :stretch(:summit)
  expect water_under(app, :dabchick) == :stretch(:short)

  idle_until(edit app, "10:55")
  expect water_under(app, :dabchick) == :chamber(:top)
}

test "on day 120, the screen says which stretch holds the Dabchick back" {
  var app = day_just_typed(120, "r" + "l".repeat(10))
  idle_until(edit app, "10:47")
  expect shows(app, "The Dabchick (draws 2), bound for Quarry, waits for water in Summit.")
}

test "on day 76, the Goliath allows for the lockful that the Otter has yet to draw" {
  var app = dawn(76)
  idle_until(edit app, "10:28")
  expect water_under(app, :otter) == :stretch(:alder)

  idle_until(edit app, "10:29")
  expect water_under(app, :otter) == :chamber(:crag)

  while words.clock(app.game.minute) < "11:00" {
    app.play(:wait)
    expect water_under(app, :goliath) == :stretch(:short)
  }
}

test "on day 31, she crosses Raven Aqueduct, and the Kestrel leaves Top Lock to her" {
  var app = day_just_typed(31, "l".repeat(6))
  expect shows(app, "Raven Aqueduct, high above the valley.")

  type_and_run(edit app, "l".repeat(8) + "ww")
  expect shows(app, "05:05")
  expect shows(app, "The Kestrel (draws 3), bound for Colliery, leaves the lock to you.")
}
