// The list of wharves that g opens.
import ../words
import ./driver { dawn, day_just_typed, idle_until, just_type, left, screen_after, shows }

test "on day 31, g lists the wharves with their locks and times, and takes no time" {
  app = day_just_typed(31, "g")
  expect shows(app, "04:00 Towing") and not shows(app, "◆")
  for line in [
    "1 Millbrook 2 locks 04:50",
    "2 Quarry 0 locks 04:00",
    "3 Woolpack 1 lock 04:34",
    "4 Colliery 3 locks 05:27",
    "5 Saltby 3 locks 05:24",
  ] {
    expect shows(app, line)
  }
}

test "on day 31, the list gives 22:00 as a time, and anything later as after dusk" {
  var app = dawn(31)
  idle_until(edit app, "21:10")
  just_type(edit app, "g")
  expect shows(app, "1 Millbrook 2 locks 22:00")
  expect shows(app, "4 Colliery 3 locks after dusk") and shows(app, "5 Saltby 3 locks after dusk")
  expect shows(day_just_typed(31, ".".repeat(17 * 60 + 11) + "g"), "1 Millbrook 2 locks after dusk")
}

test "the list marks the cargo's wharf, and leaves the chart in sight" {
  app = day_just_typed(31, "3g")
  expect shows(app, "◆ 3 Woolpack") and shows(app, "Millbrook 5") and shows(app, "Woolpack 5")
  expect words.destinations(app.game).count(line => line.contains("◆")) == 1
}

test "the list counts locks from the barge, even one that it's in, and steps from where she stands" {
  expect shows(day_just_typed(31, "rllljlllllllllllllllg"), "3 Woolpack 1 lock 04:35")

  in_fell_lock = day_just_typed(31, "llljllllllll l. llg")
  expect shows(in_fell_lock, "2 Quarry 1 lock 04:48")
    and shows(in_fell_lock, "Woolpack 1 lock 04:37")
}

test "each digit starts a journey to the wharf that's listed beside it" {
  (digit, title) = each((1, "Millbrook"), (3, "Woolpack"), (4, "Colliery"), (5, "Saltby"))
  expect screen_after("1g{digit}").contains("You make for {title}.")
  expect screen_after("lg2").contains("You make for Quarry.")
}

test "any other key just closes the list" {
  expect screen_after("g" + each("l", "g", "0", "6", "q", "w", "?", ".", left), 3)
    == screen_after("")
}

test "the help and the key line name g" {
  expect shows(day_just_typed(1, "?"), "g go to a wharf") and shows(dawn(1), "g go Space work")
}

test "on day 31, the list offers g only once she has a cargo" {
  var app = day_just_typed(31, "g")
  expect shows(app, "Press a number.")

  just_type(edit app, "z3g")
  expect shows(app, "Press a number, or g for ◆.")
}
