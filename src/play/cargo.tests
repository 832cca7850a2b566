// Loading, delivering and dumping, and the advice to dump.
import ../game { Game }
import ./driver { day_typed_and_run, has_arrived, left, right, screen_after, shows, type_and_run }
import ./openings { aground_in_alder, draining_the_summit, to_fell_lock }

test "a wharf lists its jobs, and a digit loads one" {
  job = Game.new(1).market.offer(:quarry, :heavy)
  expect screen_after("").contains("Press 3: granite to {job.to.title}")
  expect screen_after("3").contains("Towing: granite for {job.to.title}, {job.pay}s, draws 4")
  expect screen_after("2").contains("Towing: slates")
  expect not screen_after("3").contains("slates")
}

test "a job warns of a stretch that's too shallow for it" {
  screen = screen_after(
    "r" + left.repeat(8) + " " + right.repeat(4) + " " + ".".repeat(10) + " " + right.repeat(4)
  )
  expect screen.count("Summit is only 3 deep") == 1
}

test "on day 13, a job that's delivered gives way to a new one" {
  var app = day_typed_and_run(13, "1gg")
  expect app.game.mooring() == :millbrook and shows(app, "04:47 Towing: empty")
  expect shows(app, "You deliver the whetstones")

  type_and_run(edit app, "g2")
  expect shows(app, "05:27 Towing") and shows(app, "Press 1: whetstones to Woolpack 3s")
}

test "on day 31, a job that's dumped is still on offer, and can be loaded again and delivered" {
  var app = day_typed_and_run(31, "3xy".repeat(5))
  expect shows(app, "04:10 Towing: empty") and shows(app, "Press 3: granite to Woolpack 10s")

  type_and_run(edit app, "3gg")
  expect has_arrived(app, :woolpack, "04:43", 10)
}

test "away from the barge, she isn't asked to confirm a dump or told to load" {
  expect screen_after("1r" + right + "x").contains("too far from the barge")

  at_woolpack = screen_after("r" + to_fell_lock + right.repeat(7))
  expect at_woolpack.contains("fleeces to") and not at_woolpack.contains("Press 1")
}

test "on day 0, she isn't advised to dump the cargo in a dry stretch, though she still may" {
  round = "hhhh hhhh wwllllllll llll w"
  var app = day_typed_and_run(0, "1rhhhh hhhh ww" + [round, round, round].join("hhhh") + "ll")
  expect shows(app, "06:48") and shows(app, "Summit!0")
  expect shows(app, "Aground. Wait for water (w).")

  type_and_run(edit app, "xy")
  expect shows(app, "You tip the whetstones overboard.") and app.game.cargo is none
}

test "on day 31, she's advised to dump the cargo in a stretch that just floats the empty barge" {
  var app = day_typed_and_run(31, draining_the_summit + ".".repeat(33))
  expect shows(app, "04:48") and shows(app, "Summit!1")
  expect shows(app, "Aground. Wait for water (w), or dump the cargo (x).")

  type_and_run(edit app, "xy")
  expect shows(app, "The barge floats again.")
}

test "on day 31, dumping floats the barge in water where the Kestrel stays aground" {
  app = day_typed_and_run(31, draining_the_summit + ".".repeat(33) + "xy")
  expect shows(app, "04:49")
    and shows(app, "You tip the granite overboard. The barge floats again.")
  expect shows(app, "The Kestrel (draws 3), bound for Colliery, is aground.")
}

test "on day 31, aground below a lock, she's told all three ways to float the barge" {
  app = day_typed_and_run(31, aground_in_alder)
  expect shows(app, "04:55")
  expect shows(app, "Aground. Wait for water (w), let some down from above, or dump the cargo (x).")
}
