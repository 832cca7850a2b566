// A berth that a crew hold for the barge, in Top Lock on day 31.
import ../app { App }
import ../atlas { Site }
import ../crew { Vessel }
import ./driver {
  day_just_typed, expect_same, idle_until, just_type, run_until, shows, water_under,
}
import ./openings { to_held_lock }

fn crews_in_top_lock(app: App) -> List<Vessel> {
  Vessel.all.filter(vessel => water_under(app, vessel) == :chamber(:top))
}

test "on day 31, the barge gets the berth that the Kestrel holds, and the tip" {
  held = day_just_typed(31, to_held_lock)
  expect shows(held, "05:12") and shows(held, "Purse 13/")
  expect shows(held, "The Kestrel is holding Top Lock for you.")

  inside = day_just_typed(31, to_held_lock + "llllll")
  expect shows(inside, "05:18") and inside.game.barge.spot.water() == :chamber(:top)
  expect crews_in_top_lock(inside) == [:kestrel]

  through = day_just_typed(31, to_held_lock + "llllll" + "hh lll h. ")
  expect shows(through, "05:28") and shows(through, "Purse 16/")
  expect shows(through, "The Kestrel's crew toss you 3 shillings.")
}

test "on day 31, the berth is kept while she's tied up" {
  app = day_just_typed(31, to_held_lock + "r...rllllll")
  expect shows(app, "05:23") and app.game.barge.spot.water() == :chamber(:top)
  expect crews_in_top_lock(app) == [:kestrel]
}

test "on day 31, the Dabchick takes the berth once the 12 minutes are up" {
  var app = day_just_typed(31, to_held_lock + ".".repeat(12))
  expect shows(app, "05:24") and crews_in_top_lock(app) == [:kestrel]

  idle_until(edit app, "05:25")
  expect crews_in_top_lock(app) == [:dabchick, :kestrel]
}

test "on day 31, she goes straight into a chamber that's held for her" {
  var app = day_just_typed(31, to_held_lock + "g5")
  run_until(edit app, "05:28")
  expect_same(app, day_just_typed(31, to_held_lock + "llllll" + "hh lll h. "))
}

test "on day 31, a journey ends when two boats fill the chamber and stop the rope" {
  var app = day_just_typed(31, to_held_lock + ".".repeat(12) + "lllg5")
  run_until(edit app)
  expect shows(app, "Too little water in Summit for Top Lock.")

  just_type(edit app, "y")
  run_until(edit app)
  expect crews_in_top_lock(app).size == 2 and app.game.walker == Site.top.chamber()
  expect shows(app, "The journey ends. Two boats fill the chamber.")
}
