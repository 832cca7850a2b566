// Ways to begin a day, which the tests of several subjects share.
import ../app { App }
import ../atlas { Spot }
import ./driver { dawn, day_just_typed, right, run_until, shows, up }

// From the start to the top sluice of Fell Lock.
pub const to_fell_lock = right.repeat(3) + up + right.repeat(8)

// On day 31, these keys bring the barge up behind the Kestrel and the Dabchick at Top Lock.
pub const to_held_lock = "3llljllllllll l. lllhhh lll h. llll3hhhhhhhlll hhh l. hhhhhhhhhhllllllll"

// She loads granite, raises both sluices of Crag Lock, and takes up the rope again.
pub const draining_the_summit = "3hhhh hhrhh llr"

// On day 31, the barge grounds in Alder, and she raises both sluices of Crag Lock to let water
// down.
pub const aground_in_alder = "3hhhh h. hhhlll hhh l. hhhhhr hhhh lllllllll lll hhhh r"

pub const pit_lock_question = "Too little water in Colliery for Pit Lock. Go on? (y/n)"

// Returns day 42, where a journey has stopped short of Pit Lock to ask about the water.
pub fn asked_about_pit_lock() -> App {
  var app = day_just_typed(42, "3gg")
  run_until(edit app)
  expect shows(app, "05:00 Towing") and shows(app, pit_lock_question)
  expect app.game.walker == Spot { line: :colliery, at: 4 }

  app
}

pub fn at_dusk(seed: u32) -> App {
  var app = dawn(seed)
  while not app.game.is_over() { app.play(:wait) }
  app
}
