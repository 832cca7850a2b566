// What the screen shows. The folder play/ has a file for each other subject.
import random
import ./atlas { Direction, Site }
import ./fixtures
import ./lock { End }
import ./play/driver {
  Window, close_help, day_just_typed, day_typed_and_run, just_type, left, right, screen_after,
  shows, up,
}
import ./play/openings { at_dusk, to_fell_lock }
import ./walking

fn is_allowed(take day: Game, command: Command) -> Bool {
  day.play(command) catch _ { return false }
  true
}

// **Where she stands.**

test "a junction says where it leads" {
  expect screen_after(right.repeat(3)).contains("turns onto the Woolpack Arm")
  expect screen_after(right.repeat(3) + up + left).contains("A junction")
}

test "a lock shows its levels, and what filling it would cost" {
  screen = screen_after(to_fell_lock)
  expect screen.contains("Levels: Summit 17 │ chamber 13 │ Woolpack 13")
  expect screen.contains("spends 6 units, and leaves Summit 4 deep")
}

test "gear that can't move yet says what's in the way" {
  in_the_lock = to_fell_lock + " " + right + ".. " + right.repeat(3)
  expect screen_after(in_the_lock).contains("Shut the gate at the other end first")
  expect screen_after(in_the_lock + right).contains("Open it, or tie up")
  expect screen_after(to_fell_lock + "r " + right.repeat(3))
    .contains("Drop the sluice at the other end")
}

test "wherever she wanders, a key that she's offered isn't refused" (seed: u32, is_drained: Bool) {
  var day = Game.new(seed), rng = random.new(seed)
  if is_drained {
    day.play(:rope)
    for site in [Site.mill, :crag] {
      for end in End.all {
        walking.work(edit day, site, end, :sluice) catch :jammed(_) {}
      }
    }
  }

  commands = Direction.all.map(way => Command.walk(way)) + [:work, :rope, :load(:heavy), :jettison]
  while day.minute < game.day_length - 5 {
    command = commands[rng.below(commands.size)]
    for _ in 0..=rng.below(5) {
      day.play(command) catch _ {}
    }

    advice = words.surroundings(day).join("\n")
    if advice.contains("Space") { expect is_allowed(day, :work) }
    if advice.contains("(x)") { expect is_allowed(day, :jettison) }
    expect advice.contains("Press 1") == is_allowed(day, :load(:light))

    var app = App { seed, game: day, mode: :playing }
    press_in_play(edit app, :char('x'))
    expect (app.mode is :confirming(:jettison)) == is_allowed(day, :jettison)
  }
}

test "the purse on the screen has both her fares and her tips" {
  day = fixtures.after_a_tip_and_a_fare()
  window = Window.new(App { seed: 1, game: day, mode: :playing })
  expect window.screen.contains("Purse {day.fares + 3 * day.locks_shared}/170s")
}

// **Dusk.**

test "dusk brings the reckoning, and n starts the next day" {
  var window = Window.new(at_dusk(1))
  window.send(right + " w")
  expect window.screen.contains("You're 170 shillings short")

  window.send("n")
  expect window.screen.contains("04:00") and window.app.seed == 2
}

test "the reckoning of the last day still says how to quit" {
  expect Window.new(at_dusk(u32.max_value())).screen.contains("or q to quit.")
}

test "the day after the last is day 0" {
  var app = day_just_typed(u32.max_value(), ".".repeat(18 * 60))
  just_type(edit app, "n")
  expect app.seed == 0 and shows(app, "04:00") and shows(app, "Press 3: granite to Colliery 26s")
}

test "on day 39, journeys from dawn to dusk win the barge" {
  app = day_typed_and_run(39, "3gg" + "2gg".repeat(3) + "y" + "2gg".repeat(7))
  for line in [
    "The barge is yours, with 16 shillings to spare.",
    "Deliveries paid 171 shillings.",
    "You shared 5 locks, for 15 shillings.",
    "The springs gave 245 units, and the river took 232.",
  ] {
    expect shows(app, line)
  }
}

test "all of any day's reckoning is shown" (seed: u32) {
  app = at_dusk(seed)
  for line in words.reckoning(app.game, seed) { expect shows(app, line) }
}

// **A small window.**

test "a small window says so" {
  expect Window.new(App.new(1), (79, 24)).screen.contains("needs a window of 80 by 24")
}

test "she can't load or walk while the window is too small to show it" {
  var window = Window.new(App.new(1), (79, 24))
  window.send(close_help + "3" + right.repeat(3))
  expect window.app.game.minute == 0 and window.app.game.cargo is none
}

test "nothing happens while the window is too small, and play goes on once it isn't" (
  keys: Text,
  is_narrow: Bool,
) {
  var window = Window.new(App.new(1))
  window.send(close_help + each("", "w", "?", "q", "1x", "g", "g3"))
  screen = window.screen

  window.resize(if is_narrow { (79, 24) } else { (80, 23) })
  window.send(keys.replace("\x03", ""))  // Ctrl-C still quits.
  window.tick(3)
  window.resize((80, 24))
  expect window.screen == screen and not window.has_quit()

  minute = window.app.game.minute
  window.send("n.")
  expect window.app.game.minute == minute + 1
}

test "Ctrl-C quits from a small window, as it says" {
  var window = Window.new(App.new(1), (79, 24))
  window.send("\x03")
  expect window.has_quit()
}
