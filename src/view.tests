import random
import ./atlas { Direction, Site, Spot }
import ./lock { End }
import ./play/driver {
  Window, close_help, day_just_typed, day_typed_and_run, expect_same, left, right, run_until,
  screen_after, shows, up,
}
import ./play/openings { asked_about_pit_lock, at_dusk, to_fell_lock }
import ./walking

test "each step takes a minute, and a refusal takes none" {
  expect screen_after("").contains("04:00")
  expect screen_after(right + "h.").contains("04:03")
  expect screen_after(" ").contains("04:00") and screen_after(" ").contains("no gate or sluice")
}

test "the letters walk and turn as the arrows do, and Enter works gear as Space does" {
  expect screen_after("lllkll") == screen_after(right.repeat(3) + up + right.repeat(2))
  expect screen_after("llljh") == screen_after(right.repeat(3) + up + left)
  expect screen_after("lll\x1b[B") == screen_after(right.repeat(3) + up)
  expect screen_after(to_fell_lock + "\r") == screen_after(to_fell_lock + " ")
}

test "a junction says where it leads" {
  expect screen_after(right.repeat(3)).contains("turns onto the Woolpack Arm")
  expect screen_after(right.repeat(3) + up + left).contains("A junction")
}

test "a lock shows its levels, and what filling it would cost" {
  screen = screen_after(to_fell_lock)
  expect screen.contains("Levels: Summit 17 │ chamber 13 │ Woolpack 13")
  expect screen.contains("spends 6 units, and leaves Summit 4 deep")
}

test "a gate opens once the sluice has done its work" {
  expect screen_after(to_fell_lock + right + " ").contains("The water holds the gate shut")
  expect screen_after(to_fell_lock + " " + right + ".. ").contains("Space shuts the top gate")
}

test "a wait runs until the water is level" {
  screen = screen_after(to_fell_lock + " " + right + "w", 50)
  expect screen.contains("04:15") and screen.contains("Space opens the top gate")
}

test "a wait in which nothing happens ends after half an hour, or at a key" {
  expect screen_after("w", 50).contains("04:30")
  expect screen_after("w.", 50).contains("04:01")
}

test "news stays up for a few steps" {
  expect screen_after("1" + right.repeat(3)).contains("You load whetstones")
  expect not screen_after("1" + right.repeat(9)).contains("You load whetstones")
}

test "the help fits, and the key that closes it does nothing else" {
  screen = screen_after("?")
  expect screen.contains("Earn 170 shillings by dusk at 22:00") and screen.contains("Press any key")
  expect not screen.contains("…") and screen_after("?l").contains("04:00")
}

test "dumping the cargo and quitting both ask first" {
  expect screen_after("1xn").contains("whetstones for") and screen_after("1xy").contains("empty")

  var window = Window.new(App.new(1))
  window.send(close_help + "qn")
  expect not window.has_quit()

  window.send("qy")
  expect window.has_quit()
}

test "dusk brings the reckoning, and n starts the next day" {
  var window = Window.new(at_dusk(1))
  window.send(right + " w")
  expect window.screen.contains("You're 170 shillings short")

  window.send("n")
  expect window.screen.contains("04:00") and window.app.seed == 2
}

test "a small window says so" {
  expect Window.new(App.new(1), (79, 24)).screen.contains("needs a window of 80 by 24")
}

test "whatever keys are pressed, nothing panics or is cut off" (seed: u32, runs: List<(u8, u8)>) {
  keys = [left, right, right, up, " ", " ", "r", ".", "1", "3", "x", "y", "?"]
  var window = Window.new(App.new(seed))
  for (choice, count) in runs.first_items(30) {
    window.send(keys[choice % keys.size].repeat(count % 7 + 1))
    expect not window.screen.contains("…")
  }
}

test "gear that can't move yet says what's in the way" {
  in_the_lock = to_fell_lock + " " + right + ".. " + right.repeat(3)
  expect screen_after(in_the_lock).contains("Shut the gate at the other end first")
  expect screen_after(in_the_lock + right).contains("Open it, or tie up")
  expect screen_after(to_fell_lock + "r " + right.repeat(3))
    .contains("Drop the sluice at the other end")
}

test "the purse on the screen has both her fares and her tips" {
  day = walking.after_a_tip_and_a_fare()
  window = Window.new(App { seed: 1, game: day, mode: :playing })
  expect window.screen.contains("Purse {day.fares + 3 * day.locks_shared}/170s")
}

test "a delivery doesn't cut off the news that a crew are holding a lock" {
  var day = Game.new(9)
  walking.tow(edit day, Wharf.woolpack.spot())
  day.play(:load(:light))
  walking.tow(edit day, Spot { line: :main, at: 23 })
  while day.minute < 76 { day.play(:wait) }

  var window = Window.new(App { seed: 9, game: day, mode: :playing })
  window.send(left)
  expect window.screen.contains("You deliver the fleeces") and window.screen.contains("for you.")
}

test "the reckoning of the last day still says how to quit" {
  expect Window.new(at_dusk(u32.max_value())).screen.contains("or q to quit.")
}

// A minute has room for her cargo, one thing from each of the four crews, a grounding, and two
// locks for the lock-keeper: one that has just come due, and one that she has just left.
type News = List<game.Event> where it.size <= 8

test "all of a minute's news is shown" (news: News) {
  notice = news.map(event => words.event(event)).join(" ")
  expect shows(App { ..App.new(1), mode: :playing, notice }, notice)
}

test "all of any day's reckoning is shown" (seed: u32) {
  app = at_dusk(seed)
  for line in words.reckoning(app.game, seed) { expect shows(app, line) }
}

test "she can't load or walk while the window is too small to show it" {
  var window = Window.new(App.new(1), (79, 24))
  window.send(close_help + "3" + right.repeat(3))
  expect window.app.game.minute == 0 and window.app.game.cargo is none
}

test "nothing happens while the window is too small, and play goes on once it isn't" (
  keys: Text,
  is_narrow: Bool,
) {
  var window = Window.new(App.new(1))
  window.send(close_help + each("", "w", "?", "q", "1x", "g", "g3"))
  screen = window.screen

  window.resize(if is_narrow { (79, 24) } else { (80, 23) })
  window.send(keys.replace("\x03", ""))  // Ctrl-C still quits.
  window.tick(3)
  window.resize((80, 24))
  expect window.screen == screen and not window.has_quit()

  minute = window.app.game.minute
  window.send("n.")
  expect window.app.game.minute == minute + 1
}

test "Ctrl-C quits from a small window, as it says" {
  var window = Window.new(App.new(1), (79, 24))
  window.send("\x03")
  expect window.has_quit()
}

fn is_allowed(take day: Game, command: Command) -> Bool {
  day.play(command) catch _ { return false }
  true
}

test "wherever she wanders, a key that she's offered isn't refused" (seed: u32, is_drained: Bool) {
  var day = Game.new(seed), rng = random.new(seed)
  if is_drained {
    day.play(:rope)
    for site in [Site.mill, :crag] {
      for end in End.all {
        walking.work(edit day, site, end, :sluice) catch :jammed(_) {}
      }
    }
  }

  commands = Direction.all.map(way => Command.walk(way)) + [:work, :rope, :load(:heavy), :jettison]
  while day.minute < game.day_length - 5 {
    command = commands[rng.below(commands.size)]
    for _ in 0..=rng.below(5) {
      day.play(command) catch _ {}
    }

    advice = words.surroundings(day).join("\n")
    if advice.contains("Space") { expect is_allowed(day, :work) }
    if advice.contains("(x)") { expect is_allowed(day, :jettison) }
    expect advice.contains("Press 1") == is_allowed(day, :load(:light))

    var app = App { seed, game: day, mode: :playing }
    press_in_play(edit app, :char('x'))
    expect (app.mode is :confirming(:jettison)) == is_allowed(day, :jettison)
  }
}

// Shift+→, Ctrl+→, Ctrl+A and Shift+Tab.
const modified_keys = ["\x1b[1;2C", "\x1b[1;5C", "\x01", "\x1b[Z"]

test "on day 31, a key that's held with Shift or Ctrl stops a journey, and does no more" {
  var app = day_just_typed(31, "3gg")
  run_until(edit app, "04:05")
  var window = Window.new(app)
  window.send(each(modified_keys))
  window.tick(40)  // That's longer than the journey would have taken.
  expect window.app.mode is :playing and shows(window.app, "04:05 Towing")
  expect_same(window.app, app)
}

test "such a key also ends a wait, and closes the help and the list of wharves" {
  expect screen_after(each("w", "?", "g") + each(modified_keys), 3) == screen_after("")
}

test "Ctrl+Y isn't y, but it ends the question" {
  expect screen_after("1x\x19") == screen_after("1")
}

// Returns a day in each of the interface's modes, and one at dusk.
fn in_every_mode() -> List<Window> {
  typed = ["", "w", "?", "q", "1x", "1g", "3gg", ".".repeat(18 * 60)].map(
    keys => day_just_typed(31, keys)
  )
  (typed + [asked_about_pit_lock(), day_typed_and_run(1, "3gg3ggyy")]).map(app => Window.new(app))
}

// Returns the screen after one key, or none if that quits.
fn screen_at_key(take window: Window, key: Key, mods: Mods) -> Text? {
  window.send_key(key, mods)
  if window.has_quit() { none } else { window.screen }
}

test "in every mode, a key with any modifier does just what a key with no use does" {
  set_time_limit(120s)
  letters = "hljk r123x.wg?qyna".chars.map(letter => Key.char(letter))
  keys = letters + [:left, :right, :up, :down, :enter, :tab, :delete, :function(1)]
  for window in in_every_mode() {
    unused = screen_at_key(window, :char('z'), :plain) else panic("z quit")
    for mods in Mods.all.filter(held => held is not :plain) {
      for key in keys { expect screen_at_key(window, key, mods) == unused }
    }
  }
}

test "in every mode, Ctrl+C quits" {
  for window in in_every_mode() { expect screen_at_key(window, :char('c'), :ctrl) is none }
}
