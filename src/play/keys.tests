// What the keys do, apart from those for cargo and journeys.
import extra/tui { Key, Mods }
import ../app { App }
import ./driver {
  Window, close_help, day_just_typed, day_typed_and_run, expect_same, left, right, run_until,
  screen_after, shows, up,
}
import ./openings { asked_about_pit_lock, to_fell_lock }

// Shift+→, Ctrl+→, Ctrl+A and Shift+Tab.
const modified_keys = ["\x1b[1;2C", "\x1b[1;5C", "\x01", "\x1b[Z"]

// Returns a day in each of the interface's modes, and one at dusk.
fn in_every_mode() -> List<Window> {
  typed = ["", "w", "?", "q", "1x", "1g", "3gg", ".".repeat(18 * 60)].map(
    keys => day_just_typed(31, keys)
  )
  (typed + [asked_about_pit_lock(), day_typed_and_run(1, "3gg3ggyy")]).map(app => Window.new(app))
}

// Returns the screen after one key, or none if that quits.
fn screen_at_key(take window: Window, key: Key, mods: Mods) -> Text? {
  window.send_key(key, mods)
  if window.has_quit() { none } else { window.screen }
}

// **Plain keys.**

test "each step takes a minute, and a refusal takes none" {
  expect screen_after("").contains("04:00")
  expect screen_after(right + "h.").contains("04:03")
  expect screen_after(" ").contains("04:00") and screen_after(" ").contains("no gate or sluice")
}

test "the letters walk and turn as the arrows do, and Enter works gear as Space does" {
  expect screen_after("lllkll") == screen_after(right.repeat(3) + up + right.repeat(2))
  expect screen_after("llljh") == screen_after(right.repeat(3) + up + left)
  expect screen_after("lll\x1b[B") == screen_after(right.repeat(3) + up)
  expect screen_after(to_fell_lock + "\r") == screen_after(to_fell_lock + " ")
}

test "a gate opens once the sluice has done its work" {
  expect screen_after(to_fell_lock + right + " ").contains("The water holds the gate shut")
  expect screen_after(to_fell_lock + " " + right + ".. ").contains("Space shuts the top gate")
}

test "a wait runs until the water is level" {
  screen = screen_after(to_fell_lock + " " + right + "w", 50)
  expect screen.contains("04:15") and screen.contains("Space opens the top gate")
}

test "the screen says so while a wait runs" {
  expect screen_after("w", 3).contains("You wait…")
    and not screen_after("w", 30).contains("You wait")
}

test "a wait in which nothing happens ends after half an hour, or at a key" {
  expect screen_after("w", 50).contains("04:30")
  expect screen_after("w.", 50).contains("04:01")
}

test "the help fits, and the key that closes it does nothing else" {
  screen = screen_after("?")
  expect screen.contains("Earn 170 shillings by dusk at 22:00") and screen.contains("Press any key")
  expect not screen.contains("…") and screen_after("?l").contains("04:00")
}

test "dumping the cargo and quitting both ask first" {
  expect screen_after("1xn").contains("whetstones for") and screen_after("1xy").contains("empty")

  var window = Window.new(App.new(1))
  window.send(close_help + "qn")
  expect not window.has_quit()

  window.send("qy")
  expect window.has_quit()
}

test "on day 31, q in the help asks too, and after n the game goes on" {
  var window = Window.new(day_just_typed(31, "gz3gz"))
  window.send("?q")
  expect window.screen.contains("Quit, and lose the day's work? (y/n)")

  window.send("n")
  expect window.app.mode is :playing and window.screen.contains("04:01") and not window.has_quit()
}

test "whatever keys are pressed, nothing panics or is cut off" (seed: u32, runs: List<(u8, u8)>) {
  keys = [left, right, right, up, " ", " ", "r", ".", "1", "3", "x", "y", "?"]
  var window = Window.new(App.new(seed))
  for (choice, count) in runs.first_items(30) {
    window.send(keys[choice % keys.size].repeat(count % 7 + 1))
    expect not window.screen.contains("…")
  }
}

// **Keys that are held with Shift, Ctrl or the like.**

test "on day 31, a key that's held with Shift or Ctrl stops a journey, and does no more" {
  var app = day_just_typed(31, "3gg")
  run_until(edit app, "04:05")
  var window = Window.new(app)
  window.send(each(modified_keys))
  window.tick(40)  // That's longer than the journey would have taken.
  expect window.app.mode is :playing and shows(window.app, "04:05 Towing")
  expect_same(window.app, app)
}

test "such a key also ends a wait, and closes the help and the list of wharves" {
  expect screen_after(each("w", "?", "g") + each(modified_keys), 3) == screen_after("")
}

test "Ctrl+Y isn't y, but it ends the question" {
  expect screen_after("1x\x19") == screen_after("1")
}

test "in every mode, a key with any modifier does just what a key with no use does" {
  set_time_limit(120s)
  letters = "hljk r123x.wg?qyna".chars.map(letter => Key.char(letter))
  keys = letters + [:left, :right, :up, :down, :enter, :tab, :delete, :function(1)]
  for window in in_every_mode() {
    unused = screen_at_key(window, :char('z'), :plain) else panic("z quit")
    for mods in Mods.all.filter(held => held is not :plain) {
      for key in keys { expect screen_at_key(window, key, mods) == unused }
    }
  }
}

test "in every mode, Ctrl+C quits" {
  for window in in_every_mode() { expect screen_at_key(window, :char('c'), :ctrl) is none }
}
