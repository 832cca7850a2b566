// Plays the game by its keys, for the tests in this folder and in view.tests.
import extra/term_ui as ui
import extra/tui { Key, Mods }
import ../app { App }
import ../atlas { Site, Water, Wharf }
import ../cargo { Weight }
import ../crew { Vessel }
import ../lock { Setting }
import ../view
import ../words

// **Keys.** These go straight to the view's handler, so they're quick, and there's no timer.

// Types these keys. A wait or a journey that one of them starts doesn't run.
pub fn just_type(edit app: App, keys: Str) {
  for key in keys.chars { view.press(edit app, :char(key)) }
}

// Types these keys, and leaves each wait and each journey to run before the next.
pub fn type_and_run(edit app: App, keys: Str) {
  for key in keys.chars {
    view.press(edit app, :char(key))
    run_until(edit app)
  }
}

// Lets a wait or a journey run until it ends or asks, or else until the given time.
pub fn run_until(edit app: App, time: Str = "22:00") {
  while words.clock(app.game.minute) < time {
    match app.mode {
      :waiting(_) => app.keep_waiting()
      :traveling(_) => app.keep_traveling()
      else => return
    }
  }
}

// Presses `.` until the given time.
pub fn idle_until(edit app: App, time: Str) {
  while words.clock(app.game.minute) < time { just_type(edit app, ".") }
}

// Returns a day at dawn, once the help has been closed.
pub fn dawn(seed: u32) -> App {
  var app = App.new(seed)
  just_type(edit app, " ")
  app
}

pub fn day_just_typed(seed: u32, keys: Str) -> App {
  var app = dawn(seed)
  just_type(edit app, keys)
  app
}

pub fn day_typed_and_run(seed: u32, keys: Str) -> App {
  var app = dawn(seed)
  type_and_run(edit app, keys)
  app
}

// **The screen.** A Window runs the whole view, timer and all, with no terminal. `screen` is the
// text that it last drew.
pub type Window { pub readonly app: App, pub readonly screen: Text = "", session: ui.Session }

pub fn Window.new(take app: App, size: (Int, Int) = (80, 24)) -> Window {
  var window = Window { app, session: ui.Session.new(size) }
  window.draw()
  window
}

// Sends what a terminal would.
pub fn Window.send(edit self, bytes: Str) {
  @session.send_keys(bytes)
  @draw()
}

pub fn Window.send_key(edit self, key: Key, mods: Mods) {
  @session.send_event(:key(key, mods))
  @draw()
}

// Each tick of the timer is a minute of a wait or a journey.
pub fn Window.tick(edit self, ticks: Size) {
  for _ in 0..ticks {
    @session.advance(view.time_per_minute)
    @draw()
  }
}

pub fn Window.resize(edit self, size: (Int, Int)) {
  @session.resize(size)
  @draw()
}

pub fn Window.has_quit(self) -> Bool { @session.has_quit() }

fn Window.draw(edit self) {
  frame = @session.render((edit provider) => with ui.View = edit provider { view.show(edit @app) })
  @screen = frame.text()
}

pub const left = "\x1b[D"
pub const right = "\x1b[C"
pub const up = "\x1b[A"
pub const close_help = "\r"

// Returns the screen on day 1, after a terminal has sent these keys and the timer has ticked.
pub fn screen_after(keys: Str, ticks: Size = 0) -> Text {
  var window = Window.new(App.new(1))
  window.send(close_help + keys)
  window.tick(ticks)
  window.screen
}

// Whether the screen has all of this text, even if that's over several rows.
pub fn shows(app: App, text: Str) -> Bool {
  screen = Window.new(app).screen
  screen.words().list().join(" ").contains(text) and not screen.contains("…")
}

// Returns the news or the refusal that's up, or "" if there's none.
pub fn notice(app: App) -> Text { app.messages.notice.map(told => words.notice(told)) else "" }

// **How the day stands.**

pub fn has_arrived(app: App, wharf: Wharf, time: Str, purse: Int) -> Bool {
  app.mode is :playing
    and app.game.mooring() == wharf
    and shows(app, "{time} Towing")
    and shows(app, "Purse {purse}/170s")
}

pub fn water_under(app: App, vessel: Vessel) -> Water {
  app.game.traffic.crews[Int(vessel)].boat.spot.water()
}

// Returns how a lock's top and bottom are set.
pub fn ends(app: App, site: Site) -> (Setting, Setting) {
  (app.game.canal.lock(site).top, app.game.canal.lock(site).bottom)
}

// A Game has no `==`, since it holds random number generators.
pub fn expect_same(a: App, b: App) {
  (x, y) = (a.game, b.game)
  expect (x.minute, x.walker, x.barge, x.is_towing) == (y.minute, y.walker, y.barge, y.is_towing)
  expect (x.cargo, x.fares, x.locks_shared) == (y.cargo, y.fares, y.locks_shared)
  expect x.canal == y.canal and x.traffic.crews == y.traffic.crews
  expect x.news == y.news and a.messages.notice == b.messages.notice
  for wharf in Wharf.all {
    expect Weight.all.all(each => x.market.offer(wharf, each) == y.market.offer(wharf, each))
  }
}
