// What the screen shows, and what each key does.
import extra/term_ui as ui
import extra/tui { Key, Style }
import ./app { App, longest_wait }
import ./chart
import ./game { Command, Game }
import ./scene
import ./words

const info_rows = 3

// Slow enough to watch the water rise.
const minute_of_waiting = 120ms

table command_for(key: Key) -> Command? {
  :left or :char('h')                      => :walk(:left)
  :right or :char('l')                     => :walk(:right)
  :up or :down or :char('k') or :char('j') => :walk(:turn)
  :char(' ') or :enter                     => :work
  :char('r')                               => :rope
  :char('1')                               => :load(:light)
  :char('2')                               => :load(:middling)
  :char('3')                               => :load(:heavy)
  :char('x')                               => :jettison
  :char('.')                               => :wait
  _                                        => none
}

// This runs again after every key or timer, so it changes the state only inside a handler.
pub fn show(edit app: App) {
  ui.intercept_keys(event => {
    :key(key, :plain) = event else return false
    press(edit app, key)
    true
  })

  if app.mode is :waiting(_) and ui.every("wait", minute_of_waiting) { app.keep_waiting() }

  header(app.game)
  ui.canvas((edit frame) => scene.draw(edit frame, app.game))

  ui.canvas(height: :fixed(chart.rows), (edit frame) => chart.draw(edit frame, app.game))
  ui.label(" {app.notice}", style: Style { color: if app.is_refusal { :red } else { :green } })
  ui.column(height: :fixed(info_rows), () => {
    for line in words.surroundings(app.game).first_items(info_rows) { ui.label(" {line}") }
  })

  ui.label(" ←→ walk  Space work  r rope  1-3 load  x jettison  w wait  q quit", style: Style {
    dim: true,
  })
}

fn press(edit app: App, key: Key) {
  // Any key ends a wait, and then does what it usually does.
  app.mode = if key is :char('w') { :waiting(longest_wait) } else { :playing }
  if key is :char('q') { return ui.quit() }
  if command_for(key) is some(command) { app.play(command) }
}

fn header(day: Game) {
  load = if day.cargo is some(job) {
    "{words.goods(job)} for {job.to.title}, {job.pay}s"
  } else {
    "empty"
  }

  rope = if day.is_towing { "Towing" } else { "Tied up" }
  ui.row(gap: 2, () => {
    ui.label(" {words.clock(day.minute)}", style: Style { bold: true })
    ui.label("{rope}: {load}, draws {day.barge.draught}", style: Style { color: :yellow })
    ui.spacer()
    ui.label("Purse {day.purse()}s ", style: Style { bold: true })
  })
}
