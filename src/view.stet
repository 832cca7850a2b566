// What the screen shows, and what each key does.
import extra/term_ui as ui
import extra/tui { Key, Mods, Style }
import ./app { App, longest_wait }
import ./atlas { Wharf }
import ./chart
import ./game { Command, Game }
import ./journey { Journey }
import ./messages { Messages }
import ./scene
import ./words

const min_columns = 80
const min_rows = 24
const info_rows = 3

// The pace of a wait or a journey, which is slow enough to watch the water rise.
pub const time_per_minute = 120ms

table command_for(key: Key) -> Command? {
  :left or :char('h')                      => :walk(:left)
  :right or :char('l')                     => :walk(:right)
  :up or :down or :char('k') or :char('j') => :walk(:turn)
  :char(' ') or :enter                     => :work
  :char('r')                               => :rope
  :char('1')                               => :load(:light)
  :char('2')                               => :load(:middling)
  :char('3')                               => :load(:heavy)
  :char('x')                               => :jettison
  :char('.')                               => :wait
  _                                        => none
}

// This runs again after every key or timer, so it changes the state only inside a handler.
pub fn show(edit app: App) {
  ui.with_size((columns, rows) => {
    if columns < min_columns or rows < min_rows {
      ui.text(
        "The canal needs a window of {min_columns} by {min_rows}. Enlarge this one, or press Ctrl-C to quit."
      )
    } else {
      play(edit app)
    }
  })
}

// The keys and the timer are here, so that nothing happens while she can't see it.
fn play(edit app: App) {
  ui.intercept_keys(event => {
    :key(key, mods) = event else return false
    press(edit app, key, mods)
    mods is :plain  // The others go on to term_ui, which handles Ctrl-C, Ctrl-L and Ctrl-Z.
  })

  if app.mode is :waiting(_) and ui.every("wait", time_per_minute) { app.keep_waiting() }
  if app.mode is :traveling(_) and ui.every("journey", time_per_minute) { app.keep_traveling() }
  if app.mode is :help { help() } else { towpath(app) }
}

pub fn press(edit app: App, key: Key, mods: Mods = :plain) {
  // Only `y` lets her take a lock that fails the rule for water, and only the one that she asked
  // about.
  claim before Journey.allowing(_, site) {
    key is :char('y')
      and mods is :plain
      and old app.mode is :confirming(:go_on(_, shortage))
      and shortage.site == site
  }

  app.messages.on_key()

  // Any key ends a wait or a journey, and then does what it usually does. With Shift, Ctrl or the
  // like, that's nothing.
  mode = replace(edit app.mode, :playing)
  if mods is not :plain { return }
  match mode {
    :help => if key is :char('q') { app.mode = :confirming(:quit) }
    :confirming(:quit) => if key is :char('y') { ui.quit() }
    :confirming(:jettison) => if key is :char('y') { app.play(:jettison) }
    :confirming(:go_on(journey, shortage)) => if key is :char('y') {
      app.travel(journey.allowing(shortage.site))
    }
    :choosing => if chosen_wharf(app.game, key) is some(goal) { app.travel(Journey.new(goal)) }
    :playing | :waiting(_) | :traveling(_) => {
      if app.game.is_over() { press_at_dusk(edit app, key) } else { press_in_play(edit app, key) }
    }
  }
}

fn chosen_wharf(day: Game, key: Key) -> Wharf? {
  :char(letter) = key else return none
  if letter == 'g' { return day.cargo?.to }
  words.wharves.get(Int(try letter.to_digit(10)) - 1)
}

fn press_in_play(edit app: App, key: Key) {
  match key {
    :char('w') => app.mode = :waiting(longest_wait)
    :char('g') => app.mode = :choosing
    :char('?') => app.mode = :help
    :char('q') => app.mode = :confirming(:quit)
    :char('x') if app.game.can_jettison() => app.mode = :confirming(:jettison)
    else => if command_for(key) is some(command) { app.play(command) }
  }
}

fn press_at_dusk(edit app: App, key: Key) {
  if key is :char('n') { app.start_next_day() }
  if key is :char('q') { ui.quit() }
}

fn towpath(app: App) {
  header(app.game)
  if app.mode is :choosing { wharf_list(app.game) }
  ui.canvas((edit frame) => scene.draw(edit frame, app.game))
  ui.canvas(height: :fixed(chart.rows), (edit frame) => chart.draw(edit frame, app.game))
  prompt_or_messages(app)
  ui.column(height: :fixed(info_rows), () => {
    for line in words.surroundings(app.game).first_items(info_rows) { ui.label(" {line}") }
  })

  footer(app)
  if app.game.is_over() {
    ui.dialog("dusk", "Dusk", width: :fixed(64), () => {
      for line in words.reckoning(app.game, app.seed) { ui.label(line) }
    })
  }
}

// A journey takes the key line's row, which leaves the news and the scenery all of theirs.
fn footer(app: App) {
  if app.mode is :traveling(journey) {
    progress = words.progress(journey.goal, journey.next_step(app.game))
    ui.label(" {progress}", style: Style { color: :cyan, bold: true })
  } else {
    ui.label(" {words.keys}", style: Style { dim: true })
  }
}

fn prompt_or_messages(app: App) {
  asking = Style { color: :yellow, bold: true }
  match app.mode {
    :confirming(:quit) => ui.label(" Quit, and lose the day's work? (y/n)", style: asking)
    :confirming(:jettison) => ui.label(" Tip the cargo overboard, unpaid? (y/n)", style: asking)
    :confirming(:go_on(_, shortage)) => {
      ui.label(" {words.go_on(shortage)}", style: asking)
      show_messages(app.messages)
    }
    :waiting(_) => ui.label(" You wait…")
    :playing | :help | :choosing | :traveling(_) => show_messages(app.messages)
  }
}

// The notice keeps its row even when there's none, so that the scenery doesn't jump.
fn show_messages(told: Messages) {
  if told.halt is some(halt) { paragraph(words.halt(halt), Style { color: :red }) }
  text = told.notice.map(notice => words.notice(notice)) else ""
  paragraph(text, Style { color: if told.notice is some(:refusal(_)) { :red } else { :green } })
}

fn paragraph(text: Str, style: Style) {
  ui.row(() => {
    ui.label(" ")
    ui.text(text, style, width: :fill)
  })
}

// It lies over the scenery, so that the chart's depths can still be read.
fn wharf_list(day: Game) {
  ui.overlay(:below, () => ui.panel("Go to a wharf", padding: (1, 0), () => {
    for line in words.destinations(day) { ui.label(line) }
    ui.label(words.how_to_choose(day), style: Style { dim: true })
  }))
}

fn help() {
  ui.panel("The Towpath Walker", height: :fill, () => {
    for line in words.help().lines() { ui.label(line) }
  })
}

fn header(day: Game) {
  load = if day.cargo is some(job) {
    "{words.goods(job)} for {job.to.title}, {job.pay}s"
  } else {
    "empty"
  }

  rope = if day.is_towing { "Towing" } else { "Tied up" }
  ui.row(gap: 2, () => {
    ui.label(" {words.clock(day.minute)}", style: Style { bold: true })
    ui.label("{rope}: {load}, draws {day.barge.draught}", style: Style { color: :yellow })
    ui.spacer()
    ui.label("Purse {day.purse()}/{game.debt}s ", style: Style { bold: true })
  })
}
