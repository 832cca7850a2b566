// What she's told, and how long it stays up.
import ../app { App }
import ../atlas { Spot, Wharf }
import ../game { Game }
import ../messages { Messages }
import ../walking
import ../words
import ./driver {
  Window, day_just_typed, day_typed_and_run, just_type, left, right, screen_after, shows,
}
import ./openings { draining_the_summit }

// A minute has room for her cargo, one thing from each of the four crews, a grounding, and two
// locks for the lock-keeper: one that has just come due, and one that she has just left.
type News = List<game.Event> where it.size <= 8

test "news stays up for a few steps" {
  expect screen_after("1" + right.repeat(3)).contains("You load whetstones")
  expect not screen_after("1" + right.repeat(9)).contains("You load whetstones")
}

test "news stays up for eight minutes" {
  expect shows(day_just_typed(31, "1" + ".".repeat(7)), "You load whetstones")
  expect not shows(day_just_typed(31, "1" + ".".repeat(8)), "You load whetstones")
}

test "a delivery doesn't cut off the news that a crew are holding a lock" {
  var day = Game.new(9)
  walking.tow(edit day, Wharf.woolpack.spot())
  day.play(:load(:light))
  walking.tow(edit day, Spot { line: :main, at: 23 })
  while day.minute < 76 { day.play(:wait) }

  var window = Window.new(App { seed: 9, game: day, mode: :playing })
  window.send(left)
  expect window.screen.contains("You deliver the fleeces") and window.screen.contains("for you.")
}

test "all of a minute's news is shown" (news: News) {
  app = App { ..App.new(1), mode: :playing, messages: messages.with_news(news) }
  expect shows(app, news.map(event => words.event(event)).join(" "))
}

test "on day 31, a refusal replaces the last message, and goes as soon as a minute passes" {
  var app = day_just_typed(31, "j")
  expect shows(app, "04:00") and shows(app, "The towpath doesn't go that way.")

  just_type(edit app, "x")
  expect shows(app, "04:00") and shows(app, "The barge is empty.") and not shows(app, "that way")

  just_type(edit app, "l1")
  expect shows(app, "04:01")
    and shows(app, "Cargo is loaded at a wharf, which is a ■ on the chart.")

  just_type(edit app, "h1")
  expect shows(app, "You load whetstones for Saltby.")

  just_type(edit app, "1")
  expect shows(app, "04:03") and shows(app, "The barge is laden already.")

  just_type(edit app, ".")
  expect app.messages == Messages.new() and not shows(app, "laden") and not shows(app, "You load")
}

test "on day 348, a refusal takes the place of why the journey ended" {
  var app = day_typed_and_run(348, "1gg3gg")
  expect shows(app, "05:40") and shows(app, "the journey ends for want of water")

  just_type(edit app, "h")
  expect shows(app, "05:40") and shows(app, "Summit is too shallow. Wait (w) for its spring.")
  expect not shows(app, "the journey ends")
}

test "why a journey ended shows above a refusal, and any key clears it but leaves the refusal" {
  ending = "The journey ends. Both sluices are up at Crag Lock."
  refusal = "The towpath doesn't go that way."
  var window = Window.new(day_typed_and_run(31, draining_the_summit + "...jg1y"))
  window.tick(3)
  expect shows(window.app, "{ending} {refusal}")

  window.send(each("z", "\x01"))
  expect shows(window.app, refusal) and not shows(window.app, ending)
}
