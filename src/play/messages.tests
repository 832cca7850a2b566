// What she's told, and how long it stays up.
import ../app { App }
import ../atlas { Spot, Wharf }
import ../game { Game }
import ../walking
import ../words
import ./driver { Window, left, right, screen_after, shows }

// A minute has room for her cargo, one thing from each of the four crews, a grounding, and two
// locks for the lock-keeper: one that has just come due, and one that she has just left.
type News = List<game.Event> where it.size <= 8

test "news stays up for a few steps" {
  expect screen_after("1" + right.repeat(3)).contains("You load whetstones")
  expect not screen_after("1" + right.repeat(9)).contains("You load whetstones")
}

test "a delivery doesn't cut off the news that a crew are holding a lock" {
  var day = Game.new(9)
  walking.tow(edit day, Wharf.woolpack.spot())
  day.play(:load(:light))
  walking.tow(edit day, Spot { line: :main, at: 23 })
  while day.minute < 76 { day.play(:wait) }

  var window = Window.new(App { seed: 9, game: day, mode: :playing })
  window.send(left)
  expect window.screen.contains("You deliver the fleeces") and window.screen.contains("for you.")
}

test "all of a minute's news is shown" (news: News) {
  notice = news.map(event => words.event(event)).join(" ")
  expect shows(App { ..App.new(1), mode: :playing, notice }, notice)
}
