import ./atlas { Site }
import ./fixtures
import ./walking

fn scene_of(day: Game, size: (Int, Int) = (80, 14)) -> Text {
  var frame = Frame.new(size)
  draw(edit frame, day)
  frame.text()
}

test "the rope shows only while she's towing" {
  var day = Game.new(1)
  day.play(:walk(:right))
  expect scene_of(day).contains("@") and scene_of(day).contains("·")

  day.play(:rope)
  expect not scene_of(day).contains("·")
}

test "the barge stays in sight around a junction" {
  var day = Game.new(1)
  walking.go(edit day, Spot { line: :woolpack, at: 0 })
  expect day.barge.spot.line is :main and scene_of(day).contains("·")

  walking.go(edit day, Site.fell.chamber())
  walking.go(edit day, Spot { line: :main, at: 26 })
  expect day.barge.spot.line is :woolpack
  expect seen_from(:main, day.barge.spot) == Spot { line: :main, at: 25 }
}

test "a scene of any size can be drawn" (columns: u8, rows: u8) {
  _ = scene_of(Game.new(1), (Int(columns), Int(rows) % 64))
}

test "two boats in a chamber don't overlap" {
  var day = fixtures.ready_to_share_top_lock()
  expect barge_berth(day) == 0

  while not day.traffic.spots().has(day.barge.spot) { day.play(:wait) }
  expect barge_berth(day) == -(hull_reach + 1)
}
