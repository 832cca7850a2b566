import ./fixtures
import ./walking

fn chart_of(day: Game) -> List<Text> {
  var frame = Frame.new((80, rows))
  draw(edit frame, day)
  frame.text().lines().map(line => "{line.trim_end()}")
}

test "the chart at dawn" {
  expect chart_of(Game.new(1)) == [
    "                           ╭──═════───>────D── Woolpack 5",
    "Millbrook 5  Alder 5 Quarry│ Summit 5   Short 5  Nether 5   Saltby 5",
    "  ──■─────<───────<───B─@──┴──══════────>──────>────┬────>─────O──",
    " Water 485 = 485 + springs 0 - spilled 0            ╰─════──<─────G─ Colliery 5",
  ]
}

test "the chart marks where the cargo is going, and what's too shallow for it" {
  var day = fixtures.draining_through(:mill, cargo: :light)
  for _ in 0..30 { day.play(:wait) }
  expect chart_of(day)[1].contains("Alder!1") and chart_of(day)[2].contains("<·")
  expect chart_of(day).join("").count("◆") == 1
}

test "the account on the chart adds up all day" (seed: u32) {
  var day = Game.new(seed)
  while not day.is_over() {
    for _ in 0..60 { day.play(:wait) }
    [held, at_dawn, sprung, spilled] = chart_of(day)[3]
        .words()
        .filter_map(word => word.to_int())
        .first_items(4)
      else panic("the account is cut short")
    expect held == at_dawn + sprung - spilled
    expect (at_dawn, sprung, spilled) == (485, day.canal.sprung, day.canal.spilled)
  }
}

test "a stretch that's just deep enough for the barge isn't marked as too shallow" {
  var day = Game.new(1)
  day.play(:load(:heavy))
  walking.open(edit day, :crag, :top)
  expect day.barge.draught == 4 and chart_of(day)[1].contains("Summit 4")
}
