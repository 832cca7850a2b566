import extra/tui { Frame }

fn scenery_at(focus: Spot, canal: Canal) -> Text {
  var frame = Frame.new((80, 14))
  around(focus, canal, 0, (80, 14)).show(edit frame)
  frame.text()
}

test "every lock and wharf is named where it stands" {
  for site in Site.all {
    expect scenery_at(site.chamber(), Canal.new()).contains(site.title)
  }

  for wharf in Wharf.all {
    expect scenery_at(wharf.spot(), Canal.new()).contains(wharf.title)
  }
}

test "each spillway is drawn on its own stretch" {
  for stretch in Stretch.all { expect spillway_spot(stretch).water() == :stretch(stretch) }
}

test "a gate looks different open, and a sluice foams until the water is level" {
  var canal = Canal.new()
  expect scenery_at(Site.fell.chamber(), canal).count("━┳━") == 2

  canal.work(:fell, :top, :sluice)
  expect scenery_at(Site.fell.chamber(), canal).contains("°o°")

  for minute in 1..=4 { canal.pass_minute(minute) }
  expect not scenery_at(Site.fell.chamber(), canal).contains("°o°")

  canal.work(:fell, :top, :gate)
  expect scenery_at(Site.fell.chamber(), canal).count("━┳━") == 1
}
