fn Canal.wait(edit self, minutes: Size) {
  for minute in 1..=minutes { @pass_minute(minute) }
}

test "a full canal passes all that its springs give to the river" {
  var canal = Canal.new()
  canal.wait(60)
  expect canal.sprung == Spring.all.sum(spring => 60 / spring.minutes_per_unit)
  expect canal.spilled == canal.sprung and canal.held() == canal.at_dawn
}

test "at dawn a chamber is level with the stretch below it, and as deep" {
  site = each(Site.all)
  expect Canal.new().is_level(site, :bottom) and Canal.new().lock(site).chamber.depth() == 5
}

test "a lockful leaves the summit, and is lost if the stretch below is full" {
  var canal = Canal.new()
  forecast = canal.stretch(:summit).after_filling(canal.before_lockful(:fell, :bottom))
  canal.work(:fell, :top, :sluice)
  canal.wait(4)
  expect canal.stretch(:summit).water == Stretch.summit.capacity() - 6
  expect canal.stretch(:summit) == forecast

  canal.work(:fell, :top, :sluice)
  canal.work(:fell, :bottom, :sluice)
  canal.wait(4)
  expect canal.lock(:fell).chamber.level() == canal.stretch(:woolpack).level()

  // The other two units don't show on the gauge, and stay in the lock.
  expect canal.spilled == 4 and canal.lock(:fell).water() == Canal.new().lock(:fell).water() + 2
}

test "a spring refills a drained stretch" {
  var canal = Canal.new()
  for end in End.all { canal.work(:mill, end, :sluice) }
  canal.wait(19)
  expect canal.stretch(:alder).depth() == 1

  for end in End.all { canal.work(:mill, end, :sluice) }
  canal.wait(600)
  expect canal.stretch(:alder).depth() == atlas.full_depth
}

test "all day, a stretch that's shut in gains just what its springs and the spillways give" {
  var canal = Canal.new()
  for end in End.all { canal.work(:top, end, :sluice) }
  canal.wait(60)
  for end in End.all { canal.work(:top, end, :sluice) }

  // The summit has drained as far as it can, and nothing spills into it.
  var summit = canal.stretch(:summit).water
  expect canal.stretch(:summit).level() == canal.stretch(:short).level()
  for minute in 61..=1080 {
    canal.pass_minute(minute)
    if minute % 13 == 0 { summit = min(summit + 1, 80) }
    expect canal.stretch(:summit).water == summit
    expect canal.stretch(:woolpack).water == 50 and canal.stretch(:saltby).water == 80
  }
}

data Turn { site: Site, end: End, gear: Gear, minutes: Int } where 0 <= minutes <= 9

test "whatever has been done, no stretch overfills and a sluice brings its gate level" (
  turns: List<Turn>,
  site: Site,
  end: End,
) {
  var canal = Canal.new()
  for turn in turns {
    canal.work(turn.site, turn.end, turn.gear) catch _ {}
    canal.wait(turn.minutes)
    expect Stretch.all.all(stretch => canal.stretch(stretch).water <= stretch.capacity())
  }

  // Other gates may stay open, but a lock that's running straight through never settles.
  for other in Site.all {
    for side in End.all {
      if canal.lock(other).setting(side) is :sluice_up { canal.work(other, side, :sluice) }
      if other == site and canal.lock(site).is_open(side) { canal.work(site, side, :gate) }
    }
  }

  canal.work(site, end, :sluice)
  canal.wait(11)

  // A stretch that has run dry can't fill a chamber until the springs have caught up.
  if canal.stretch(site.outside(end)).water == 0 { canal.wait(1000) }
  expect canal.work(site, end, :gate) succeeds
}
