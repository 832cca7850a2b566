const far_away = Boatwoman { walker: Wharf.saltby.spot(), barge: Wharf.saltby.spot() }

fn waiting_at(site: Site, end: End, vessel: Vessel, goal: Wharf) -> Crew {
  Crew { vessel, boat: Boat.new(site.spot(end, :sluice), vessel.draught), goal }
}

fn run(edit crews: List<Crew>, edit canal: Canal, her: Boatwoman, minutes: Size) {
  for minute in 1..=minutes {
    for i in 0..crews.size {
      var crew = crews[i]
      crew.act(edit canal, crews.filter(other => other.vessel != crew.vessel), her)
      crews[i] = crew
    }

    canal.pass_minute(minute)
  }
}

test "a crew work their boat through a lock" {
  var canal = Canal.new(), crews: List<Crew> = [waiting_at(:fell, :top, :goliath, :woolpack)]
  run(edit crews, edit canal, far_away, 30)
  expect crews[0].boat.spot == Wharf.woolpack.spot()
}

test "boats that meet at a lock take turns" {
  var canal = Canal.new()
  var crews: List<Crew> = [
    waiting_at(:fell, :top, :kestrel, :woolpack),
    waiting_at(:fell, :bottom, :dabchick, :quarry),
  ]
  run(edit crews, edit canal, far_away, 60)
  expect crews.all(crew => crew.boat.spot == crew.goal.spot())
}

test "a crew wait while the stretch beyond is too shallow, and go on once it isn't" {
  var canal = Canal.new(), crews: List<Crew> = [waiting_at(:crag, :top, :kestrel, :millbrook)]
  for end in End.all { canal.work(:mill, end, :sluice) }
  for minute in 1..=10 { canal.pass_minute(minute) }
  for end in End.all { canal.work(:mill, end, :sluice) }
  expect canal.stretch(:alder).depth() == 2

  run(edit crews, edit canal, far_away, 60)
  expect canal.lock(:crag) == Canal.new().lock(:crag) and not crews[0].is_in(:crag)

  run(edit crews, edit canal, far_away, 300)
  expect crews[0].boat.spot == Wharf.millbrook.spot()
}

test "a crew won't go up into a stretch that their own lockful would leave too shallow" {
  var canal = Canal.new()
  canal.work(:middle, :top, :sluice)
  canal.pass_minute(1)
  gate = Post { site: :middle, end: :bottom, gear: :gate }
  expect canal.stretch(:short).depth() == 4
  expect not waiting_at(:middle, :bottom, :goliath, :quarry).has_water_beyond(gate, canal)
  expect waiting_at(:middle, :bottom, :otter, :quarry).has_water_beyond(gate, canal)
}

test "a crew leave the gear to her while she's at the lock" {
  var canal = Canal.new(), crews: List<Crew> = [waiting_at(:fell, :top, :kestrel, :woolpack)]
  run(edit crews, edit canal, Boatwoman { ..far_away, walker: Site.fell.chamber() }, 30)
  expect canal.lock(:fell) == Canal.new().lock(:fell)
}

test "a crew drop a sluice that she left up, and leave the gate open behind them" {
  var canal = Canal.new(), crews: List<Crew> = [waiting_at(:fell, :top, :kestrel, :woolpack)]
  canal.work(:fell, :bottom, :sluice)
  run(edit crews, edit canal, far_away, 1)
  expect canal.lock(:fell).bottom is :shut

  run(edit crews, edit canal, far_away, 40)
  expect crews[0].boat.spot == Wharf.woolpack.spot() and canal.lock(:fell).is_open(:bottom)
}

test "a crew who are in the chamber carry on, and wait there if the stretch beyond has dropped" {
  var canal = Canal.new()
  var crews: List<Crew> = [
    Crew { vessel: :kestrel, boat: Boat.new(Site.crag.chamber(), 3), goal: :millbrook },
  ]
  for end in End.all { canal.work(:mill, end, :sluice) }
  for minute in 1..=14 { canal.pass_minute(minute) }
  for end in End.all { canal.work(:mill, end, :sluice) }
  run(edit crews, edit canal, far_away, 10)
  expect canal.lock(:crag).is_open(:bottom) and canal.stretch(:alder).depth() < 3
  expect crews[0].is_in(:crag)
}

test "a crew leave the gear to her while her barge is in the chamber, though she's far away" {
  var canal = Canal.new(), crews: List<Crew> = [waiting_at(:fell, :top, :kestrel, :woolpack)]
  run(edit crews, edit canal, Boatwoman { ..far_away, barge: Site.fell.chamber() }, 30)
  expect canal.lock(:fell) == Canal.new().lock(:fell)
}

// The proofs take these on trust.
expect Vessel.all.map(vessel => vessel.draught) == [2, 3, 3, 4]
