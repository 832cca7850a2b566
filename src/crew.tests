import ./fixtures { at_saltby, in_chamber, level, one_lockful_to_spare, waiting_at }

fn run(edit crews: List<Crew>, edit canal: Canal, her: Boatwoman, minutes: Size) {
  for minute in 1..=minutes {
    for i in 0..crews.size {
      var crew = crews[i]
      crew.act(edit canal, crews.filter(other => other.vessel != crew.vessel), her)
      crews[i] = crew
    }

    canal.pass_minute(minute)
  }
}

test "a crew work their boat through a lock" {
  var canal = Canal.new(), crews: List<Crew> = [waiting_at(:fell, :top, :goliath, :woolpack)]
  run(edit crews, edit canal, at_saltby, 30)
  expect crews[0].boat.spot == Wharf.woolpack.spot()
}

test "boats that meet at a lock take turns" {
  var canal = Canal.new()
  var crews: List<Crew> = [
    waiting_at(:fell, :top, :kestrel, :woolpack),
    waiting_at(:fell, :bottom, :dabchick, :quarry),
  ]
  run(edit crews, edit canal, at_saltby, 60)
  expect crews.all(crew => crew.boat.spot == crew.goal.spot())
}

test "a crew wait while the stretch beyond is too shallow, and go on once it isn't" {
  var canal = Canal.new(), crews: List<Crew> = [waiting_at(:crag, :top, :kestrel, :millbrook)]
  for end in End.all { canal.work(:mill, end, :sluice) }
  for minute in 1..=10 { canal.pass_minute(minute) }
  for end in End.all { canal.work(:mill, end, :sluice) }
  expect canal.stretch(:alder).depth() == 2

  run(edit crews, edit canal, at_saltby, 60)
  expect canal.lock(:crag) == Canal.new().lock(:crag) and not crews[0].is_in(:crag)

  run(edit crews, edit canal, at_saltby, 300)
  expect crews[0].boat.spot == Wharf.millbrook.spot()
}

test "a crew don't set a lock until the boat that they'd strand is out" {
  var canal = one_lockful_to_spare()
  var crews: List<Crew> = [
    waiting_at(:top, :top, :dabchick, :saltby),
    in_chamber(:fell, :goliath, :quarry),
  ]
  while crews[1].is_in(:fell) {
    run(edit crews, edit canal, at_saltby, 1)
    expect canal.lock(:top) == Canal.new().lock(:top)
  }

  run(edit crews, edit canal, at_saltby, 1)
  expect canal.lock(:top).top is :sluice_up
}

// The rule for due lockfuls doesn't foresee this. Rule 8 in NOTES.md allows the wait.
test "a due lockful can grow by two units, if its chamber sinks with the stretch below" {
  var canal = one_lockful_to_spare()
  while canal.stretch(:summit).water < 77 { canal.pass_minute(13) }
  canal.work(:top, :bottom, :gate)
  for end in End.all { level(edit canal, :middle, end) }
  expect canal.lock(:top).chamber.water == 9

  // The Dabchick allows for the 7 units that Top Lock lacks, and then the Otter lowers Short.
  var crews: List<Crew> = [
    in_chamber(:top, :goliath, :quarry),
    waiting_at(:fell, :top, :dabchick, :woolpack),
    in_chamber(:middle, :otter, :quarry),
  ]
  run(edit crews, edit canal, Boatwoman { ..at_saltby, walker: Site.top.chamber() }, 10)
  expect canal.lock(:top).chamber.water == 7

  // No spring runs in the first 12 minutes of a run.
  run(edit crews, edit canal, at_saltby, 12)
  expect crews[0].is_in(:top) and canal.lock(:top).is_open(:top)
  expect canal.stretch(:summit).depth() == 3

  run(edit crews, edit canal, at_saltby, 27)
  expect not crews[0].is_in(:top)
}

test "a crew leave the gear to her while she's at the lock" {
  var canal = Canal.new(), crews: List<Crew> = [waiting_at(:fell, :top, :kestrel, :woolpack)]
  run(edit crews, edit canal, Boatwoman { ..at_saltby, walker: Site.fell.chamber() }, 30)
  expect canal.lock(:fell) == Canal.new().lock(:fell)
}

test "a crew drop a sluice that she left up, and leave the gate open behind them" {
  var canal = Canal.new(), crews: List<Crew> = [waiting_at(:fell, :top, :kestrel, :woolpack)]
  canal.work(:fell, :bottom, :sluice)
  run(edit crews, edit canal, at_saltby, 1)
  expect canal.lock(:fell).bottom is :shut

  run(edit crews, edit canal, at_saltby, 40)
  expect crews[0].boat.spot == Wharf.woolpack.spot() and canal.lock(:fell).is_open(:bottom)
}

test "a crew who are in the chamber carry on, and wait there if the stretch beyond has dropped" {
  var canal = Canal.new()
  var crews: List<Crew> = [in_chamber(:crag, :kestrel, :millbrook)]
  for end in End.all { canal.work(:mill, end, :sluice) }
  for minute in 1..=14 { canal.pass_minute(minute) }
  for end in End.all { canal.work(:mill, end, :sluice) }
  run(edit crews, edit canal, at_saltby, 10)
  expect canal.lock(:crag).is_open(:bottom) and canal.stretch(:alder).depth() < 3
  expect crews[0].is_in(:crag)
}

test "a crew leave the gear to her while her barge is in the chamber, though she's far away" {
  var canal = Canal.new(), crews: List<Crew> = [waiting_at(:fell, :top, :kestrel, :woolpack)]
  run(edit crews, edit canal, Boatwoman { ..at_saltby, barge: Site.fell.chamber() }, 30)
  expect canal.lock(:fell) == Canal.new().lock(:fell)
}

// The proofs take these on trust.
expect Vessel.all.map(vessel => vessel.draught) == [2, 3, 3, 4]
