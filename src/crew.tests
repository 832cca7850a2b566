import ./fixtures { at_saltby, in_chamber, waiting_at }

fn run(edit crews: List<Crew>, edit canal: Canal, her: Boatwoman, minutes: Size) {
  for minute in 1..=minutes {
    for i in 0..crews.size {
      var crew = crews[i]
      crew.act(edit canal, crews.filter(other => other.vessel != crew.vessel), her)
      crews[i] = crew
    }

    canal.pass_minute(minute)
  }
}

test "a crew work their boat through a lock" {
  var canal = Canal.new(), crews: List<Crew> = [waiting_at(:fell, :top, :goliath, :woolpack)]
  run(edit crews, edit canal, at_saltby, 30)
  expect crews[0].boat.spot == Wharf.woolpack.spot()
}

test "boats that meet at a lock take turns" {
  var canal = Canal.new()
  var crews: List<Crew> = [
    waiting_at(:fell, :top, :kestrel, :woolpack),
    waiting_at(:fell, :bottom, :dabchick, :quarry),
  ]
  run(edit crews, edit canal, at_saltby, 60)
  expect crews.all(crew => crew.boat.spot == crew.goal.spot())
}

test "a crew wait while the stretch beyond is too shallow, and go on once it isn't" {
  var canal = Canal.new(), crews: List<Crew> = [waiting_at(:crag, :top, :kestrel, :millbrook)]
  for end in End.all { canal.work(:mill, end, :sluice) }
  for minute in 1..=10 { canal.pass_minute(minute) }
  for end in End.all { canal.work(:mill, end, :sluice) }
  expect canal.stretch(:alder).depth() == 2

  run(edit crews, edit canal, at_saltby, 60)
  expect canal.lock(:crag) == Canal.new().lock(:crag) and not crews[0].is_in(:crag)

  run(edit crews, edit canal, at_saltby, 300)
  expect crews[0].boat.spot == Wharf.millbrook.spot()
}

test "a crew won't go up into a stretch that their own lockful would leave too shallow" {
  var canal = Canal.new()
  canal.work(:middle, :top, :sluice)
  canal.pass_minute(1)
  gate = Post { site: :middle, end: :bottom, gear: :gate }
  expect canal.stretch(:short).depth() == 4
  expect waiting_at(:middle, :bottom, :goliath, :quarry).shortage_at(gate, canal, []) == :short
  expect waiting_at(:middle, :bottom, :otter, :quarry).shortage_at(gate, canal, []) is none
}

fn shortage(crew: Crew, canal: Canal, others: [Crew]) -> Stretch? {
  crew.shortage_at(crew.gate_ahead() else panic("it isn't at a lock"), canal, others)
}

// Brings a chamber level with one end, in minutes when no spring runs.
fn level(edit canal: Canal, site: Site, end: End) {
  canal.work(site, end, :sluice)
  while not canal.is_level(site, end) { canal.pass_minute(1) }
  canal.work(site, end, :sluice)
}

// Returns a canal whose Summit would float the Goliath after one more lockful, but not after two.
fn one_lockful_to_spare() -> Canal {
  var canal = Canal.new()
  for end in End.all { level(edit canal, :fell, end) }
  expect canal.stretch(:summit).water == 74

  canal
}

test "a lockful is due for a crew who are going up, once however many share it" {
  goliath = waiting_at(:top, :bottom, :goliath, :quarry)
  going_up: List<Crew> = [in_chamber(:crag, :otter, :quarry), in_chamber(:crag, :kestrel, :quarry)]
  expect shortage(goliath, one_lockful_to_spare(), going_up[..1]) == :summit
  expect shortage(goliath, one_lockful_to_spare(), [in_chamber(:crag, :otter, :millbrook)]) is none
  expect shortage(goliath, Canal.new(), going_up) is none
  expect shortage(goliath, Canal.new(), [going_up[0], in_chamber(:fell, :kestrel, :quarry)])
    == :summit
}

test "a lockful is due at a raised top sluice, if the bottom end is shut" {
  goliath = waiting_at(:top, :bottom, :goliath, :quarry)
  var canal = one_lockful_to_spare()
  canal.work(:crag, :top, :sluice)
  expect shortage(goliath, canal, []) == :summit

  canal.work(:crag, :bottom, :sluice)
  expect shortage(goliath, canal, []) is none
}

test "a lockful that's due at their own lock counts as well as theirs, unless they can share it" {
  goliath = waiting_at(:top, :bottom, :goliath, :quarry)
  otter = in_chamber(:top, :otter, :quarry)
  var canal = one_lockful_to_spare()
  expect shortage(goliath, canal, [otter]) == :summit

  canal.work(:top, :bottom, :gate)
  expect shortage(goliath, canal, [otter]) is none

  canal.work(:top, :bottom, :gate)
  canal.work(:top, :top, :sluice)
  expect shortage(goliath, canal, []) == :summit

  // For a boat that's going down, that's the very lockful that it needs.
  dabchick = waiting_at(:top, :top, :dabchick, :saltby)
  var full = Canal.new()
  full.work(:top, :top, :sluice)
  expect shortage(dabchick, full, [in_chamber(:fell, :goliath, :quarry)]) is none
}

test "a due lockful is only what its chamber still lacks" {
  var canal = Canal.new()
  canal.work(:crag, :top, :sluice)
  for _ in 0..each(0..5) { canal.pass_minute(1) }
  otter = in_chamber(:crag, :otter, :quarry)
  expect shortage(waiting_at(:top, :bottom, :goliath, :quarry), canal, [otter]) is none
}

// Returns a canal whose Short would float the Goliath now, but not after another lockful.
fn none_to_spare_in_short() -> Canal {
  var canal = Canal.new()
  for end in End.all { level(edit canal, :middle, end) }
  canal
}

test "a crew who are going down allow for a lockful that's due from the stretch below" {
  goliath = waiting_at(:top, :top, :goliath, :saltby)
  expect shortage(goliath, none_to_spare_in_short(), []) is none
  expect shortage(goliath, none_to_spare_in_short(), [in_chamber(:middle, :otter, :quarry)])
    == :short
}

test "a crew spare a stretch for a boat that's coming down into it, but not for one that has left it" {
  dabchick = each(
    waiting_at(:middle, :bottom, :dabchick, :quarry),
    waiting_at(:middle, :top, :dabchick, :saltby),
  )
  canal = none_to_spare_in_short()
  expect shortage(dabchick, canal, [in_chamber(:top, :goliath, :saltby)]) == :short
  expect shortage(dabchick, canal, [in_chamber(:top, :otter, :saltby)]) is none
  expect shortage(dabchick, canal, [in_chamber(:top, :goliath, :quarry)]) is none
  expect shortage(dabchick, canal, [waiting_at(:top, :top, :goliath, :saltby)]) is none
}

test "a stranded boat doesn't hold back a crew who go down from a level chamber" {
  goliath = in_chamber(:fell, :goliath, :quarry)
  var canal = one_lockful_to_spare()
  for site in [Site.fell, :top] { level(edit canal, site, :top) }
  expect canal.stretch(:summit).depth() == 3
  expect shortage(waiting_at(:top, :top, :dabchick, :saltby), canal, [goliath]) is none
  expect shortage(waiting_at(:top, :bottom, :dabchick, :quarry), canal, [goliath]) == :summit
  expect shortage(waiting_at(:crag, :top, :dabchick, :millbrook), canal, [goliath]) == :summit
}

test "a crew don't set a lock until the boat that they'd strand is out" {
  var canal = one_lockful_to_spare()
  var crews: List<Crew> = [
    waiting_at(:top, :top, :dabchick, :saltby),
    in_chamber(:fell, :goliath, :quarry),
  ]
  while crews[1].is_in(:fell) {
    run(edit crews, edit canal, at_saltby, 1)
    expect canal.lock(:top) == Canal.new().lock(:top)
  }

  run(edit crews, edit canal, at_saltby, 1)
  expect canal.lock(:top).top is :sluice_up
}

// The rule for due lockfuls doesn't foresee this. Rule 8 in NOTES.md allows the wait.
test "a due lockful can grow by two units, if its chamber sinks with the stretch below" {
  var canal = one_lockful_to_spare()
  while canal.stretch(:summit).water < 77 { canal.pass_minute(13) }
  canal.work(:top, :bottom, :gate)
  for end in End.all { level(edit canal, :middle, end) }
  expect canal.lock(:top).chamber.water == 9

  // The Dabchick allows for the 7 units that Top Lock lacks, and then the Otter lowers Short.
  var crews: List<Crew> = [
    in_chamber(:top, :goliath, :quarry),
    waiting_at(:fell, :top, :dabchick, :woolpack),
    in_chamber(:middle, :otter, :quarry),
  ]
  run(edit crews, edit canal, Boatwoman { ..at_saltby, walker: Site.top.chamber() }, 10)
  expect canal.lock(:top).chamber.water == 7

  // No spring runs in the first 12 minutes of a run.
  run(edit crews, edit canal, at_saltby, 12)
  expect crews[0].is_in(:top) and canal.lock(:top).is_open(:top)
  expect canal.stretch(:summit).depth() == 3

  run(edit crews, edit canal, at_saltby, 27)
  expect not crews[0].is_in(:top)
}

test "a crew leave the gear to her while she's at the lock" {
  var canal = Canal.new(), crews: List<Crew> = [waiting_at(:fell, :top, :kestrel, :woolpack)]
  run(edit crews, edit canal, Boatwoman { ..at_saltby, walker: Site.fell.chamber() }, 30)
  expect canal.lock(:fell) == Canal.new().lock(:fell)
}

test "a crew drop a sluice that she left up, and leave the gate open behind them" {
  var canal = Canal.new(), crews: List<Crew> = [waiting_at(:fell, :top, :kestrel, :woolpack)]
  canal.work(:fell, :bottom, :sluice)
  run(edit crews, edit canal, at_saltby, 1)
  expect canal.lock(:fell).bottom is :shut

  run(edit crews, edit canal, at_saltby, 40)
  expect crews[0].boat.spot == Wharf.woolpack.spot() and canal.lock(:fell).is_open(:bottom)
}

test "a crew who are in the chamber carry on, and wait there if the stretch beyond has dropped" {
  var canal = Canal.new()
  var crews: List<Crew> = [in_chamber(:crag, :kestrel, :millbrook)]
  for end in End.all { canal.work(:mill, end, :sluice) }
  for minute in 1..=14 { canal.pass_minute(minute) }
  for end in End.all { canal.work(:mill, end, :sluice) }
  run(edit crews, edit canal, at_saltby, 10)
  expect canal.lock(:crag).is_open(:bottom) and canal.stretch(:alder).depth() < 3
  expect crews[0].is_in(:crag)
}

test "a crew leave the gear to her while her barge is in the chamber, though she's far away" {
  var canal = Canal.new(), crews: List<Crew> = [waiting_at(:fell, :top, :kestrel, :woolpack)]
  run(edit crews, edit canal, Boatwoman { ..at_saltby, barge: Site.fell.chamber() }, 30)
  expect canal.lock(:fell) == Canal.new().lock(:fell)
}

// The proofs take these on trust.
expect Vessel.all.map(vessel => vessel.draught) == [2, 3, 3, 4]
