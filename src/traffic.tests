const at_saltby = Boatwoman { walker: Wharf.saltby.spot(), barge: Wharf.saltby.spot() }
const above_fell = Site.fell.spot(:top, :sluice)

// Returns traffic of one boat, which is about to go down Fell Lock.
fn kestrel_going_down() -> Traffic {
  kestrel = Crew { vessel: :kestrel, boat: Boat.new(above_fell, 3), goal: :woolpack }
  Traffic { crews: [kestrel], rng: random.new(1) }
}

fn Traffic.run(edit self, edit canal: Canal, her: Boatwoman, minutes: Size) -> List<Encounter> {
  var encounters = List<Encounter>()
  for minute in 1..=minutes {
    encounters.append(@pass_minute(edit canal, her))
    canal.pass_minute(minute)
  }

  encounters
}

test "a crew hold the gate for a barge that's close behind, but not for ever" {
  var canal = Canal.new(), traffic = kestrel_going_down()
  near = Spot { line: :woolpack, at: 3 }
  her = Boatwoman { walker: near, barge: near }
  expect traffic.run(edit canal, her, 18) == [:holds_gate(:kestrel, :fell)]
  expect canal.lock(:fell).is_open(:top)
  expect traffic.run(edit canal, her, 20) == [] and not traffic.crews[0].is_in(:fell)
}

test "a crew don't hold the gate if she's leading the barge away" {
  var canal = Canal.new(), traffic = kestrel_going_down()
  her = Boatwoman {
    walker: Spot { line: :woolpack, at: 1 },
    barge: Spot { line: :woolpack, at: 3 },
  }

  expect traffic.run(edit canal, her, 18) == []
}

test "a boat that shares her chamber thanks her once, as it leaves" {
  var canal = Canal.new(), traffic = kestrel_going_down()
  her = Boatwoman { walker: above_fell, barge: Site.fell.chamber() }
  canal.work(:fell, :top, :sluice)
  expect traffic.run(edit canal, her, 5) == []

  canal.work(:fell, :top, :gate)
  expect traffic.run(edit canal, her, 5) == [:joins(:kestrel)]

  canal.work(:fell, :top, :gate)
  canal.work(:fell, :bottom, :sluice)
  expect traffic.run(edit canal, her, 5) == []

  canal.work(:fell, :bottom, :gate)
  expect traffic.run(edit canal, her, 5) == [:thanks(:kestrel)]
}

test "there are no thanks if she backs out of the chamber" {
  var canal = Canal.new(), traffic = kestrel_going_down()
  _ = traffic.run(edit canal, at_saltby, 7)
  expect traffic.crews[0].is_in(:fell) and canal.lock(:fell).is_open(:top)

  _ = traffic.run(edit canal, Boatwoman { walker: above_fell, barge: Site.fell.chamber() }, 2)
  expect traffic.run(edit canal, at_saltby, 30) == [] and not traffic.crews[0].is_in(:fell)
}

// Leaves the Kestrel in Top Lock ready for its way out to open, with too little water beyond.
fn stuck_in_top_lock(edit canal: Canal, her: Boatwoman) -> Traffic {
  kestrel = Crew { vessel: :kestrel, boat: Boat.new(Site.top.chamber(), 3), goal: :saltby }
  var traffic = Traffic { crews: [kestrel], rng: random.new(1) }
  for end in End.all { canal.work(:middle, end, :sluice) }
  canal.work(:top, :bottom, :sluice)
  _ = traffic.run(edit canal, her, 10)
  for end in End.all { canal.work(:middle, end, :sluice) }
  _ = traffic.run(edit canal, her, 5)
  expect canal.stretch(:short).depth() < 3

  traffic
}

test "the tip depends on where the barge is when their way out opens, and not on where it goes next" {
  inside = Boatwoman { walker: Site.top.spot(:bottom, :gate), barge: Site.top.chamber() }
  outside = Boatwoman { ..inside, barge: Site.top.spot(:bottom, :sluice) }
  at_opening = each(inside, outside)
  afterward = each(inside, outside)
  var canal = Canal.new()
  var traffic = stuck_in_top_lock(edit canal, at_opening)
  canal.work(:top, :bottom, :gate)
  expect traffic.run(edit canal, at_opening, 1) == [] and traffic.crews[0].is_in(:top)

  // The spring floats them out in the end.
  var tips = 0
  for _ in 0..20 {
    if traffic.crews[0].is_in(:top) {
      tips += traffic.run(edit canal, afterward, 30).count(met => met == :thanks(:kestrel))
    }
  }

  expect not traffic.crews[0].is_in(:top) and tips == if at_opening == inside { 1 } else { 0 }
}

test "left to themselves, the boats never jam the canal" (seed: u32) {
  var canal = Canal.new(), traffic = Traffic.new(random.new(seed))
  for _ in 0..3 {
    var moved = Set<Vessel>()
    for minute in 1..=1000 {
      before = traffic.spots()
      _ = traffic.pass_minute(edit canal, at_saltby)
      canal.pass_minute(minute)
      for i, each in traffic.crews {
        if each.boat.spot != before[i] { moved.add(each.vessel) }
      }
    }

    expect moved.size == Vessel.all.size
  }
}
