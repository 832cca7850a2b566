import ./fixtures { in_chamber, level, one_lockful_to_spare, waiting_at }
import ./lock { End }

// Applies the rule to a crew, at the gate that they've come to.
fn shortage_ahead(crew: Crew, canal: Canal, others: [Crew]) -> Stretch? {
  shortage(:crew(crew.boat), crew.gate_ahead() else panic("it isn't at a lock"), canal, others)
}

// Returns a canal whose Short would float the Goliath now, but not after another lockful.
fn none_to_spare_in_short() -> Canal {
  var canal = Canal.new()
  for end in End.all { level(edit canal, :middle, end) }
  canal
}

test "a crew won't go up into a stretch that their own lockful would leave too shallow" {
  var canal = Canal.new()
  canal.work(:middle, :top, :sluice)
  canal.pass_minute(1)
  expect canal.stretch(:short).depth() == 4
  expect shortage_ahead(waiting_at(:middle, :bottom, :goliath, :quarry), canal, []) == :short
  expect shortage_ahead(waiting_at(:middle, :bottom, :otter, :quarry), canal, []) is none
}

test "a lockful is due for a crew who are going up, once however many share it" {
  goliath = waiting_at(:top, :bottom, :goliath, :quarry)
  going_up: List<Crew> = [in_chamber(:crag, :otter, :quarry), in_chamber(:crag, :kestrel, :quarry)]
  expect shortage_ahead(goliath, one_lockful_to_spare(), going_up[..1]) == :summit
  expect shortage_ahead(goliath, one_lockful_to_spare(), [in_chamber(:crag, :otter, :millbrook)])
    is none
  expect shortage_ahead(goliath, Canal.new(), going_up) is none
  expect shortage_ahead(goliath, Canal.new(), [going_up[0], in_chamber(:fell, :kestrel, :quarry)])
    == :summit
}

test "a lockful is due at a raised top sluice, if the bottom end is shut" {
  goliath = waiting_at(:top, :bottom, :goliath, :quarry)
  var canal = one_lockful_to_spare()
  canal.work(:crag, :top, :sluice)
  expect shortage_ahead(goliath, canal, []) == :summit

  canal.work(:crag, :bottom, :sluice)
  expect shortage_ahead(goliath, canal, []) is none
}

test "a lockful that's due at their own lock counts as well as theirs, unless they can share it" {
  goliath = waiting_at(:top, :bottom, :goliath, :quarry)
  otter = in_chamber(:top, :otter, :quarry)
  var canal = one_lockful_to_spare()
  expect shortage_ahead(goliath, canal, [otter]) == :summit

  canal.work(:top, :bottom, :gate)
  expect shortage_ahead(goliath, canal, [otter]) is none

  canal.work(:top, :bottom, :gate)
  canal.work(:top, :top, :sluice)
  expect shortage_ahead(goliath, canal, []) == :summit

  // For a boat that's going down, that's the very lockful that it needs.
  dabchick = waiting_at(:top, :top, :dabchick, :saltby)
  var full = Canal.new()
  full.work(:top, :top, :sluice)
  expect shortage_ahead(dabchick, full, [in_chamber(:fell, :goliath, :quarry)]) is none
}

test "a due lockful is only what its chamber still lacks" {
  var canal = Canal.new()
  canal.work(:crag, :top, :sluice)
  for _ in 0..each(0..5) { canal.pass_minute(1) }
  otter = in_chamber(:crag, :otter, :quarry)
  expect shortage_ahead(waiting_at(:top, :bottom, :goliath, :quarry), canal, [otter]) is none
}

test "a crew who are going down allow for a lockful that's due from the stretch below" {
  goliath = waiting_at(:top, :top, :goliath, :saltby)
  expect shortage_ahead(goliath, none_to_spare_in_short(), []) is none
  expect shortage_ahead(goliath, none_to_spare_in_short(), [in_chamber(:middle, :otter, :quarry)])
    == :short
}

test "a crew spare a stretch for a boat that's coming down into it, but not for one that has left it" {
  dabchick = each(
    waiting_at(:middle, :bottom, :dabchick, :quarry),
    waiting_at(:middle, :top, :dabchick, :saltby),
  )
  canal = none_to_spare_in_short()
  expect shortage_ahead(dabchick, canal, [in_chamber(:top, :goliath, :saltby)]) == :short
  expect shortage_ahead(dabchick, canal, [in_chamber(:top, :otter, :saltby)]) is none
  expect shortage_ahead(dabchick, canal, [in_chamber(:top, :goliath, :quarry)]) is none
  expect shortage_ahead(dabchick, canal, [waiting_at(:top, :top, :goliath, :saltby)]) is none
}

test "a stranded boat doesn't hold back a crew who go down from a level chamber" {
  goliath = in_chamber(:fell, :goliath, :quarry)
  var canal = one_lockful_to_spare()
  for site in [Site.fell, :top] { level(edit canal, site, :top) }
  expect canal.stretch(:summit).depth() == 3
  expect shortage_ahead(waiting_at(:top, :top, :dabchick, :saltby), canal, [goliath]) is none
  expect shortage_ahead(waiting_at(:top, :bottom, :dabchick, :quarry), canal, [goliath]) == :summit
  expect shortage_ahead(waiting_at(:crag, :top, :dabchick, :millbrook), canal, [goliath]) == :summit
}
