// Why a gate that a boat has passed is open at the start of the crews' turns, or else at their end.
//
// A gate that opens in this minute can't be shut again once a boat has passed it. By then the
// chamber holds a crew who have had their turn and none who haven't, and a lock with a crew in it
// isn't worked from outside.
part of traffic

import ../lock { End }

// The crews and the canal, after the first `done` crews have had their turn.
spec data Round { crews: [Crew], canal: Canal, done: Int }

spec fn Round.finished_in(self, site: Site) -> Int { crew.boats_in(site, @crews[..@done]) }

spec fn Round.waiting_in(self, site: Site) -> Int { crew.boats_in(site, @crews[@done..]) }

spec fn Round.follows(self, start: Round) -> Bool {
  opaque

  0 <= @done <= @crews.size == start.crews.size
    and (every site: Site {
      every end: End { @explains_opening(start, site, end) }
    })
    and every i in 0..@done {
      @explains_move(start, start.crews[i].boat.spot, @crews[i].boat.spot)
    }
}

// A gate was opened from inside, or else with no crew in the chamber.
spec fn Round.explains_opening(self, start: Round, site: Site, end: End) -> Bool {
  if @canal.lock(site).is_open(end) and not start.canal.lock(site).is_open(end) {
    @finished_in(site) > 0 or @waiting_in(site) == 0
  }
}

spec fn Round.explains_move(self, start: Round, from: Spot, to: Spot) -> Bool {
  boat.keeps_to_gates(from, to, start.canal) or any site: Site {
    any end: End {
      boat.goes_through(from, to, site, end) and @stays_open(site, end)
    }
  }
}

spec fn Round.stays_open(self, site: Site, end: End) -> Bool {
  @canal.lock(site).is_open(end) and @finished_in(site) > 0 and @waiting_in(site) == 0
}

// What one crew's turn does, as Crew.act claims it.
spec fn Round.is_turn_after(self, before: Round) -> Bool {
  i = before.done
  if not (0 <= i < @crews.size == before.crews.size and @done == i + 1) { return false }
  from = before.crews[i].boat.spot
  to = @crews[i].boat.spot
  @crews == before.crews.with_item_at(i, @crews[i])
    and boat.keeps_to_gates(from, to, before.canal)
    and every site: Site {
      inside = crew.boats_in(site, before.crews)
      inside <= boat.berths
        and crew.boats_in(site, @crews) <= boat.berths
        and if is_worked(site, before.canal, @canal) {
          to == from and (from == site.chamber() or inside == 0)
        }
    }
}

// What a turn leaves true of one gate.
spec fn is_kept_at(start: Round, before: Round, after: Round, site: Site, end: End) -> Bool {
  from = before.crews[before.done].boat.spot
  to = after.crews[before.done].boat.spot
  after.explains_opening(start, site, end)
    and (if before.stays_open(site, end) { after.stays_open(site, end) })
    and if boat.goes_through(from, to, site, end) and before.canal.lock(site).is_open(end) {
      start.canal.lock(site).is_open(end) or after.stays_open(site, end)
    }
}

proof fn after_turn_at(start: Round, before: Round, after: Round, site: Site, end: End) {
  require after.is_turn_after(before), before.explains_opening(start, site, end)
  claim is_kept_at(start, before, after, site, end)

  i = before.done
  is_in = if after.crews[i].boat.spot == site.chamber() { 1 } else { 0 }
  prove after.crews[..i] == before.crews[..i] and after.crews[i + 1..] == before.crews[i + 1..]
  prove after.finished_in(site) == before.finished_in(site) + is_in
}

proof fn after_turn(start: Round, before: Round, after: Round) {
  require before.follows(start), after.is_turn_after(before)
  require start.crews[before.done] == before.crews[before.done]
  claim after.follows(start)

  from = before.crews[before.done].boat.spot
  to = after.crews[before.done].boat.spot
  prove every site: Site {
    every end: End { is_kept_at(start, before, after, site, end) }
  } by {
    after_turn_at(start, before, after, site, :top)
    after_turn_at(start, before, after, site, :bottom)
  }

  prove after.explains_move(start, from, to)
}
