// What Game.play's claims mean. Each of these compares a game with how it stood `before` a minute.
// None is built, and they're written apart from the code that they check.
part of game

// **Her move.**

// She walks, ties up and casts off just when she's told to.
spec fn Game.moved_as_told(self, before: Game, command: Command) -> Bool {
  (@walker != before.walker) == (command is :walk(_))
    and (@is_towing != before.is_towing) == (command is :rope)
}

// The barge enters a chamber only as she tows it on from beside that chamber.
spec fn Game.entered_only_in_tow(self, before: Game, command: Command) -> Bool {
  every site: Site {
    if @barge.spot == site.chamber() and before.barge.spot != site.chamber() {
      command is :walk(direction) and before.draws_in(direction, site)
    }
  }
}

// Whether walking this way would draw the barge into this chamber, if nothing stopped it.
pub spec fn Game.draws_in(self, direction: Direction, site: Site) -> Bool {
  @is_towing and @walker == site.chamber() and any end: End {
    @barge.spot == site.spot(end, :sluice)
      and @walker.step(direction) == site.spot(end.other(), :gate)
  }
}

// **The water and the gear.**

// Whatever she, the crews and the lock-keeper do, they only set gates and sluices. The water then
// has exactly one minute, in which it runs only downhill.
spec fn Game.water_ran_one_minute(self, before: Game) -> Bool {
  any set: Canal {
    set.has_same_water(before.canal) and @canal.is_minute_after(set, @minute)
  }
}

// At a lock that she or her barge is at, only the gear that she stands at moves.
spec fn Game.her_lock_worked_on_foot(self, before: Game, command: Command) -> Bool {
  every site: Site {
    every end: End {
      if (@walker.site() == site or @barge.spot == site.chamber())
          and @canal.lock(site).setting(end) != before.canal.lock(site).setting(end) {
        command is :work and @has_worked(site, end, before.canal)
      }
    }
  }
}

// The gear that she stands at did move.
spec fn Game.worked_where_she_stood(self, before: Game) -> Bool {
  @walker == before.walker and any site: Site {
    any end: End { @has_worked(site, end, before.canal) }
  }
}

// A lock that she isn't at is worked only for a boat that's in it, or has enough water beyond it,
// unless she's told that the lock-keeper has dropped its sluices.
spec fn Game.other_locks_worked_by_right(self, before: Game) -> Bool {
  every site: Site {
    if is_worked(site, before.canal, @canal) and @walker.site() != site {
      before.traffic.has_right_to(site, before.canal) or @news.has(:sluices_dropped(site))
    }
  }
}

// Whether this end of a lock has changed since `earlier`, by the very gear that she's standing at.
spec fn Game.has_worked(self, site: Site, end: End, earlier: Canal) -> Bool {
  any gear: Gear {
    @walker == site.spot(end, gear)
      and lock.is_moved_by(gear, earlier.lock(site).setting(end), @canal.lock(site).setting(end))
  }
}

spec fn Game.has_worked_only(self, post: Post, earlier: Canal) -> Bool {
  @walker.site() == post.site and @has_worked(post.site, post.end, earlier) and every site: Site {
    every end: End {
      (site == post.site and end == post.end)
        or @canal.lock(site).setting(end) == earlier.lock(site).setting(end)
    }
  }
}

// **The lock-keeper.**

// He counts the minutes in a row that end with both of a lock's sluices up.
spec fn Game.keeper_kept_count(self, before: Game) -> Bool {
  every site: Site {
    is_up = @canal.lock(site).has_both_sluices_up()
    @keeper.minutes_up(site) == if is_up { before.keeper.minutes_up(site) + 1 } else { 0 }
  }
}

// He drops only a pair that has been up for ten, and no water passes it in that minute.
spec fn Game.keeper_dropped_only_when_due(self, before: Game) -> Bool {
  every site: Site {
    if @news.has(:sluices_dropped(site)) {
      before.keeper.minutes_up(site) >= 10
        and @canal.lock(site).top is :shut
        and @canal.lock(site).bottom is :shut
        and @canal.lock(site).water() == before.canal.lock(site).water()
    }
  }
}

// A pair stays up for longer only where she or her barge is.
spec fn Game.has_no_forgotten_sluices(self) -> Bool {
  every site: Site {
    if @keeper.minutes_up(site) > 10 { @walker.site() == site or @barge.spot == site.chamber() }
  }
}

// **The cargo and the pay.**

// A fare is paid in full as a cargo is unloaded at its own wharf, and at no other time.
spec fn Game.paid_once(self, before: Game, command: Command) -> Bool {
  if before.cargo is some(job) and command is not :jettison and @is_moored_at(job.to) {
    @fares == before.fares + job.pay and @cargo is none
  } else {
    @fares == before.fares
  }
}

// She's tipped once for each crew that thanks her.
spec fn Game.tipped_once(self, before: Game) -> Bool {
  @locks_shared == before.locks_shared + @thanks()
}

// A cargo leaves the barge only when it's delivered or thrown overboard.
spec fn Game.lost_no_cargo(self, before: Game, command: Command) -> Bool {
  if before.cargo is some(job) and @cargo != job { command is :jettison or @is_moored_at(job.to) }
}

// A cargo comes aboard only when she loads an empty barge, with what her wharf was offering.
spec fn Game.loaded_only_an_offer(self, before: Game, command: Command) -> Bool {
  if command is :load(weight) {
    before.cargo is none and any wharf: Wharf {
      @is_moored_at(wharf) and @cargo == before.market.offer(wharf, weight)
    }
  } else {
    @cargo == before.cargo or @cargo is none
  }
}

// Only a delivery changes what a wharf offers, and it changes only that job.
spec fn Game.renewed_only_a_delivery(self, before: Game, command: Command) -> Bool {
  if before.cargo is some(job) and @cargo is none and command is not :jettison {
    @market.has_same_offers_but(job.from, job.weight, before.market)
  } else {
    @market == before.market
  }
}

spec fn Game.thanks(self) -> Int { @news.count(event => event is :met(:thanks(_))) }

spec fn Game.is_moored_at(self, wharf: Wharf) -> Bool {
  @walker == wharf.spot() and @barge.spot.distance(wharf.spot()) <= rope_length
}
