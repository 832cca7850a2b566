// The lock-keeper, who drops a pair of sluices that she has left up.
import ./atlas { Site }
import ./boatwoman { Boatwoman }
import ./canal { Canal }
import ./lock { End }

// He lets water run straight through a lock for this many minutes.
pub const minutes_before_dropping = 10

pub type Keeper { counts: [Size; Site.all.size] = [0; Site.all.size] }

pub fn Keeper.new() -> Keeper { Keeper {} }

// Returns how many minutes in a row the water has had with both of this lock's sluices up.
pub fn Keeper.minutes_up(self, site: Site) -> Size { @counts[Int(site)] }

// Gives him his minute, just before the water's, and returns the locks whose sluices he dropped.
pub fn Keeper.pass_minute(edit self, edit canal: Canal, her: Boatwoman) -> List<Site> {
  claim canal.has_same_water(old canal)

  // **No gate** moves.
  claim every site: Site {
    every end: End {
      canal.lock(site).is_open(end) == (old canal).lock(site).is_open(end)
    }
  }

  // He drops a pair just if its time is up and the lock isn't hers, and touches nothing else.
  claim every site: Site {
    result.has(site)
      == ((old self).minutes_up(site) >= minutes_before_dropping
        and (old canal).lock(site).has_both_sluices_up()
        and not her.has_lock(site))
  }

  claim every site: Site {
    if result.has(site) {
      canal.lock(site).top is :shut and canal.lock(site).bottom is :shut
    } else {
      canal.lock(site) == (old canal).lock(site)
    }
  }

  claim every site: Site {
    @minutes_up(site)
      == if canal.lock(site).has_both_sluices_up() { (old self).minutes_up(site) + 1 } else { 0 }
  }

  var dropped = List<Site>()
  for done, site in Site.all {
    invariant every each: Site {
      dropped.has(each) == (Int(each) < done and (old self).is_due(each, old canal, her))
    }

    invariant every each: Site {
      if dropped.has(each) {
        canal.lock(each).top is :shut and canal.lock(each).bottom is :shut
      } else {
        canal.lock(each) == (old canal).lock(each)
      }
    }

    if @is_due(site, canal, her) {
      drop_sluices(edit canal, site)
      dropped.push(site)
    }
  }

  for site in Site.all {
    edit count = @counts[Int(site)]
    count = if canal.lock(site).has_both_sluices_up() { count + 1 } else { 0 }
  }

  dropped
}

fn Keeper.is_due(self, site: Site, canal: Canal, her: Boatwoman) -> Bool {
  @minutes_up(site) >= minutes_before_dropping
    and canal.lock(site).has_both_sluices_up()
    and not her.has_lock(site)
}

fn drop_sluices(edit canal: Canal, site: Site) {
  require canal.lock(site).has_both_sluices_up()
  claim canal.has_same_water(old canal)
  claim canal.lock(site).top is :shut and canal.lock(site).bottom is :shut
  claim every other: Site {
    if other != site { canal.lock(other) == (old canal).lock(other) }
  }

  for end in End.all {
    canal.work(site, end, :sluice) catch _ { panic("a sluice that's up always drops") }
  }
}
