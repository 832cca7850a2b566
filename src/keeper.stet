// The lock-keeper, who drops a pair of sluices that she has left up.
import ./atlas { Site }
import ./canal { Canal }
import ./crew { Boatwoman }
import ./lock { End }

// He lets water run straight through a lock for this many minutes.
pub const patience = 10

pub type Keeper { counts: [Size; Site.all.size] = [0; Site.all.size] }

pub fn Keeper.new() -> Keeper { Keeper {} }

// Returns how many minutes in a row the water has had with both of this lock's sluices up.
pub fn Keeper.minutes_up(self, site: Site) -> Size { @counts[Int(site)] }

// Gives him his minute, just before the water's, and returns the locks whose sluices he dropped.
pub fn Keeper.pass_minute(edit self, edit canal: Canal, her: Boatwoman) -> List<Site> {
  var dropped = List<Site>()
  for site in Site.all {
    edit count = @counts[Int(site)]
    if not canal.lock(site).has_both_sluices_up() {
      count = 0
    } else if count < patience or her.has_lock(site) {
      count += 1
    } else {
      drop_sluices(edit canal, site)
      dropped.push(site)
      count = 0
    }
  }

  dropped
}

fn drop_sluices(edit canal: Canal, site: Site) {
  for end in End.all {
    canal.work(site, end, :sluice) catch _ { panic("a sluice that's up always drops") }
  }
}
