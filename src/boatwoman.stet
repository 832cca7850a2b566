// The boatwoman, as the crews and the lock-keeper see her.
import ./atlas { Site, Spot }

// Where she and her barge are.
pub data Boatwoman { walker: Spot, barge: Spot }

// Crews and the lock-keeper leave a lock to her while she's at it, or her barge is in it.
pub fn Boatwoman.has_lock(self, site: Site) -> Bool {
  @walker.site() == site or @barge == site.chamber()
}

pub spec fn Boatwoman.barges_in(self, site: Site) -> Int {
  if @barge == site.chamber() { 1 } else { 0 }
}
