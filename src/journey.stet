// A journey, on which she takes the barge to a wharf by herself.
import ./atlas { Site, Wharf }
import ./game { Game }

// About how long a lock takes, on top of walking past it.
const minutes_per_lock = 15

// Returns how many locks the barge has to pass, counting one that it's in.
pub fn locks_to(day: Game, goal: Wharf) -> Int {
  Site.all.count(site => site.is_between(day.barge.spot, goal.spot()))
}

// Returns roughly the minute at which she'd arrive, if she set out now.
pub fn arrival(day: Game, goal: Wharf) -> Int {
  day.minute + day.walker.distance(goal.spot()) + minutes_per_lock * locks_to(day, goal)
}
