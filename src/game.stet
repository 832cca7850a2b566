// One day on the canal: the boatwoman, her barge, and what she can do with each minute.
import ./atlas { Direction, Site, Spot, Wharf }
import ./boat { Boat, Obstacle }
import ./canal { Canal }
import ./lock { End, Jam }

// Long enough to reach all of a lock's gear while the barge is in the chamber.
pub const rope_length = 2

pub const day_length = 18 * 60

const empty_draught = 1

// `work` opens or shuts the gear that she's standing at, and `rope` ties up or casts off.
pub type Command = walk(Direction) | work | rope | wait

// A command that's refused changes nothing, and takes no time.
pub type Refusal =
  | day_over
  | no_path
  | held_back(Obstacle)
  | no_gear
  | jammed(Jam)
  | rope_out_of_reach

pub type Game {
  pub readonly canal: Canal,
  pub readonly walker: Spot,
  pub readonly barge: Boat,
  pub readonly is_towing: Bool = true,
  // How long it is since dawn.
  pub readonly minute: Size = 0,
}
  claim @minute <= day_length

pub fn Game.new() -> Game {
  start = Wharf.quarry.spot()
  Game {
    canal: Canal.new(),
    walker: start,
    barge: Boat.new(Spot { ..start, at: start.at - 1 }, empty_draught),
  }
}

pub fn Game.is_over(self) -> Bool { @minute == day_length }

pub fn Game.can_reach_barge(self) -> Bool { @walker.distance(@barge.spot) <= rope_length }

// Carries out a command, and lets a minute pass.
pub fn Game.play(edit self, command: Command) {
  claim if fails { self == old self } else { @minute == old @minute + 1 }

  // **On foot.** Gear moves only where she's standing.
  claim every site: Site {
    every end: End {
      if @canal.lock(site).setting(end) != (old @canal).lock(site).setting(end) {
        command is :work
          and (@walker == site.spot(end, :gate) or @walker == site.spot(end, :sluice))
      }
    }
  }

  if @is_over() { fail Refusal.day_over }
  match command {
    :walk(direction) => @walk(direction)
    :work => @work_gear()
    :rope => @handle_rope()
    :wait => {}
  }

  @minute += 1
  @canal.pass_minute(@minute)
}

// A taut rope draws the barge after her, or holds her back if the barge can't follow.
fn Game.walk(edit self, direction: Direction) {
  next = @walker.step(direction) else fail Refusal.no_path
  if @is_towing and next.distance(@barge.spot) > rope_length {
    @barge.move(next, @canal, []) catch obstacle { fail Refusal.held_back(obstacle) }
  }

  @walker = next
}

fn Game.work_gear(edit self) {
  post = @walker.post() else fail Refusal.no_gear
  @canal.work(post.site, post.end, post.gear) catch jam { fail Refusal.jammed(jam) }
}

fn Game.handle_rope(edit self) {
  if not @can_reach_barge() { fail Refusal.rope_out_of_reach }
  @is_towing = not @is_towing
}
