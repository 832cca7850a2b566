// One day on the canal: the boatwoman, her barge, and what she can do with each minute.
part game_claims

import random
import ./atlas { Direction, Post, Site, Spot, Wharf }
import ./boat { Boat, Obstacle }
import ./boatwoman { Boatwoman }
import ./canal { Canal, is_worked }
import ./cargo { Job, Market, Weight }
import ./keeper { Keeper }
import ./lock { End, Gear, Jam }
import ./traffic { Encounter, Traffic }

// Long enough to reach all of a lock's gear while the barge is in the chamber.
pub const rope_length = 2

pub const day_length = 18 * 60

// What she has to earn by dusk to keep the barge, in shillings.
pub const debt = 170

const empty_draught = 1

// What a crew give her for working them through a lock beside the barge, in shillings.
pub const tip = 3

// `work` opens or shuts the gear that she's standing at, and `rope` ties up or casts off.
pub type Command = walk(Direction) | work | rope | load(Weight) | jettison | wait

// A command that's refused changes nothing, and takes no time.
pub type Refusal =
  | day_over
  | no_path
  | held_back(Obstacle)
  | no_gear
  | jammed(Jam)
  | barge_out_of_reach
  | no_wharf
  | already_laden
  | no_cargo

// Something that happened, which the player should hear of.
pub type Event =
  | loaded(Job)
  | delivered(Job)
  | jettisoned(Job)
  | grounded
  | refloated
  | met(Encounter)
  | sluices_dropped(Site)

pub type Game {
  pub readonly canal: Canal,
  pub readonly walker: Spot,
  pub readonly barge: Boat,
  pub readonly is_towing: Bool = true,
  pub readonly market: Market,
  pub readonly cargo: Job? = none,
  pub readonly traffic: Traffic,
  keeper: Keeper = Keeper.new(),
  // What her deliveries have paid, in shillings.
  pub readonly fares: Size = 0,
  pub readonly locks_shared: Size = 0,
  // What happened in the last minute.
  pub readonly news: List<Event> = [],
  // How long it is since dawn.
  pub readonly minute: Size = 0,
}
  claim @minute <= day_length
  claim @barge.draught == if @cargo is some(job) { job.weight.draught } else { empty_draught }

  // **The barge.** Whatever she does, it moves only in water that floats it, and by one spot or
  // through one open gate.
  claim every method {
    boat.stays_afloat(old @barge.spot, @barge.spot, old @barge.draught, old @canal)
      and boat.keeps_to_gates(old @barge.spot, @barge.spot, old @canal)
  }

  // **The rope.** The barge moves only as she walks with it in tow.
  claim every method {
    @barge.spot == old @barge.spot or (old @is_towing and @walker != old @walker)
  }

  // **The other boats** pass no shut gate, move only in water that floats them, and enter a lock
  // only if the stretch beyond would too.
  claim every method { @traffic.kept_to_gates(old @traffic, old @canal, @canal) }
  claim every method { @traffic.had_water(old @traffic, old @canal) }

  // A chamber never holds more than two boats.
  claim every site: Site {
    @traffic.has_room(site, Boatwoman { walker: @walker, barge: @barge.spot })
  }

  // She keeps to the towpath, a step at a time, and the rope never stretches.
  claim @walker.is_on_map()
  claim every method { @walker == old @walker or @walker.is_next_to(old @walker) }
  claim if @is_towing { @walker.distance(@barge.spot) <= rope_length }

pub fn Game.new(seed: u32) -> Game {
  claim every site: Site { result.keeper.minutes_up(site) == 0 }

  start = Wharf.quarry.spot()
  Game {
    canal: Canal.new(),
    walker: start,
    barge: Boat.new(Spot { ..start, at: start.at - rope_length }, empty_draught),
    market: Market.new(random.stream(seed, 0)),
    traffic: Traffic.new(random.stream(seed, 1)),
  }
}

pub fn Game.is_over(self) -> Bool { @minute == day_length }

pub fn Game.purse(self) -> Int { @fares + tip * @locks_shared }

pub fn Game.has_paid_off(self) -> Bool { @purse() >= debt }

pub fn Game.boatwoman(self) -> Boatwoman { Boatwoman { walker: @walker, barge: @barge.spot } }

pub fn Game.can_reach_barge(self) -> Bool { @walker.distance(@barge.spot) <= rope_length }

pub fn Game.can_jettison(self) -> Bool { @cargo is not none and @can_reach_barge() }

// Whether there's water for the empty barge where it lies, and still would be after the minute that
// it takes to dump the cargo.
pub fn Game.would_float_empty(self) -> Bool {
  var later = copy self
  later.play(:wait) catch _ {}  // At dusk there's no next minute.
  [@canal, later.canal].all(canal => canal.basin(@barge.spot.water()).depth() >= empty_draught)
}

// Returns the wharf that she's at, if the barge is there with her.
pub fn Game.mooring(self) -> Wharf? {
  claim every wharf: Wharf { (result == wharf) == @is_moored_at(wharf) }

  if @can_reach_barge() { @walker.wharf() } else { none }
}

// Returns what would hold her back, if she walked this way.
pub fn Game.obstacle(self, direction: Direction) -> Obstacle? {
  var trial = copy self
  trial.walk(direction) catch refusal {
    if refusal is :held_back(obstacle) { return obstacle }
  }

  none
}

// Carries out a command, and lets a minute pass. game_claims.stet says what each claim means.
pub fn Game.play(edit self, command: Command) {
  claim if fails { self == old self } else { @minute == old @minute + 1 }
  claim if succeeds { @moved_as_told(old self, command) }
  claim @entered_only_in_tow(old self, command)

  // The water and the gear
  claim if succeeds { @water_ran_one_minute(old self) }
  claim @canal.has_opened_level(old @canal)
  claim @her_lock_worked_on_foot(old self, command)
  claim if succeeds and command is :work { @worked_where_she_stood(old self) }
  claim @other_locks_worked_by_right(old self)

  // The lock-keeper
  claim if succeeds { @keeper_kept_count(old self) }
  claim if succeeds { @keeper_dropped_only_when_due(old self) }
  claim if succeeds { @has_no_forgotten_sluices() }

  // The cargo and the pay
  claim if succeeds { @paid_once(old self, command) }
  claim if succeeds { @tipped_once(old self) }
  claim @lost_no_cargo(old self, command)
  claim if succeeds { @loaded_only_an_offer(old self, command) }
  claim if succeeds { @renewed_only_a_delivery(old self, command) }

  if @is_over() { fail Refusal.day_over }
  was_aground = @barge.is_aground(@canal)
  @news = @obey(command)
  @deliver()
  @give_crews_their_turn()
  @give_keeper_his_turn()
  @minute += 1
  @canal.pass_minute(@minute)
  @report_grounding(was_aground)
}

// Makes her move, and returns any news of it.
fn Game.obey(edit self, command: Command) -> List<Event> {
  claim if succeeds { @moved_as_told(old self, command) }
  claim @entered_only_in_tow(old self, command)
  claim if succeeds { result is [] | [:loaded(_)] | [:jettisoned(_)] }
  claim @canal.has_same_water(old @canal) and @canal.has_opened_level(old @canal)
  claim if succeeds and command is :work {
    @walker == old @walker and @walker.post() is some(post) and @has_worked_only(post, old @canal)
  } else {
    @canal == old @canal
  }

  claim every site: Site {
    if is_worked(site, old @canal, @canal) { @walker.site() == site }
  }

  // A cargo that has only just been loaded is bound for somewhere else.
  claim if succeeds and command is :load(weight) {
    old @cargo is none and any wharf: Wharf {
      @is_moored_at(wharf) and @cargo == @market.offer(wharf, weight) and @cargo?.to != wharf
    }
  } else if succeeds and command is :jettison {
    @cargo is none
  } else {
    @cargo == old @cargo
  }

  match command {
    :walk(direction) => @walk(direction)
    :work => @work_gear()
    :rope => @handle_rope()
    :load(weight) => return [:loaded(@load(weight))]
    :jettison => return [:jettisoned(@jettison())]
    :wait => {}
  }

  []
}

// Unloads the cargo and pays for it, if she has brought it to its wharf.
fn Game.deliver(edit self) {
  claim if old @cargo is some(job) and @is_moored_at(job.to) {
    @cargo is none
      and @fares == old @fares + job.pay
      and @market.has_same_offers_but(job.from, job.weight, old @market)
      and @news == old @news + [:delivered(job)]
  } else {
    identical(self, old self)
  }

  job = @cargo else return
  if @mooring() != job.to { return }
  @news.push(:delivered(job))
  @fares += job.pay
  @market.renew(job.from, job.weight)
  @stow(none)
}

fn Game.give_crews_their_turn(edit self) {
  claim @canal.has_same_water(old @canal) and @canal.has_opened_level(old @canal)
  claim every site: Site {
    if is_worked(site, old @canal, @canal) {
      not @boatwoman().has_lock(site) and (old @traffic).has_right_to(site, old @canal)
    }
  }

  claim @locks_shared - @thanks() == old @locks_shared - (old self).thanks()
  claim every site: Site {
    @news.has(:sluices_dropped(site)) == (old @news).has(:sluices_dropped(site))
  }

  encounters = @traffic.pass_minute(edit @canal, @boatwoman())
  @locks_shared += encounters.count(encounter => encounter is :thanks(_))
  @news += encounters.map(encounter => Event.met(encounter))
}

fn Game.give_keeper_his_turn(edit self) {
  claim @canal.has_same_water(old @canal)
  claim every site: Site {
    every end: End {
      @canal.lock(site).is_open(end) == (old @canal).lock(site).is_open(end)
    }
  }

  claim every site: Site {
    if is_worked(site, old @canal, @canal) {
      not @boatwoman().has_lock(site)
        and (old @keeper).minutes_up(site) >= 10
        and @canal.lock(site).top is :shut
        and @canal.lock(site).bottom is :shut
    }
  }

  claim @keeper_kept_count(old self) and @has_no_forgotten_sluices()
  claim @thanks() == (old self).thanks()
  claim every site: Site {
    @news.has(:sluices_dropped(site))
      == ((old @news).has(:sluices_dropped(site)) or is_worked(site, old @canal, @canal))
  }

  dropped = @keeper.pass_minute(edit @canal, @boatwoman())
  @news += dropped.map(site => Event.sluices_dropped(site))
}

fn Game.report_grounding(edit self, was_aground: Bool) {
  claim @thanks() == (old self).thanks()
  claim every site: Site {
    @news.has(:sluices_dropped(site)) == (old @news).has(:sluices_dropped(site))
  }

  if @barge.is_aground(@canal) != was_aground {
    @news.push(if was_aground { :refloated } else { :grounded })
  }
}

// A taut rope draws the barge after her, or holds her back if the barge can't follow.
fn Game.walk(edit self, direction: Direction) {
  claim every site: Site {
    if @barge.spot == site.chamber() and old @barge.spot != site.chamber() {
      (old self).draws_in(direction, site)
    }
  }

  next = @walker.step(direction) else fail Refusal.no_path
  if @is_towing and next.distance(@barge.spot) > rope_length {
    @barge.move(next, @canal, @traffic.spots()) catch obstacle { fail Refusal.held_back(obstacle) }
  }

  @walker = next
}

fn Game.work_gear(edit self) {
  claim @canal.has_same_water(old @canal) and @canal.has_opened_level(old @canal)
  claim if succeeds {
    @walker.post() is some(post) and @has_worked_only(post, old @canal)
  }

  post = @walker.post() else fail Refusal.no_gear
  @canal.work(post.site, post.end, post.gear) catch jam { fail Refusal.jammed(jam) }
}

fn Game.handle_rope(edit self) {
  if not @can_reach_barge() { fail Refusal.barge_out_of_reach }
  @is_towing = not @is_towing
}

fn Game.load(edit self, weight: Weight) -> Job {
  wharf = @walker.wharf() else fail Refusal.no_wharf
  if not @can_reach_barge() { fail Refusal.barge_out_of_reach }
  if @cargo is not none { fail Refusal.already_laden }
  job = @market.offer(wharf, weight)
  @stow(job)
  job
}

fn Game.jettison(edit self) -> Job {
  job = @cargo else fail Refusal.no_cargo
  if not @can_reach_barge() { fail Refusal.barge_out_of_reach }
  @stow(none)
  job
}

fn Game.stow(edit self, job: Job?) {
  @barge.draught = job?.weight.draught else empty_draught
  @cargo = job
}
