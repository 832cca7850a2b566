// The state of the interface around a game.
import ./atlas { Site, Stretch }
import ./canal { is_worked }
import ./crew { Vessel }
import ./game { Command, Game }
import ./journey { Journey, Shortage }
import ./lock { End }
import ./messages { Messages }

// The longest that one press of the wait key lets pass, in minutes.
pub const longest_wait = 30

// `waiting` has how many more minutes may pass before the wait ends by itself. `choosing` is
// the list of wharves.
pub type Mode =
  | playing
  | waiting(Size)
  | help
  | confirming(Question)
  | choosing
  | traveling(Journey)

pub type Question = jettison | quit | go_on(Journey, Shortage)

pub data App { seed: u32, game: Game, mode: Mode = :help, messages: Messages = Messages.new() }

pub fn App.new(seed: u32) -> App { App { seed, game: Game.new(seed) } }

pub fn App.start_next_day(edit self) { self = App { ..App.new(@seed +% 1), mode: :playing } }

pub fn App.play(edit self, command: Command) {
  @game.play(command) catch refusal { return @messages.on_refusal(refusal) }
  @messages.on_minute(@game)
}

// Lets one minute of a wait pass, and ends the wait if there's something for her to do.
pub fn App.keep_waiting(edit self) {
  :waiting(minutes) = @mode else return
  before = outlook(@game)
  @play(:wait)
  is_done = minutes <= 1 or @game.is_over() or not @game.news.is_empty() or outlook(@game) != before
  @mode = if is_done { :playing } else { :waiting(minutes - 1) }
}

// Starts a journey or goes on with it, unless it has to end or ask. This takes no time.
pub fn App.travel(edit self, take journey: Journey) {
  claim identical(@game, old @game)

  @mode = match journey.next_step(@game) {
    :walk(_) | :work | :rope | :wait(_) => :traveling(journey)
    :ask(shortage) => :confirming(:go_on(journey, shortage))
    :finish => :playing
    :halt(halt) => {
      @messages.on_halt(halt)
      :playing
    }
  }
}

// Lets one minute of a journey pass.
pub fn App.keep_traveling(edit self) {
  // **Only what a key could.** A Game changes by `play` alone, and this gives it one command at
  // most.
  claim Game.play.calls.size <= 1
  claim before Game.play(_, command) { command is :walk(_) | :work | :rope | :wait }

  // No cargo comes aboard, and none leaves unless it's paid for.
  claim @game.cargo == old @game.cargo
    or (old @game.cargo is some(job)
      and @game.cargo is none
      and @game.fares == old @game.fares + job.pay)

  // **The water.** Without the player's leave, she neither enters nor sets a lock that fails the
  // rule.
  claim every site: Site {
    if old @mode is :traveling(trip) and old @game.barge.spot != site.chamber() {
      is_set = @game.walker.site() == site and is_worked(site, old @game.canal, @game.canal)
      if is_set or @game.barge.spot == site.chamber() { trip.may_take(site, old @game) }
    }
  }

  // So she never takes the barge, unbidden, into a lock whose far side is too shallow for it.
  claim every site: Site {
    every end: End {
      if old @mode is :traveling(trip)
          and old @game.barge.spot == site.spot(end, :sluice)
          and @game.barge.spot == site.chamber() {
        trip.allowed.has(site)
          or (old @game).canal.stretch(site.outside(end.other())).depth() >= old @game.barge.draught
      }
    }
  }

  :traveling(so_far) = @mode else return
  var journey = so_far
  if journey.advance(@game) is some(command) { @play(command) }

  @travel(journey)
}

// What she might be waiting for, apart from news.
data Outlook { level_ends: List<End>, boats_at_lock: List<Vessel>, shallow: List<Stretch> }

fn outlook(day: Game) -> Outlook {
  shallow = Stretch.all.filter(stretch => day.canal.is_too_shallow(stretch, day.barge.draught))
  site = day.walker.site() else return Outlook { level_ends: [], boats_at_lock: [], shallow }
  here = day.canal.lock(site)
  Outlook {
    level_ends: End.all.filter(
      end => here.setting(end) is :sluice_up and day.canal.is_level(site, end)
    ),
    boats_at_lock: day.traffic.crews
      .filter(each => each.boat.spot.site() == site)
      .map(each => each.vessel),
    shallow,
  }
}
