// The state of the interface around a game.
import ./atlas { Stretch }
import ./crew { Vessel }
import ./game { Command, Game }
import ./journey { Halt, Journey, Shortage }
import ./lock { End }
import ./words

// The longest that one press of the wait key lets pass, in minutes.
pub const longest_wait = 30

const notice_minutes = 8

// `waiting` has how many more minutes may pass before the wait ends by itself. `choosing` is
// the list of wharves, and `halted` is ordinary play that still shows why a journey ended.
pub type Mode =
  | playing
  | waiting(Size)
  | help
  | confirming(Question)
  | choosing
  | traveling(Journey)
  | halted(Halt)

pub type Question = jettison | quit | go_on(Journey, Shortage)

pub data App {
  seed: u32,
  game: Game,
  mode: Mode = :help,
  // What happened last, or why it couldn't.
  notice: Text = "",
  is_refusal: Bool = false,
  notice_ends: Int = 0,
}

pub fn App.new(seed: u32) -> App { App { seed, game: Game.new(seed) } }

pub fn App.start_next_day(edit self) { self = App { ..App.new(@seed +% 1), mode: :playing } }

pub fn App.play(edit self, command: Command) {
  @game.play(command) catch refusal {
    (@notice, @is_refusal) = (words.refusal(refusal), true)
    return
  }

  // News stays up for a few steps, since a key that's held down would hide it at once.
  if not @game.news.is_empty() {
    (@notice, @is_refusal) = (@game.news.map(event => words.event(event)).join(" "), false)
    @notice_ends = @game.minute + notice_minutes
  } else if @is_refusal or @game.minute >= @notice_ends {
    (@notice, @is_refusal) = ("", false)
  }
}

// Lets one minute of a wait pass, and ends the wait if there's something for her to do.
pub fn App.keep_waiting(edit self) {
  :waiting(minutes) = @mode else return
  before = outlook(@game)
  @play(:wait)
  is_done = minutes <= 1 or @game.is_over() or not @game.news.is_empty() or outlook(@game) != before
  @mode = if is_done { :playing } else { :waiting(minutes - 1) }
}

// Starts a journey or goes on with it, unless it has to end or ask. This takes no time.
pub fn App.travel(edit self, take journey: Journey) {
  @mode = match journey.next_step(@game) {
    :walk(_) | :work | :rope | :wait(_) => :traveling(journey)
    :ask(shortage) => :confirming(:go_on(journey, shortage))
    :finish => :playing
    :halt(halt) => :halted(halt)
  }
}

// Lets one minute of a journey pass.
pub fn App.keep_traveling(edit self) {
  :traveling(so_far) = @mode else return
  var journey = so_far
  if journey.advance(@game) is some(command) { @play(command) }
  @travel(journey)
}

// What she might be waiting for, apart from news.
data Outlook { level_ends: List<End>, boats_at_lock: List<Vessel>, shallow: List<Stretch> }

fn outlook(day: Game) -> Outlook {
  shallow = Stretch.all.filter(stretch => day.canal.stretch(stretch).depth() < day.barge.draught)
  site = day.walker.site() else return Outlook { level_ends: [], boats_at_lock: [], shallow }
  here = day.canal.lock(site)
  Outlook {
    level_ends: End.all.filter(
      end => here.setting(end) is :sluice_up and day.canal.is_level(site, end)
    ),
    boats_at_lock: day.traffic.crews
      .filter(each => each.boat.spot.site() == site)
      .map(each => each.vessel),
    shallow,
  }
}
