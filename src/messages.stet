// What she has been told, and how long each message stays up.
//
// - News stays for eight minutes, and a refusal until a minute passes. Either gives way at once to
//   the next news or refusal.
// - Why a journey ended stays until the next key, beside any news or refusal.
import ./game { Event, Game, Refusal }
import ./journey { Halt }

// News outlasts a few steps, since a key that's held down would hide it at once.
const news_minutes = 8

// What happened last, or why it couldn't.
pub type Notice = news(events: List<Event>, until: Int) | refusal(Refusal)

pub type Messages { pub readonly notice: Notice? = none, pub readonly halt: Halt? = none }

pub fn Messages.new() -> Messages { Messages {} }

pub fn Messages.on_minute(edit self, day: Game) {
  if not day.news.is_empty() {
    @notice = :news(day.news, day.minute + news_minutes)
    return
  }

  is_fresh = @notice is some(:news(_, until)) and day.minute < until
  if not is_fresh { @notice = none }
}

pub fn Messages.on_refusal(edit self, refusal: Refusal) { @notice = :refusal(refusal) }

pub fn Messages.on_halt(edit self, halt: Halt) { @halt = halt }

pub fn Messages.on_key(edit self) { @halt = none }
