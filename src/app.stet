// The state of the interface around a game.
import ./game { Command, Game }
import ./words

pub data App {
  game: Game,
  // What happened last, or why it couldn't.
  notice: Text = "",
  is_refusal: Bool = false,
}

pub fn App.new() -> App { App { game: Game.new() } }

pub fn App.play(edit self, command: Command) {
  @game.play(command) catch refusal {
    (@notice, @is_refusal) = (words.refusal(refusal), true)
    return
  }

  (@notice, @is_refusal) = ("", false)
}
