// The state of the interface around a game.
import ./game { Command, Game }
import ./words

pub data App {
  game: Game,
  // What happened last, or why it couldn't.
  notice: Text = "",
  is_refusal: Bool = false,
}

pub fn App.new(seed: u32) -> App { App { game: Game.new(seed) } }

pub fn App.play(edit self, command: Command) {
  @game.play(command) catch refusal {
    (@notice, @is_refusal) = (words.refusal(refusal), true)
    return
  }

  (@notice, @is_refusal) = (@game.news.map(event => words.event(event)).join(" "), false)
}
