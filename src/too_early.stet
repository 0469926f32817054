// Why a late solve can't go back as far as it asks, and the words that its host is told that in.
import error
import ./names { Name }

pub data TooEarly { obstacle: Obstacle, max_ago: Int }

pub type Obstacle = game_start | solve(puzzle: Name, reading: Int)

pub fn TooEarly.refusal(self) -> error.Error { error.conflict(@message(), code: "too_early") }

fn TooEarly.message(self) -> error.Sentence {
  match @obstacle {
    :game_start => "that's before the game's start, and ago can be at most {@max_ago}"
    :solve(puzzle, reading) => {
      // A Name has only letters, digits, - and _, so it's safe in a reply or a log.
      cause = error.any_text("that puzzle waits for {puzzle}, which was solved at {reading}")
      advice = error.any_text("If {puzzle} was solved earlier, take it back and record it with ago")
      "{cause}, so ago can be at most {@max_ago}. {advice}"
    }
  }
}
