// The player's games, which are kept in the browser.
import storage
import ./game { Game }
import ./puzzle { Puzzle }
import ./saves { Move, Saves }

live saved = storage.slot("games", Saves(), from_text: saves.read)

// Like the draft, these end with their tab, so that a message isn't left solved on the device.
live trials = storage.slot("trials", Saves(), from_text: saves.read, area: :tab)

pub fn game_of(puzzle: Puzzle, is_trial: Bool = false) -> Game {
  saves.resume(if is_trial { @trials.value } else { @saved.value }, puzzle)
}

// The move is made on the newest saved game, so that one tab can't undo another's best score.
// Returns that game as it was before the move, which may be newer than what this tab had drawn.
pub fn make(move: Move, puzzle: Puzzle, is_trial: Bool) -> Game {
  if is_trial {
    @trials.change(games => make_in(edit games, move, puzzle))
  } else {
    @saved.change(games => make_in(edit games, move, puzzle))
  }
}

fn make_in(edit games: Saves, move: Move, puzzle: Puzzle) -> Game {
  before = saves.resume(games, puzzle)
  saves.make(edit games, move, puzzle)
  before
}
