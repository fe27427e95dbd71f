// The player's games, which are kept in the browser.
import storage
import ./game { Game }
import ./puzzle { Puzzle }
import ./saves { Move, Saves }

live saved = storage.slot("games", Saves(), from_text: saves.read)

pub fn game_of(puzzle: Puzzle) -> Game { saves.resume(@saved.value, puzzle) }

// The move is made on the newest saved game, so that one tab can't undo another's best score.
pub fn make(move: Move, puzzle: Puzzle) {
  @saved.change(games => saves.make(edit games, move, puzzle))
}
