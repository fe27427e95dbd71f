// Reads and changes the player's games. Each caller says which games it means: these, or a trial's.
import storage
import ./game { Game }
import ./puzzle { Puzzle }
import ./saves { Move, Saves }

// The games that the browser keeps, which all of its tabs share.
pub live games = storage.slot("games", Saves(), from_text: saves.read)

pub fn game_of(kept: storage.slot<Saves>, puzzle: Puzzle) -> Game {
  saves.resume(kept.value, puzzle)
}

// The move is made on the newest saved game, so that one tab can't undo another's best score.
// Returns that game as it was before the move, which may be newer than what this tab had drawn.
pub fn make(kept: storage.slot<Saves>, move: Move, puzzle: Puzzle) -> Game {
  kept.change(all => {
    before = saves.resume(all, puzzle)
    saves.make(edit all, move, puzzle)
    before
  })
}
