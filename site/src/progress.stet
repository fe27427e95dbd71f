// The player's games, which are kept in the browser.
import json { Json }
import storage
import ./game { Game }
import ./plan
import ./puzzle { Puzzle }
import ./setting { Circuit, Setting, all_on }

// Settings are saved in place of scores, so that each one is checked again when it's read.
data SavedGame { setting: Setting = all_on, best: Setting? = none, hinted: List<Int> = [] }
SavedGame is Json

// A game is filed under its tower's plan, so it can never be taken up on a different tower.
live saved = storage.slot("games", Map<Text, SavedGame>())

pub type Move = throw(Circuit) | switch_all_on | take_hint

pub fn game_of(puzzle: Puzzle) -> Game { resume(@saved.value, puzzle) }

// The move is made on the newest saved game, so that one tab can't undo another's best score.
pub fn make(move: Move, puzzle: Puzzle) {
  @saved.change(games => {
    var game = resume(games, puzzle)
    match move {
      :throw(circuit) => game.throw(circuit)
      :switch_all_on => game.switch_all_on()
      :take_hint => game.take_hint()
    }

    games[plan.write(puzzle.tower)] = SavedGame {
      setting: game.setting,
      best: game.best,
      hinted: game.hinted,
    }
  })
}

fn resume(games: Map<Text, SavedGame>, puzzle: Puzzle) -> Game {
  found = games.get(plan.write(puzzle.tower)) else return Game(puzzle)
  Game(puzzle, setting: found.setting, best: found.best, hinted: found.hinted)
}
