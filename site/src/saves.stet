// What's saved of each game, and what a move does to it.
import json { Json }
import ./game { Game, resumes_as_it_was }
import ./history { History, Position }
import ./locks {
  Locks, are_free, is_locked, no_locks, unlocked_on, with_floor, with_lock, without_lock,
}
import ./plan { plans_differ }
import ./puzzle { Puzzle }
import ./rewired { Rewiring }
import ./setting { Circuit, Setting, all_on, thrown }
import ./tower { Tower }

// Settings are saved in place of scores, so that each one is checked again when it's read.
pub data SavedGame {
  setting: Setting = all_on,
  best: Setting? = none,
  // The game's `named`, under the name that storage has for it.
  hinted: List<Int> = [],
  locks: Locks = no_locks,
  history: History = History {},
  flagged: List<Int> = [],
}

SavedGame is Json

// A game is filed under its tower's key, so it can never be taken up on a different tower.
pub type Saves = Map<Text, SavedGame>

// A tower's key is its plan. A rewired tower's game stays under its first plan, where a tab that
// runs an older page keeps it too.
pub fn key_of(tower: Tower) -> Text {
  written = plan.write(tower)
  rewired.all.first_where(it => it.now == written)?.first else written
}

// Only the two wirings of one season tower share a saved game.
pub proof fn keys_differ(one: Tower, other: Tower) {
  require key_of(one) == key_of(other)
  claim one == other
    or rewired.all.has(Rewiring { first: plan.write(one), now: plan.write(other) })
    or rewired.all.has(Rewiring { first: plan.write(other), now: plan.write(one) })

  plans_differ(one, other)
}

pub type Move =
  | throw(Circuit)
  | switch_all_on
  | back_to_best
  | take_hint
  | lock(Circuit)
  | lock_word(row: Int)
  | unlock(Circuit)
  | unlock_all
  | undo
  | redo

pub fn read(text: Str) -> Saves? { json.try_decode<Saves>(text) else try salvage(text) }

// Reads each game by itself, so that a damaged one doesn't take the others with it.
fn salvage(text: Str) -> Saves? {
  var saves = Saves()
  for key, written in try json.try_decode<Map<Text, json.RawJson>>(text) {
    if json.try_decode<SavedGame>(written.text()) is some(saved) { saves[key] = saved }
  }

  saves
}

pub fn resume(saves: Saves, puzzle: Puzzle) -> Game {
  spec saved = saves.get(key_of(puzzle.tower)) else SavedGame {}
  claim result.puzzle == puzzle and result.named == saved.hinted and result.flagged == saved.flagged
  claim result.setting
    == if saved.setting < puzzle.tower.setting_count() { saved.setting } else { all_on }
  claim result.locks
    == if saved.locks < puzzle.tower.setting_count() { saved.locks } else { no_locks }

  // A best is neither made up nor lost.
  claim if result.best is some(best) { best == saved.best or best == result.setting }
  claim if saved.best is some(before) and puzzle.is_answer(before) {
    result.best is some(best) and puzzle.tower.darkness(best) >= puzzle.tower.darkness(before)
  }

  found = saves.get(key_of(puzzle.tower)) else return Game(puzzle)
  Game(
    puzzle,
    setting: found.setting,
    best: found.best,
    named: found.hinted,
    locks: found.locks,
    history: found.history,
    flagged: found.flagged,
  )
}

// Where a move should leave the switches and the locks.
spec fn position_after(before: Game, move: Move) -> Position {
  if move is :undo { return before.history.earlier.last() else before.position() }
  if move is :redo { return before.history.later.last() else before.position() }
  setting = match move {
    :throw(circuit) if is_locked(before.locks, circuit) => before.setting
    :throw(circuit) if circuit < before.puzzle.tower.switch_count => thrown(before.setting, circuit)
    :switch_all_on => unlocked_on(before.setting, before.locks)
    :back_to_best if before.best is some(best) and are_free(before.locks, before.setting, best) =>
      best
    else => before.setting
  }

  locks = match move {
    :lock(circuit) if circuit < before.puzzle.tower.switch_count => with_lock(before.locks, circuit)
    :lock_word(row)
      if before.puzzle.tower.floors.get(row) is some(floor) and floor.spells_word(before.setting) =>
        with_floor(before.locks, floor)
    :unlock(circuit) => without_lock(before.locks, circuit)
    :unlock_all => no_locks
    else => before.locks
  }

  Position { setting, locks }
}

// One step has gone from those that can be undone to those that can be redone, and none is lost.
spec fn is_one_undo_from(undone: Game, done: Game) -> Bool {
  done.history.earlier == undone.history.earlier + [undone.position()]
    and undone.history.later == done.history.later + [done.position()]
    and undone.best == done.best
}

// What the player should see after a move.
spec fn follows(after: Game, before: Game, move: Move) -> Bool {
  after.position() == position_after(before, move)
    and match move {
      :undo if not before.history.earlier.is_empty() => is_one_undo_from(after, before)
      :redo if not before.history.later.is_empty() => is_one_undo_from(before, after)
      else => after.history.records(before.history, before.position(), after.position())
    }
    and if move is :take_hint and before.next_flag() is some(circuit) {
      after.named == before.named and after.flagged == before.flagged + [circuit]
    } else if move is :take_hint and before.next_word() is some(row) {
      after.named == before.named + [row] and after.flagged == before.flagged
    } else {
      after.named == before.named and after.flagged == before.flagged
    }
}

// The page draws only what it takes up from the saves, so that's what these claims compare.
pub fn make(edit saves: Saves, move: Move, puzzle: Puzzle) {
  claim follows(resume(saves, puzzle), resume(old saves, puzzle), move)
  claim resume(saves, puzzle).keeps_best_of(resume(old saves, puzzle))
  claim resume(saves, puzzle).obeys_locks_of(resume(old saves, puzzle))

  // No other tower's game is touched.
  claim every key: Text {
    key == key_of(puzzle.tower) or saves.get(key) == (old saves).get(key)
  }

  var game = resume(saves, puzzle)
  spec before = game
  match move {
    :throw(circuit) => game.throw(circuit)
    :switch_all_on => game.switch_all_on()
    :back_to_best => game.back_to_best()
    :take_hint => game.take_hint()
    :lock(circuit) => game.lock(circuit)
    :lock_word(row) => game.lock_word(row)
    :unlock(circuit) => game.unlock(circuit)
    :unlock_all => game.unlock_all()
    :undo => game.undo()
    :redo => game.redo()
  }

  spec moved = game
  prove follows(moved, before, move)
  saves[key_of(puzzle.tower)] = SavedGame {
    setting: game.setting,
    best: game.best,
    hinted: game.named,
    locks: game.locks,
    history: game.history,
    flagged: game.flagged,
  }

  proof resumes_as_it_was(moved)
  prove resume(saves, puzzle) == moved
}

pub proof fn undo_takes_back_a_step(start: Game, move: Move, moved: Game, undone: Game) {
  require move is not :undo and follows(moved, start, move) and moved.position() != start.position()
  require follows(undone, moved, :undo)
  claim undone.setting == start.setting and undone.locks == start.locks
}

// Going back never changes the best, or shows the player an answer that they haven't found.
pub proof fn going_back_finds_nothing_new(start: Game, moved: Game) {
  require follows(moved, start, :back_to_best) and moved.keeps_best_of(start)
  claim moved.best == start.best
  claim moved.setting == start.setting or moved.setting == start.best
}

pub proof fn undo_then_redo_changes_nothing(start: Game, undone: Game, redone: Game) {
  require not start.history.earlier.is_empty() and redone.puzzle == start.puzzle
  require follows(undone, start, :undo) and follows(redone, undone, :redo)
  claim redone == start
}
