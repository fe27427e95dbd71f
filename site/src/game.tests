import ./helpers { off, puzzle_of, small_plan }

test "the flock waits for an answer, and more of it passes a darker one" {
  var game = Game(puzzle_of(small_plan))
  expect game.birds() is none and game.best_birds() is none
  game.throw(3)
  expect game.birds() == 33
  game.throw(1)
  expect game.birds() == 66
  game.throw(2)
  expect game.birds() == 100
}

test "the best answer outlasts a brighter one, and starting over" {
  var game = Game(puzzle_of(small_plan), setting: off([2, 4]))
  game.throw(1)
  expect game.birds() == 33 and game.best_birds() == 66
  game.switch_all_on()
  expect game.birds() is none and game.best == off([2, 4])
}

test "the total counts each game's best, and nothing for one that's unsolved" {
  puzzle = puzzle_of(small_plan)
  games = [Game(puzzle, setting: off([4]), best: off([2, 4])), Game(puzzle, setting: off([1]))]
  expect total_birds(games) == 66 and total_birds([]) == 0
  expect total_birds([games[0], Game(puzzle, best: off([2, 3, 4]))]) == 166
}

test "a darker tower that spells nothing isn't a best" {
  var game = Game(puzzle_of(small_plan))
  game.throw(0)
  expect game.darkness() == 6 and game.best is none
}

test "a switch that the tower doesn't have does nothing" {
  var game = Game(puzzle_of(small_plan))
  game.throw(4)
  expect game.setting == all_on
}

test "a saved game that doesn't fit the tower is dropped" {
  game = Game(puzzle_of(small_plan), setting: off([5]), best: each(off([1]), off([4, 5])))
  expect game.setting == all_on and game.best is none
}

test "a game is taken up with the darker of its saved best and its switches, and no more" {
  (setting, saved, kept) = each<(Setting, Setting?, Setting?)>(
    (all_on, off([4]), off([4])),
    (off([4]), none, off([4])),
    (off([2, 4]), off([4]), off([2, 4])),
    (off([2, 4]), off([3, 4]), off([3, 4])),
    (off([4]), off([1]), off([4])),
  )

  expect Game(puzzle_of(small_plan), setting: setting, best: saved).best == kept
}

test "hints give the darkest words one floor at a time, and then run out" {
  var game = Game(puzzle_of(small_plan))
  game.take_hint()
  expect game.named_word(0) == "PAN" and game.named_word(1) is none
  game.take_hint()
  expect game.named_word(1) == "BAN" and game.next_word() is none
}

test "a saved hint for a floor that the tower doesn't have is ignored" {
  game = Game(puzzle_of(small_plan), named: [-1, 2])
  expect game.named_word(each(-1, 0, 1, 2)) is none and game.next_word() == 0
}

test "a hint skips a floor that already has its darkest word" {
  expect Game(puzzle_of("C1A1T1S2-D1O1X3X2-A1X3X3X3"), setting: off([2])).next_word() == 1
}

test "an answer that ties with the darkest lets every bird through, and needs no hint" {
  game = Game(puzzle_of("O1W1L1S2K2Y2-F1L1Y1A2I2R2"), setting: off([each(1, 2)]))
  expect game.birds() == 100 and game.next_word() is none
}

// The switches that are locked, numbered from 1 as on the page.
fn locked(game: Game) -> List<Int> {
  List.filled_by(12, circuit => circuit + 1).filter(number => is_locked(game.locks, number - 1))
}

test "a locked switch stays as it is, on or off, until it's unlocked" {
  start = each(all_on, off([2]))
  var game = Game(puzzle_of(small_plan), setting: start)
  game.lock(1)
  game.throw(1)
  expect game.setting == start and locked(game) == [2]
  game.unlock(1)
  game.throw(1)
  expect game.setting != start and locked(game) == []
}

test "all lights on turns on only the unlocked switches, and keeps the locks" {
  var game = Game(puzzle_of(small_plan), setting: off([2, 3, 4]))
  game.lock(0)
  game.lock(3)
  game.switch_all_on()
  expect game.setting == off([4]) and locked(game) == [1, 4]
  game.unlock_all()
  expect game.setting == off([4]) and locked(game) == []
}

test "an answer that's reached by all lights on counts as a best" {
  var game = Game(puzzle_of(small_plan), setting: off([1, 4]))
  game.lock(3)
  game.switch_all_on()
  expect game.best == off([4])
}

test "a switch that the tower doesn't have can't be locked, even in a saved game" {
  var game = Game(puzzle_of(small_plan), locks: each(no_locks, with_lock(no_locks, 4)))
  game.lock(4)
  expect locked(game) == []
}

test "locking a word adds its floor's switches, lit or dark, and any other row adds none" {
  var game = Game(puzzle_of("C1A1T1S2-D1O1X3X2-A1X3X3X3"), setting: off([2]))
  for row in [-1, 1, 2, 3] { game.lock_word(row) }
  expect locked(game) == []
  game.lock_word(0)
  expect locked(game) == [1, 2]
  game.unlock(0)
  game.lock(2)
  game.lock_word(0)
  expect locked(game) == [1, 2, 3]
}

test "undo puts back the switches and the locks, and keeps the best and the hints" {
  var game = Game(puzzle_of(small_plan))
  game.throw(3)
  game.take_hint()
  game.lock_word(0)
  end = copy game
  game.undo()
  expect game.setting == off([4]) and locked(game) == []
  for _ in 0..2 { game.undo() }
  expect game.setting == all_on and game.best == off([4]) and game.named_word(0) == "PAN"
  for _ in 0..3 { game.redo() }
  expect game == end
}

test "a press that changes nothing isn't a step, and leaves what can be redone" {
  var game = Game(puzzle_of(small_plan), setting: off([4]))
  game.unlock_all()
  game.unlock(0)
  expect game.history == History {}
  game.lock_word(0)
  game.unlock_all()
  game.undo()
  before = copy game
  game.throw(0)
  game.switch_all_on()
  game.lock(0)
  game.lock_word(1)
  expect game == before and game.history.later.size == 1
}

test "saved steps that couldn't have been taken are dropped, and the rest of the game is kept" {
  locks = with_lock(no_locks, 0)
  (path, is_kept) = each<(List<Position>, Bool)>(
    ([Position { setting: off([2]), locks }], true),
    ([Position { setting: all_on, locks }], false),    // It changes nothing.
    ([Position { setting: off([1]), locks }], false),  // These three move a locked switch.
    ([Position { setting: off([1]), locks: no_locks }], false),
    ([Position { setting: off([1]), locks }, Position { setting: off([2]), locks }], false),
    ([Position { setting: off([5]), locks }], false),  // The tower has four switches.
    ([Position { setting: all_on, locks: with_lock(locks, 4) }], false),
    ([Position { setting: off([4]), locks }], false),  // It would have been a best.
    (List.filled_by(50, i => Position { setting: off([2 + i % 2]), locks }), true),
    (List.filled_by(51, i => Position { setting: off([2 + i % 2]), locks }), false),
  )

  history = each(History { earlier: path }, History { later: path })
  game = Game(puzzle_of(small_plan), locks: locks, history: history)
  expect locked(game) == [1] and game.history == if is_kept { history } else { History {} }
}

test "no lock is flagged while an answer that ties with the darkest lets every bird through" {
  var game = Game(puzzle_of("O1W1L1S2K2Y2-F1L1Y1A2I2R2"), setting: off([each(1, 2)]))
  game.lock_word(0)
  game.take_hint()
  expect locked(game) == [1, 2] and game.flagged == [] and not game.offers_hint()
}

test "the next hint is a flag while a lock is wrong, and then a word, until they run out" {
  var game = Game(puzzle_of(small_plan), named: [0])
  game.lock(3)
  for expected in [Hint.flag(3), :word(1)] {
    expect game.next_hint() == expected
    game.take_hint()
  }

  expect game.next_hint() is none and game.flagged == [3] and game.named == [0, 1]
}

test "a saved flag for a switch that the tower doesn't have is ignored" {
  var game = Game(puzzle_of(small_plan), flagged: [-1, 4, 99])
  game.lock(3)
  expect not game.shows_flag(each(3, 4)) and game.next_flag() == 3
}

test "going back to the best is one step, and changes nothing else" {
  var game = Game(puzzle_of(small_plan), setting: off([1, 3]), best: off([2, 4]), named: [0])
  game.back_to_best()
  expect game.setting == off([2, 4]) and game.best == off([2, 4]) and game.named == [0]
  game.undo()
  expect game.setting == off([1, 3]) and game.history.earlier.is_empty()
}

test "going back does nothing without a best, or while the switches stand on it" {
  var game = Game(puzzle_of(small_plan), setting: each(off([2]), off([4])))
  game.throw(0)
  game.undo()
  before = copy game
  game.back_to_best()
  expect game == before and game.history.later.size == 1
}

test "of two answers that are equally dark, going back leads to the one that was found first" {
  (first, second) = each((2, 3), (3, 2))
  var game = Game(puzzle_of(small_plan))
  for number in [4, first, first, second] { game.throw(number - 1) }
  expect game.setting == off([second, 4]) and game.birds() == game.best_birds()
  game.back_to_best()
  expect game.setting == off([first, 4])
}

test "going back keeps the locks that agree with the best" {
  var game = Game(puzzle_of(small_plan), setting: off([1, 4]), best: off([2, 4]))
  for number in [3, 4] { game.lock(number - 1) }
  game.back_to_best()
  expect game.setting == off([2, 4]) and locked(game) == [3, 4]
}

// Moving just the others would show PLANT in the first case, and the darkest answer in the second.
test "going back moves nothing if it would have to move a locked switch" {
  var game = Game(puzzle_of(small_plan), setting: off([1, 3]), best: off([2, 4]))
  game.lock(each(2, 3) - 1)
  before = copy game
  game.back_to_best()
  expect game == before
}
