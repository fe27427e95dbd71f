// One person's attempt at a puzzle.
import ./flock
import ./history { History, Position, is_step }
import ./locks {
  Locks, are_free, is_locked, no_locks, unlocked_on, with_floor, with_lock, without_lock,
}
import ./puzzle { Puzzle }
import ./setting { Circuit, Setting, all_on, is_on, max_switches, thrown }
import ./tower { same_words_same_score }
import ./words

pub type Game {
  pub readonly puzzle: Puzzle,
  pub readonly setting: Setting,
  pub readonly locks: Locks,
  // The darkest answer that the player has found so far.
  pub readonly best: Setting?,
  // The floors, counted from the roof, whose darkest words a hint has named.
  pub readonly named: List<Int>,
  // The circuits that a hint has caught locked the wrong way, however they stand now.
  pub readonly flagged: List<Int>,
  pub readonly history: History,
}
  // The switches never leave the settings that the puzzle's search went through.
  claim @setting < @puzzle.tower.setting_count()
  // Only the tower's own switches are locked.
  claim @locks < @puzzle.tower.setting_count()
  claim if @best is some(best) { @puzzle.is_answer(best) }
  // Whatever solves the tower is counted, whether or not anyone planned it.
  claim if @puzzle.tower.is_solved(@setting) {
    @best is some(best) and @puzzle.tower.darkness(best) >= @puzzle.tower.darkness(@setting)
  }
  // Undo and Redo go a step at a time, and never to a better answer than the best.
  claim @history.fits(Position { setting: @setting, locks: @locks })
  claim could_be_played(@puzzle, @best, @history)
  // These cover every move, even one that's added later.
  claim every method { @keeps_best_of(old self) }
  claim every method { @obeys_locks_of(old self) }

// Starts a game, or takes one up again. What's passed in may have been edited in storage, so a
// setting or locks that the tower doesn't have are dropped, and so is a best that doesn't solve it,
// or a history that couldn't have been played.
pub fn Game.new(
  puzzle: Puzzle,
  setting: Setting = all_on,
  best: Setting? = none,
  named: List<Int> = [],
  locks: Locks = no_locks,
  history: History = History {},
  flagged: List<Int> = [],
) -> Game {
  claim result.puzzle == puzzle and result.named == named and result.flagged == flagged
  claim result.setting == if setting < puzzle.tower.setting_count() { setting } else { all_on }
  claim result.locks == if locks < puzzle.tower.setting_count() { locks } else { no_locks }
  claim result.history
    == if history.fits(result.position()) and could_be_played(puzzle, result.best, history) {
      history
    } else {
      History {}
    }

  // The best is the one that was saved, or the answer that the switches stand on, or none at all.
  claim if result.best is some(kept) { kept == best or kept == result.setting }
  claim if best is some(saved) and puzzle.is_answer(saved) {
    result.best is some(kept) and puzzle.tower.darkness(kept) >= puzzle.tower.darkness(saved)
  }

  start = if setting < puzzle.tower.setting_count() { setting } else { all_on }
  checked = if best is some(saved) and puzzle.is_answer(saved) { best } else { none }
  locked = if locks < puzzle.tower.setting_count() { locks } else { no_locks }
  better = better_of(puzzle, checked, start)
  is_sound = history.fits(Position { setting: start, locks: locked })
    and could_be_played(puzzle, better, history)
  steps = if is_sound { history } else { History {} }
  Game { puzzle, setting: start, locks: locked, best: better, named, flagged, history: steps }
}

fn could_be_played(puzzle: Puzzle, best: Setting?, history: History) -> Bool {
  history.earlier.all(position => could_be_reached(puzzle, best, position))
    and history.later.all(position => could_be_reached(puzzle, best, position))
}

fn could_be_reached(puzzle: Puzzle, best: Setting?, position: Position) -> Bool {
  position.setting < puzzle.tower.setting_count()
    and position.locks < puzzle.tower.setting_count()
    and better_of(puzzle, best, position.setting) == best
}

// Taking a game up again changes nothing.
pub proof fn resumes_as_it_was(game: Game) {
  claim Game(
    game.puzzle,
    setting: game.setting,
    best: game.best,
    named: game.named,
    locks: game.locks,
    history: game.history,
    flagged: game.flagged,
  ) == game
}

fn better_of(puzzle: Puzzle, best: Setting?, setting: Setting) -> Setting? {
  if not puzzle.tower.is_solved(setting) { return best }
  earlier = best else return setting
  if puzzle.tower.darkness(setting) > puzzle.tower.darkness(earlier) { setting } else { earlier }
}

// A switch that's locked is ignored, and so is one that the tower doesn't have.
pub fn Game.throw(edit self, circuit: Circuit) {
  claim @setting
    == if circuit < @puzzle.tower.switch_count and not is_locked(@locks, circuit) {
      thrown(old @setting, circuit)
    } else {
      old @setting
    }

  claim @named == old @named and @locks == old @locks

  if is_locked(@locks, circuit) { return }
  if circuit < @puzzle.tower.switch_count { @move_to(thrown(@setting, circuit)) }
}

pub fn Game.switch_all_on(edit self) {
  claim @setting == unlocked_on(old @setting, @locks)
  claim @named == old @named and @locks == old @locks

  @move_to(unlocked_on(@setting, @locks))
}

// It goes all the way or not at all. A locked switch never moves, and moving just the others could
// land on an answer that the player hasn't found.
pub fn Game.back_to_best(edit self) {
  claim @setting
    == if old @best is some(best) and are_free(old @locks, old @setting, best) {
      best
    } else {
      old @setting
    }

  claim @history.records(old @history, old @position(), @position())
  claim identical(self, Game { ..old self, setting: @setting, history: @history })

  best = @best else return
  if @locks_in_the_way().is_empty() { @move_to(best) }
}

// The locked switches that going back would have to move, from the lowest up.
pub fn Game.locks_in_the_way(self) -> List<Circuit> {
  claim every circuit: Circuit {
    result.has(circuit)
      == (@best is some(best)
        and is_locked(@locks, circuit)
        and is_on(@setting, circuit) != is_on(best, circuit))
  }

  best = @best else return []
  var found = List<Circuit>()
  for circuit in 0..max_switches {
    if is_locked(@locks, circuit) and is_on(@setting, circuit) != is_on(best, circuit) {
      found.push(circuit)
    }
  }

  found
}

pub fn Game.lock(edit self, circuit: Circuit) {
  if circuit < @puzzle.tower.switch_count { @set_locks(with_lock(@locks, circuit)) }
}

// A floor that doesn't spell a word is ignored. Another tab may have just spoiled it.
pub fn Game.lock_word(edit self, row: Int) {
  claim @locks
    == if @puzzle.tower.floors.get(row) is some(ticked) and ticked.spells_word(@setting) {
      with_floor(old @locks, ticked)
    } else {
      old @locks
    }

  claim @history.records(old @history, old @position(), @position())
  claim identical(self, Game { ..old self, locks: @locks, history: @history })

  floor = @puzzle.tower.floors.get(row) else return
  if floor.spells_word(@setting) { @set_locks(with_floor(@locks, floor)) }
}

pub fn Game.unlock(edit self, circuit: Circuit) { @set_locks(without_lock(@locks, circuit)) }

pub fn Game.unlock_all(edit self) { @set_locks(no_locks) }

fn Game.move_to(edit self, setting: Setting) {
  proved require setting < @puzzle.tower.setting_count()
  proved require setting == @setting or is_step(@position(), Position { setting, locks: @locks })

  @history.record(@position(), Position { setting, locks: @locks })
  @setting = setting
  @best = better_of(@puzzle, @best, setting)
}

fn Game.set_locks(edit self, locks: Locks) {
  proved require locks < @puzzle.tower.setting_count()

  @history.record(@position(), Position { setting: @setting, locks })
  @locks = locks
}

pub fn Game.position(self) -> Position { Position { setting: @setting, locks: @locks } }

pub fn Game.undo(edit self) {
  before = @history.undo(@position()) else return
  @setting = before.setting
  @locks = before.locks
}

pub fn Game.redo(edit self) {
  after = @history.redo(@position()) else return
  @setting = after.setting
  @locks = after.locks
}

// No move loses the player's best score, or credits them with a setting that they didn't reach.
// Only a darker answer replaces their best, so of two that tie, it's the one that they found first.
pub spec fn Game.keeps_best_of(self, earlier: Game) -> Bool {
  @puzzle == earlier.puzzle
    and (@best == earlier.best or @best == @setting)
    and if earlier.best is some(before) {
      @best is some(now)
        and (now == before or @puzzle.tower.darkness(now) > @puzzle.tower.darkness(before))
    } else {
      true
    }
}

// No move throws a switch that was locked.
pub spec fn Game.obeys_locks_of(self, earlier: Game) -> Bool {
  every circuit: Circuit {
    if is_locked(earlier.locks, circuit) {
      is_on(@setting, circuit) == is_on(earlier.setting, circuit)
    }
  }
}

pub fn Game.darkness(self) -> Int { @puzzle.tower.darkness(@setting) }

// The birds that an answer earns: its share of the darkest score, out of 100 and rounded down.
spec fn earned(puzzle: Puzzle, answer: Setting) -> Int {
  darkest = puzzle.tower.darkness(puzzle.darkest)
  if darkest == 0 { 100 } else { 100 * puzzle.tower.darkness(answer) / darkest }
}

// How many birds get through as the switches stand. It's none while the flock has to wait.
pub fn Game.birds(self) -> Int? {
  claim (result is not none) == @puzzle.tower.is_solved(@setting)
  claim if result is some(birds) { birds == earned(@puzzle, @setting) }
  claim (result == flock.size)
    == (@puzzle.tower.is_solved(@setting) and @darkness() == @puzzle.darkest_score())

  if not @puzzle.tower.is_solved(@setting) { return none }
  flock.birds_through(@darkness(), @puzzle.darkest_score())
}

// Of two answers to one tower, the darker always lets more birds through.
pub proof fn darker_is_better(brighter: Game, darker: Game) {
  require brighter.puzzle == darker.puzzle and brighter.darkness() < darker.darkness()
  claim if brighter.birds() is some(fewer) and darker.birds() is some(more) { fewer < more }
}

// The birds that the player is credited with. It's none until they've solved the tower.
pub fn Game.best_birds(self) -> Int? {
  claim if @best is some(best) { result == earned(@puzzle, best) } else { result is none }

  // They're never credited with fewer than they can see getting through.
  claim if @birds() is some(passing) { result is some(credited) and credited >= passing }
  claim (result == flock.size) == @has_found_darkest()

  flock.birds_through(@puzzle.tower.darkness(try @best), @puzzle.darkest_score())
}

spec fn Game.has_found_darkest(self) -> Bool {
  @best is some(best) and @puzzle.tower.darkness(best) == @puzzle.darkest_score()
}

// No move takes away birds that the player has been credited with.
pub proof fn birds_are_kept(earlier: Game, later: Game) {
  require later.keeps_best_of(earlier)
  claim if earlier.best_birds() is some(before) {
    later.best_birds() is some(now) and now >= before
  }
}

// The season's total.
pub fn total_birds(games: [Game]) -> Int {
  claim result
    == games.sum(game => if game.best is some(best) { earned(game.puzzle, best) } else { 0 })
  claim 0 <= result <= games.size * flock.size

  // The page says that the city is as dark as it can be just when it is.
  claim (result == games.size * flock.size) == every game in games { game.has_found_darkest() }

  prove every game in games {
    0 <= (game.best_birds() else 0) <= flock.size
      and ((game.best_birds() else 0) == flock.size) == game.has_found_darkest()
  }

  games.sum(game => game.best_birds() else 0)
}

// The word that the player has been told for this floor, if any.
pub fn Game.named_word(self, row: Int) -> Text? {
  claim (result is not none) == (@named.has(row) and 0 <= row < @puzzle.tower.floors.size)
  claim if result is some(word) { word == @puzzle.message()[row] and words.is_listed(word) }

  if not @named.has(row) { return none }
  (try @puzzle.tower.floors.get(row)).reading(@puzzle.darkest)
}

// The floor whose word is to be named next, which is the highest where it would be news. Someone
// who has tied with the darkest answer gets none, even if their words are different.
pub fn Game.next_word(self) -> Int? {
  claim (result is none)
    == (@birds() == flock.size or every row in 0..@puzzle.tower.floors.size { not @is_news(row) })
  claim if result is some(row) {
    @is_news(row) and every higher in 0..row { not @is_news(higher) }
  }

  if @birds() == flock.size { return none }
  for row, floor in @puzzle.tower.floors {
    if not @named.has(row) and floor.reading(@setting) != floor.reading(@puzzle.darkest) {
      return row
    }
  }

  none
}

// The player hasn't been told this floor's darkest word, and can't read it there either.
spec fn Game.is_news(self, row: Int) -> Bool {
  @puzzle.tower.floors.get(row) is some(floor)
    and not @named.has(row)
    and floor.reading(@setting) != floor.reading(@puzzle.darkest)
}

// Whoever has spelled every word that was named, and has none to come, gets every bird through.
pub proof fn hints_lead_to_the_darkest(game: Game) {
  require game.next_word() is none
  require every row, floor in game.puzzle.tower.floors {
    if game.named_word(row) is some(word) { floor.reading(game.setting) == word }
  }

  claim game.birds() == flock.size

  if game.birds() != flock.size {
    prove every row, floor in game.puzzle.tower.floors {
      not game.is_news(row) and floor.reading(game.setting) == floor.reading(game.puzzle.darkest)
    }

    // So the switches stand on an answer that's as dark as the darkest.
    same_words_same_score(game.puzzle.tower, game.setting, game.puzzle.darkest)
  }
}

// This is private, since nothing but a hint may tell whether a lock is right.
fn Game.is_locked_wrong(self, circuit: Circuit) -> Bool {
  is_locked(@locks, circuit) and is_on(@setting, circuit) != is_on(@puzzle.darkest, circuit)
}

pub fn Game.shows_flag(self, circuit: Circuit) -> Bool {
  claim result
    == (@flagged.has(circuit)
      and is_locked(@locks, circuit)
      and is_on(@setting, circuit) != is_on(@puzzle.darkest, circuit))

  @flagged.has(circuit) and @is_locked_wrong(circuit)
}

spec fn Game.needs_flag(self, circuit: Circuit) -> Bool {
  @is_locked_wrong(circuit) and not @shows_flag(circuit)
}

// The lowest-numbered wrong lock that has no flag yet. There's none while every bird gets through.
pub fn Game.next_flag(self) -> Circuit? {
  claim (result is none)
    == (@birds() == flock.size or every circuit: Circuit { not @needs_flag(circuit) })
  claim if result is some(circuit) {
    @needs_flag(circuit) and every lower in 0..circuit { not @needs_flag(lower) }
  }

  if @birds() == flock.size { return none }
  for circuit in 0..max_switches {
    if @is_locked_wrong(circuit) and not @flagged.has(circuit) { return circuit }
  }

  none
}

// A hint is offered for any lock that hasn't been flagged, right or wrong. If it were offered only
// for a wrong one, the button would give that away without being pressed.
pub fn Game.offers_hint(self) -> Bool {
  claim result
    == (@birds() != flock.size
      and (@next_word() is not none
        or any circuit: Circuit { is_locked(@locks, circuit) and not @flagged.has(circuit) }))
  claim if @next_flag() is not none or @next_word() is not none { result }

  if @birds() == flock.size { return false }
  for circuit in 0..max_switches {
    if is_locked(@locks, circuit) and not @flagged.has(circuit) { return true }
  }

  @next_word() is not none
}

// Whoever has unlocked each flagged switch, and has no flag to come, can reach the darkest answer.
pub proof fn no_lock_is_left_in_the_way(game: Game, circuit: Circuit) {
  require game.birds() != flock.size and game.next_flag() is none
  require is_locked(game.locks, circuit) and not game.shows_flag(circuit)
  claim is_on(game.setting, circuit) == is_on(game.puzzle.darkest, circuit)
}

// A hint flags a switch or names a floor's word.
pub type Hint = flag(Circuit) | word(row: Int)

// A wrong lock is flagged in place of naming a word.
pub fn Game.next_hint(self) -> Hint? {
  if @next_flag() is some(circuit) { return :flag(circuit) }
  :word(try @next_word())
}

pub fn Game.take_hint(edit self) {
  claim @setting == old @setting and @best == old @best
  claim if (old self).next_flag() is none and (old self).next_word() is some(row) {
    @named == old @named + [row]
  } else {
    @named == old @named
  }

  hint = @next_hint() else return
  match hint {
    :flag(circuit) => @flagged.push(circuit)
    :word(row) => @named.push(row)
  }
}
