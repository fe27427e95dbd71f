// How a lock is shown, on its switch, on its windows and beside a word.
import icons { Icon }
import ./game { Game }
import ./locks { is_locked, with_floor }
import ./setting { Circuit }

// A screen reader hears `told` after the name of the switch or the window.
pub table Padlock | icon: icons.Drawing | told: Str {
  unlocked        | icons.lock_open     | ""
  locked          | icons.lock          | ", locked"
  flagged         | icons.flag          | ", locked, and flagged as wrong"
}

pub fn padlock_on(game: Game, circuit: Circuit) -> Padlock {
  if game.shows_flag(circuit) { return :flagged }
  if is_locked(game.locks, circuit) { :locked } else { :unlocked }
}

// The button stays once the word is locked, so that the keyboard's focus isn't lost.
pub view WordLock(game: Game, row: Int, on.lock) {
  if game.puzzle.tower.floors.get(row) is some(floor) and floor.spells_word(game.setting) {
    word = floor.reading(game.setting)
    padlock: Padlock = if with_floor(game.locks, floor) == game.locks { :locked } else { :unlocked }
    <button
      class="plain word-lock {padlock.name}"
      aria-label={if padlock == :locked { "{word} is locked" } else { "Lock {word}" }}
      aria-disabled={padlock == :locked}
      on.click={on.lock()}
    >
      <Icon name={padlock.icon}/>
    </button>
  }
}
