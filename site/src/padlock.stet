// How a lock is shown, on its switch and on its windows.
import icons
import ./game { Game }
import ./locks { is_locked }
import ./setting { Circuit }

// A screen reader hears `told` after the name of the switch or the window.
pub table Padlock | icon: icons.Drawing | told: Str {
  unlocked        | icons.lock_open     | ""
  locked          | icons.lock          | ", locked"
}

pub fn padlock_on(game: Game, circuit: Circuit) -> Padlock {
  if is_locked(game.locks, circuit) { :locked } else { :unlocked }
}
