// What the page says of a move.
import ./facade { floor_name }
import ./game { Game }
import ./locks { is_locked }
import ./saves { Move }

// A notice is shown to everyone for a while. Only a screen reader is told an announcement.
pub type Remark = notice(text: Text, duration: Duration) | announcement(text: Text)

const usual_time = 5s
const short_time = 3s

// The game is the one that the move was made on, as it stood before.
pub fn about(move: Move, game: Game) -> Remark? {
  match move {
    :throw(circuit) if is_locked(game.locks, circuit) =>
      :notice("Switch {circuit + 1} is locked.", short_time)
    :take_hint => about_hint(game)
    :back_to_best => about_locks_in_the_way(game)
    else => none
  }
}

// A word is drawn beside its floor, where only a screen reader would miss it. But a flag is small,
// and a hint that finds nothing would look like a press that was missed.
fn about_hint(game: Game) -> Remark? {
  match game.next_hint() {
    some(:word(row)) =>
      :announcement("{floor_name(game.puzzle.tower, row)}: try {game.puzzle.message()[row]}.")
    some(:flag(circuit)) => :notice("Switch {circuit + 1} is locked the wrong way.", usual_time)
    none if game.offers_hint() =>
      :notice("There’s no lock left to flag, and no word to name.", usual_time)
    none => none
  }
}

fn about_locks_in_the_way(game: Game) -> Remark? {
  var numbers = game.locks_in_the_way().map(circuit => "{circuit + 1}")
  last = try numbers.pop()
  switches = if numbers.is_empty() {
    "switch {last}"
  } else {
    "switches {numbers.join(", ")} and {last}"
  }

  :notice("Unlock {switches} to go back to your best.", usual_time)
}
