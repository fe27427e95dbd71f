import ./helpers { off }

const message: List<Text> = ["SWIFTS", "SLEEP", "ON", "THE", "WING"]

fn made_from(seed: Int) -> Puzzle { wire(message, 8, 9, seed) else panic("no wiring was found") }

test "a tower has the size that was asked for, and hides its message below brighter answers" {
  made = made_from(each(0..8))
  expect made.tower.width() == 8 and made.tower.switch_count == 9
  expect made.tower.readings(made.darkest) == message
  expect made.answer_count >= 2 and not made.tower.is_solved(off([]))
}

test "the seed decides the wiring" {
  expect made_from(1) == made_from(1) and made_from(1) != made_from(2)
}

test "a word that isn't listed can't be hidden" { expect wire(["OWL", "XYZZY"], 7, 4, 0) is none }
