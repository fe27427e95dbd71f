import ./helpers { off }

const message: List<Text> = ["SWIFTS", "SLEEP", "ON", "THE", "WING"]

fn made_from(seed: Int) -> Puzzle { wire(message, 8, 9, seed) else panic("no wiring was found") }

test "a tower has the size that was asked for, and hides its message below brighter answers" {
  made = made_from(each(0..8))
  expect made.tower.width() == 8 and made.tower.switch_count == 9
  expect made.message() == message
  expect made.answer_count >= 2 and not made.tower.is_solved(off([]))
}

test "the seed decides the wiring" {
  expect made_from(1) == made_from(1) and made_from(1) != made_from(2)
}

test "a word that isn't listed can't be hidden" { expect wire(["OWL", "XYZZY"], 7, 4, 0) is none }

// Short words tie easily, since a stray A or I is a word too.
test "a made tower doesn't start solved, and nothing ties with its message" {
  for seed in 0..200 {
    made = wire(["A", "I"], 4, 3, seed) else panic("no wiring was found")
    expect not made.tower.is_solved(off([]))
    for other in answers(made.tower) {
      expect other == made.darkest or made.tower.darkness(other) < made.darkest_score()
    }
  }
}
