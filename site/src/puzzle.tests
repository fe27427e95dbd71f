import ./helpers { off, puzzle_of, small_plan, tower_of }
import ./words

test "every answer is found, and the darkest is chosen" {
  puzzle = puzzle_of(small_plan)
  expect answers(puzzle.tower) == [off([4]), off([2, 4]), off([3, 4]), off([2, 3, 4])]
  expect puzzle.answer_count == 4 and puzzle.darkest_score() == 6
  expect puzzle.message() == ["PAN", "BAN"]
}

test "the darkest answer needn't have the most switches off" {
  // Switch 1 alone leaves OWL and SKY, while switches 2 and 3 leave FIRE and LAMP.
  puzzle = puzzle_of("F1O2I1W3R1L2E1-S2L1K3A1Y2M1P1")
  expect puzzle.darkest == off([1]) and puzzle.darkest_score() == 8
  expect puzzle.answer_count == 2
}

test "a tower with no answer isn't a puzzle" { expect Puzzle.of(tower_of("Q1X2-Z1J2")) is none }

test "the twelfth switch is tried too" {
  puzzle = puzzle_of("X1X2X3X4X5X6A7X8-X1X2X3X4X5X6I7X8-X9X10X11X12X12X12A7X8-X9X10X11X12X1X1I7X8")
  expect puzzle.darkest == off([1, 2, 3, 4, 5, 6, 8, 9, 10, 11, 12]) and puzzle.answer_count == 1
}

// With so few letters, random towers often have several answers.
type Glyph = a | t | e | s
type Wire = Int where 1 <= it <= 3

// This model shares nothing with the rules but the word list. It gives each answer's score.
fn scores_by_hand(floors: [List<(Text, Int)>]) -> List<Int> {
  var scores = List<Int>()
  for lit in ["", "1", "2", "3", "12", "13", "23", "123"] {
    var dark = 0, is_answer = true
    for floor in floors {
      var word = ""
      for (letter, wire) in floor {
        if lit.contains("{wire}") { word += letter } else { dark += 1 }
      }

      if not words.all.has(word) { is_answer = false }
    }

    if is_answer { scores.push(dark) }
  }

  scores
}

test "the search agrees with a plain model" (glyphs: [Glyph; 8], wires: [Wire; 2]) {
  wiring = [1, 2, 3, wires[0], 3, wires[1], 1, 2]
  windows = List.filled_by(8, i => (glyphs[i].name.upper_ascii(), Int(wiring[i])))
  floors: List<List<(Text, Int)>> = [windows[..4], windows[4..]]
  plan = floors.map(floor => floor.map(((letter, wire)) => "{letter}{wire}").join("")).join("-")

  scores = scores_by_hand(floors)
  puzzle = Puzzle.of(tower_of(plan))
  expect puzzle.map(it => it.darkest_score()) == scores.max()
  expect (puzzle?.answer_count else 0) == scores.size
}
