import codec
import sha256
import ./puzzle { answers }
import ./setting { all_on }

test "the darkest answers are the season's messages" {
  expect nights().map(it => it.puzzle.tower.readings(it.puzzle.darkest).join(" ")) == [
    "LET THEM PASS",
    "OWLS OWN THE NIGHT",
    "WE FLY BY THE STARS",
    "DIM IT FOR THE WREN",
    "GEESE CALL IN THE DARK",
    "A TERN SEES TWO SUMMERS",
    "SWIFTS SLEEP ON THE WING",
    "GLASS CAN LOOK LIKE OPEN SKY",
    "SMALL HEARTS CROSS THE WIDE SEA",
    "THE NORTH WIND LENDS A HAND",
    "COUNT THEM AS THEY CROSS THE MOON",
    "SEE YOU ALL BACK HERE IN SPRING",
  ]
}

// A game is saved under its tower's plan, so even a changed decoy strands the games saved for it.
test "the towers keep their wiring" {
  plans = nights().map(it => plan.write(it.puzzle.tower)).join(" ")
  expect codec.hex(sha256.sha256(plans))
    == "628a3c88e6448bbfacdb434afb8d598107a55df54b2d9c24c99d6637998c7fa5"
}

test "each tower starts unsolved, and has one darkest answer and some brighter ones" {
  for night in nights() {
    tower = night.puzzle.tower
    scores = answers(tower).map(answer => tower.darkness(answer))
    expect not tower.is_solved(all_on) and scores.size >= 2
    expect scores.count(score => score == night.puzzle.darkest_score()) == 1
  }
}

expect nights().map(it => it.puzzle.tower.switch_count) == [4, 5, 6, 7, 7, 8, 9, 9, 10, 11, 12, 12]
