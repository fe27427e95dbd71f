import codec
import sha256
import ./puzzle { answers }
import ./saves
import ./setting { all_on }

test "the darkest answers are the season's messages" {
  expect nights().map(it => it.puzzle.message().join(" ")) == [
    "LET THEM PASS",
    "OWLS OWN THE NIGHT",
    "WE FLY BY THE STARS",
    "DIM IT FOR THE WREN",
    "GEESE CALL IN THE DARK",
    "A TERN SEES TWO SUMMERS",
    "SWIFTS SLEEP ON THE WING",
    "GLASS CAN LOOK LIKE OPEN SKY",
    "SMALL HEARTS CROSS THE WIDE SEA",
    "THE NORTH WIND LENDS A HAND",
    "COUNT THEM AS THEY CROSS THE MOON",
    "SEE YOU ALL BACK HERE IN SPRING",
  ]
}

// Even a changed decoy strands a tower's saved games, unless it's listed in rewired.stet.
test "the towers keep the keys that their games are saved under" {
  keys = nights().map(it => saves.key_of(it.puzzle.tower)).join(" ")
  expect codec.hex(sha256.sha256(keys))
    == "628a3c88e6448bbfacdb434afb8d598107a55df54b2d9c24c99d6637998c7fa5"
}

test "the towers keep their wiring" {
  plans = nights().map(it => plan.write(it.puzzle.tower)).join(" ")
  expect codec.hex(sha256.sha256(plans))
    == "cd5336c8fd2103c97b54093f447d59cb15f9c99bd7d3bb91c5e20a1799b3b471"
}

// A best is saved as a setting, and its birds are a share of the darkest score. So an answer that
// came or went with a change to the word list could change what a player has been credited with.
test "the towers keep their answers, each with its score" {
  towers = nights().map(it => it.puzzle.tower)
  expect towers.map(tower => answers(tower).map(answer => (answer, tower.darkness(answer)))) == [
    [(2, 3), (10, 10)],
    [(2, 6), (10, 9), (18, 10), (26, 13)],
    [(4, 6), (5, 11), (36, 15), (37, 20)],
    [(9, 11), (13, 17), (73, 14), (77, 20)],
    [(65, 13), (73, 16), (96, 19), (104, 22)],
    [(22, 12), (38, 18), (150, 20), (166, 26)],
    [(42, 11), (58, 14), (162, 17), (178, 20)],
    [(96, 11), (224, 19), (322, 17), (450, 25)],
    [(268, 17), (284, 22), (776, 12), (792, 17)],
    [(192, 11), (449, 21), (582, 22), (839, 32)],
    [(25, 14), (153, 23), (595, 27), (723, 36)],
    [(517, 15), (1053, 26), (2881, 27), (3417, 38)],
  ]
}

test "each tower starts unsolved, and has one darkest answer and some brighter ones" {
  for night in nights() {
    tower = night.puzzle.tower
    scores = answers(tower).map(answer => tower.darkness(answer))
    expect not tower.is_solved(all_on) and scores.size >= 2
    expect scores.count(score => score == night.puzzle.darkest_score()) == 1
  }
}

expect nights().map(it => it.puzzle.tower.switch_count) == [4, 5, 6, 7, 7, 8, 9, 9, 10, 11, 12, 12]
