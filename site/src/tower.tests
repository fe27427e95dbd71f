import ./helpers { off, small_plan, tower_of }

test "a floor reads as its lit letters, from left to right" {
  tower = tower_of(small_plan)
  expect tower.readings(off([])) == ["PLAXNT", "QBRAND"]
  expect tower.readings(off([2, 4])) == ["PANT", "BAND"]
  expect tower.readings(off([1, 2, 3, 4])) == ["", ""]
}

test "a tower is solved only if every floor spells a word" {
  tower = tower_of("C1A1T1S2-D1O1G1X2")
  expect tower.floors[0].spells_word(off([])) and not tower.is_solved(off([]))
  expect tower.is_solved(off([2]))
}

test "a floor that's wholly dark doesn't spell a word" {
  expect not tower_of(small_plan).is_solved(off([1, 2, 3, 4]))
}

test "the score counts windows, and not switches" {
  tower = tower_of(small_plan)
  expect tower.darkness(off([])) == 0 and tower.darkness(off([2, 4])) == 4
  expect tower.darkness(off([1])) == 6 and tower.window_count() == 12
}

test "a window on a switch that the tower doesn't have is refused" {
  floors = tower_of(small_plan).floors
  expect Tower.of(floors, 4) is not none and Tower.of(floors, 3) is none
}
