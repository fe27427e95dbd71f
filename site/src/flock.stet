// How many birds get past a solved tower.

// A tower has fewer windows than the flock has birds, so each dark window saves at least one.
pub const size = 100

pub fn birds_through(darkness: Int, darkest: Int) -> Int {
  proved require 0 <= darkness <= darkest <= size
  claim 0 <= result <= size
  claim (result == size) == (darkness == darkest)

  // It's the score's share of the darkest possible, out of 100 and rounded down.
  claim if darkest > 0 { result * darkest <= 100 * darkness < (result + 1) * darkest }

  if darkness == darkest { size } else { size * darkness / darkest }
}

pub proof fn darker_saves_more(brighter: Int, darker: Int, darkest: Int) {
  require 0 <= brighter < darker <= darkest <= size
  claim birds_through(brighter, darkest) < birds_through(darker, darkest)
}
