// A puzzle is a tower that's been tried under every setting, and is known to have an answer.
import ./setting { Setting }
import ./tower { Tower }

pub type Puzzle {
  pub readonly tower: Tower,
  pub readonly darkest: Setting,
  pub readonly answer_count: Int,
}
  // The darkest score can be reached, and can't be beaten.
  claim @darkest < @tower.setting_count() and @tower.is_solved(@darkest)
  claim every setting: Setting {
    if setting < @tower.setting_count() and @tower.is_solved(setting) {
      @tower.darkness(setting) <= @tower.darkness(@darkest)
    }
  }

// Returns none only if no setting solves the tower.
pub fn Puzzle.of(tower: Tower) -> Puzzle? {
  claim if result is some(puzzle) { puzzle.tower == tower }
  claim (result is none) == every setting: Setting {
    setting >= tower.setting_count() or not tower.is_solved(setting)
  }

  found = answers(tower)
  darkest = try found.max_by(setting => tower.darkness(setting))
  Puzzle { tower, darkest, answer_count: found.size }
}

// Lists the settings that solve a tower, by trying each one. There are at most 4,096 to try.
pub fn answers(tower: Tower) -> List<Setting> {
  claim every setting: Setting {
    result.has(setting) == (setting < tower.setting_count() and tower.is_solved(setting))
  }

  var found = List<Setting>()
  for setting in 0..tower.setting_count() {
    if tower.is_solved(setting) { found.push(setting) }
  }

  found
}

pub fn Puzzle.darkest_score(self) -> Int { @tower.darkness(@darkest) }

pub fn Puzzle.is_answer(self, setting: Setting) -> Bool {
  setting < @tower.setting_count() and @tower.is_solved(setting)
}
