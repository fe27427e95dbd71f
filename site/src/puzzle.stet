// A puzzle is a tower that's been tried under every setting, and is known to have an answer.
import ./setting { Setting }
import ./tower { Tower, every_setting_is_counted }

pub type Puzzle {
  pub readonly tower: Tower,
  pub readonly darkest: Setting,
  pub readonly answer_count: Int,
}
  // The darkest score can be reached, and can't be beaten.
  claim @darkest < @tower.setting_count() and @tower.is_solved(@darkest)
  claim every setting: Setting {
    if setting < @tower.setting_count() and @tower.is_solved(setting) {
      @tower.darkness(setting) <= @tower.darkness(@darkest)
    }
  }
  claim @answer_count == answers(@tower).size

// Returns none only if no setting solves the tower.
pub fn Puzzle.of(tower: Tower) -> Puzzle? {
  claim if result is some(puzzle) { puzzle.tower == tower }
  claim (result is none) == every setting: Setting {
    setting >= tower.setting_count() or not tower.is_solved(setting)
  }

  found = answers(tower)
  darkest = try found.max_by(setting => tower.darkness(setting))
  Puzzle { tower, darkest, answer_count: found.size }
}

// A tower that any setting solves is never refused, whatever the search takes its settings to be.
pub proof fn solvable_is_accepted(tower: Tower, setting: Setting) {
  require tower.is_solved(setting)
  claim Puzzle.of(tower) is not none

  every_setting_is_counted(tower, setting)
}

// Lists the settings that solve a tower, by trying each one. There are at most 4,096 to try.
pub fn answers(tower: Tower) -> List<Setting> {
  claim every setting: Setting {
    result.has(setting) == (setting < tower.setting_count() and tower.is_solved(setting))
  }

  // None is listed twice, so the list's size is the count of answers.
  claim every i in 1..result.size { result[i - 1] < result[i] }

  var found = List<Setting>()
  for setting in 0..tower.setting_count() {
    if tower.is_solved(setting) { found.push(setting) }
  }

  found
}

pub fn Puzzle.darkest_score(self) -> Int {
  // These don't take the search's word for how many settings there are.
  claim any setting: Setting {
    @tower.is_solved(setting) and @tower.darkness(setting) == result
  }

  claim every setting: Setting {
    if @tower.is_solved(setting) { @tower.darkness(setting) <= result }
  }

  prove every setting: Setting {
    if @tower.is_solved(setting) { @tower.darkness(setting) <= @tower.darkness(@darkest) }
  } by {
    every_setting_is_counted(@tower, setting)
  }

  @tower.darkness(@darkest)
}

// The words of the darkest answer, from the roof down.
pub fn Puzzle.message(self) -> List<Text> {
  claim result.size == @tower.floors.size
  claim every row, floor in @tower.floors { result[row] == floor.reading(@darkest) }

  @tower.readings(@darkest)
}

pub fn Puzzle.is_answer(self, setting: Setting) -> Bool {
  claim result == answers(@tower).has(setting)

  setting < @tower.setting_count() and @tower.is_solved(setting)
}
