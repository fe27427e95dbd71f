// A tower's windows and wiring, and what it spells under a setting.
import ./setting { Circuit, Setting, is_on, max_switches }
import ./words

pub const max_floors = 7
pub const max_width = 9

pub type Letter = u8 where 'A' <= it <= 'Z'

// A window has room for just one circuit, so it can't be on two, or on none.
pub data Window { letter: Letter, circuit: Circuit }

// The windows are in order from left to right.
pub data Floor { windows: List<Window> }

// The floors are in the order that they're read, from the roof down.
pub type Tower { pub readonly floors: List<Floor>, pub readonly switch_count: Int }
  claim 1 <= @switch_count <= max_switches
  claim 2 <= @floors.size <= max_floors
  claim 1 <= @floors[0].windows.size <= max_width
  claim every floor in @floors { floor.windows.size == @floors[0].windows.size }
  // Every window has a switch, and every switch reaches more than one floor.
  claim every floor in @floors {
    every window in floor.windows { window.circuit < @switch_count }
  }
  claim every circuit in 0..@switch_count {
    @floors.count(floor => floor.windows.any(window => window.circuit == circuit)) >= 2
  }

// Returns none unless the floors and their wiring keep the rules above.
pub fn Tower.of(floors: List<Floor>, switch_count: Int) -> Tower? {
  claim (result is not none) == is_well_formed(floors, switch_count)
  claim if result is some(tower) {
    tower.floors == floors and tower.switch_count == switch_count
  }

  if not (1 <= switch_count <= max_switches and 2 <= floors.size <= max_floors) { return none }
  width = floors[0].windows.size
  if not (1 <= width <= max_width and floors.all(floor => floor.windows.size == width)) {
    return none
  }

  if floors.any(floor => floor.windows.any(window => window.circuit >= switch_count)) {
    return none
  }

  for circuit in 0..switch_count {
    if floors.count(floor => floor.windows.any(window => window.circuit == circuit)) < 2 {
      return none
    }
  }

  Tower { floors, switch_count }
}

// The limits are written out, since links that have been sent rely on them.
spec fn is_well_formed(floors: [Floor], switch_count: Int) -> Bool {
  1 <= switch_count <= 12
    and 2 <= floors.size <= 7
    and every floor in floors {
      1 <= floor.windows.size <= 9
        and floor.windows.size == floors[0].windows.size
        and every window in floor.windows { window.circuit < switch_count }
    }
    and every circuit in 0..switch_count {
      floors.count(floor => floor.windows.any(window => window.circuit == circuit)) >= 2
    }
}

pub fn Tower.width(self) -> Int { @floors[0].windows.size }

pub fn Tower.window_count(self) -> Int {
  claim result == @floors.sum(floor => floor.windows.size)

  @floors.size * @width()
}

pub fn Tower.setting_count(self) -> Int {
  claim result == 2.power(@switch_count)

  1 << @switch_count
}

// However the switches stand, one of the settings that are counted has the same lights on.
pub proof fn every_setting_is_counted(tower: Tower, setting: Setting) {
  spec counted = setting % tower.setting_count()
  claim tower.is_solved(counted) == tower.is_solved(setting)
  claim tower.darkness(counted) == tower.darkness(setting)

  prove every circuit in 0..tower.switch_count {
    is_on(counted, circuit) == is_on(setting, circuit)
  }

  prove every floor in tower.floors {
    floor.reading(counted) == floor.reading(setting)
      and floor.darkness(counted) == floor.darkness(setting)
  } by {
    lit_alike(floor, counted, setting)
  }
}

proof fn lit_alike(floor: Floor, one: Setting, other: Setting) {
  require every window in floor.windows {
    is_on(one, window.circuit) == is_on(other, window.circuit)
  }

  claim floor.reading(one) == floor.reading(other) and floor.darkness(one) == floor.darkness(other)
}

// The letters that still glow, from left to right.
pub fn Floor.reading(self, setting: Setting) -> Text {
  claim result.bytes
    == @windows.filter(window => is_on(setting, window.circuit)).map(window => u8(window.letter))

  var letters = ""
  for window in @windows {
    if is_on(setting, window.circuit) { letters.push(window.letter) }
  }

  letters
}

fn Floor.darkness(self, setting: Setting) -> Int {
  @windows.count(window => not is_on(setting, window.circuit))
}

pub fn Floor.spells_word(self, setting: Setting) -> Bool { words.is_listed(@reading(setting)) }

// This is the only test of an answer. It knows nothing of what the tower's maker had in mind.
pub fn Tower.is_solved(self, setting: Setting) -> Bool {
  claim result == every floor in @floors { words.is_listed(floor.reading(setting)) }

  @floors.all(floor => floor.spells_word(setting))
}

// The score: how many windows are dark.
pub fn Tower.darkness(self, setting: Setting) -> Int {
  claim result
    == @floors.flat_map(floor => floor.windows).count(window => not is_on(setting, window.circuit))
  claim 0 <= result <= @window_count()

  // No window is scored while its letter can be read, and none is left out.
  claim result + @floors.sum(floor => floor.reading(setting).size) == @window_count()

  @floors.sum(floor => floor.darkness(setting))
}

// Each of a floor's windows is either read or scored, and never both.
pub proof fn lit_or_dark(floor: Floor, setting: Setting) {
  claim floor.reading(setting).size + floor.darkness(setting) == floor.windows.size
}

pub proof fn same_words_same_score(tower: Tower, one: Setting, other: Setting) {
  require every floor in tower.floors { floor.reading(one) == floor.reading(other) }
  claim tower.is_solved(one) == tower.is_solved(other)
  claim tower.darkness(one) == tower.darkness(other)
}

pub fn Tower.readings(self, setting: Setting) -> List<Text> {
  claim result.size == @floors.size
  claim every row in 0..@floors.size { result[row] == @floors[row].reading(setting) }

  @floors.map(floor => floor.reading(setting))
}
