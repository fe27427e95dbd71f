// A plan is a tower written as text, for a link or for the source. Each window is its letter and
// then the number on its switch, and a dash comes between floors, as in "O1W2N3-O1L3D2".
import ./setting { Circuit }
import ./tower { Floor, Letter, Tower, Window }

pub fn write(tower: Tower) -> Text { tower.floors.map(floor => write_floor(floor)).join("-") }

fn write_floor(floor: Floor) -> Text {
  floor.windows.map(window => "{Char(window.letter)}{window.circuit + 1}").join("")
}

// Returns none unless the text is the plan of a tower that keeps the rules.
pub fn read(plan: Str) -> Tower? {
  var floors = List<Floor>(), switch_count = 0
  for part in plan.split('-') {
    floor = try read_floor(part)
    for window in floor.windows { switch_count = max(switch_count, window.circuit + 1) }
    floors.push(floor)
  }

  Tower.of(floors, switch_count)
}

const digits = ascii_set("0123456789")

fn read_floor(text: [u8]) -> Floor? {
  var windows = List<Window>(), at = 0
  while at < text.size {
    letter = try Letter.of(text[at])
    end = text.skip(at + 1, digits)
    number = try text[at + 1..end].parse_digits(10)
    windows.push(Window { letter, circuit: try Circuit.of(number - 1) })
    at = end
  }

  Floor { windows }
}
