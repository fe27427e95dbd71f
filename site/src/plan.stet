// A plan is a tower written as text, for a link or for the source. Each window is its letter and
// then the number on its switch, and a dash comes between floors, as in "O1W2N3-O1L3D2".
import ./setting { Circuit }
import ./tower { Floor, Letter, Tower, Window }

// Links that have been sent and games that have been saved rely on this format, so it can't change.
spec fn window_text(window: Window) -> [u8] { [u8(window.letter)] + decimal(window.circuit + 1) }

spec fn floor_text(windows: [Window]) -> [u8] { windows.flat_map(window => window_text(window)) }

spec fn is_plan_of(parts: [[u8]], floors: [Floor]) -> Bool {
  parts.size == floors.size
    and every row in 0..floors.size { parts[row] == floor_text(floors[row].windows) }
}

// A link opens the very tower that it was made from.
pub proof fn reads_back(tower: Tower) { claim read(write(tower)) == tower }

// No two towers have the same plan.
pub proof fn plans_differ(one: Tower, other: Tower) {
  claim (write(one) == write(other)) == (one == other)

  if write(one) == write(other) {
    prove every row in 0..one.floors.size { one.floors[row] == other.floors[row] } by {
      texts_differ(one.floors[row].windows, other.floors[row].windows)
    }

    prove one.floors == other.floors
  }
}

pub fn write(tower: Tower) -> Text {
  claim is_plan_of(result.parts('-'), tower.floors)

  // These two are kept for marking a plan's ends in a link.
  claim not result.has('a') and not result.has('z')

  tower.floors.map(floor => write_floor(floor)).join("-")
}

fn write_floor(floor: Floor) -> Text {
  claim result.bytes == floor_text(floor.windows) and not result.has('-')
  claim not result.has('a') and not result.has('z')

  floor.windows.map(window => "{Char(window.letter)}{window.circuit + 1}").join("")
}

// Returns none unless the text is the plan of a tower that keeps the rules.
pub fn read(plan: Str) -> Tower? {
  claim every tower: Tower {
    if is_plan_of(plan.parts('-'), tower.floors) { result == tower }
  }

  claim if plan.is_empty() { result is none }

  var floors = List<Floor>(), switch_count = 0
  for part in plan.split('-') {
    invariant every tower: Tower {
      if is_plan_of(plan.parts('-'), tower.floors) {
        floors.is_prefix_of(tower.floors) and switch_count <= tower.switch_count
      }
    }

    invariant every floor in floors {
      every window in floor.windows { window.circuit < switch_count }
    }

    floor = try read_floor(part)
    for window in floor.windows { switch_count = max(switch_count, window.circuit + 1) }
    floors.push(floor)
  }

  Tower.of(floors, switch_count)
}

const digits = ascii_set("0123456789")

fn read_floor(text: [u8]) -> Floor? {
  claim every floor: Floor {
    if text == floor_text(floor.windows) { result == floor }
  }

  var windows = List<Window>(), at = 0
  while at < text.size {
    invariant every floor: Floor {
      if text == floor_text(floor.windows) {
        windows.is_prefix_of(floor.windows)
          and text[at..] == floor_text(floor.windows[windows.size..])
      }
    }

    prove every floor: Floor {
      if text == floor_text(floor.windows) {
        starts_with_window(text, at, floor.windows[windows.size..])
      }
    } by {
      if text == floor_text(floor.windows) { first_window(text, at, floor.windows[windows.size..]) }
    }

    letter = try Letter.of(text[at])
    end = text.skip(at + 1, digits)
    number = try text[at + 1..end].parse_digits(10)
    windows.push(Window { letter, circuit: try Circuit.of(number - 1) })
    at = end
  }

  Floor { windows }
}

spec fn starts_with_window(text: [u8], at: Int, windows: [Window]) -> Bool {
  0 <= at < text.size
    and windows.size > 0
    and text[at] == windows[0].letter
    and text[at + 1..text.skip(at + 1, digits)].parse_digits(10) == windows[0].circuit + 1
    and text[text.skip(at + 1, digits)..] == floor_text(windows[1..])
}

// A switch's number ends where the next window's letter begins.
proof fn first_window(text: [u8], at: Int, windows: [Window]) {
  require 0 <= at < text.size and text[at..] == floor_text(windows)
  claim starts_with_window(text, at, windows)

  prove windows.size > 0

  spec number = decimal(windows[0].circuit + 1)
  spec rest = floor_text(windows[1..])
  prove text[at..] == [u8(windows[0].letter)] + number + rest
  prove text[at] == windows[0].letter
  prove every c in number { digits.has(c) }
  prove rest.size == 0 or rest[0] == windows[1].letter
  spec end = at + 1 + number.size
  prove text[at + 1..end] == number and text[end..] == rest
  prove every i in at + 1..end { digits.has(text[i]) }
  prove end == text.size or not digits.has(text[end])
  prove text.skip(at + 1, digits) == end
}

proof fn texts_differ(one: [Window], other: [Window]) {
  require floor_text(one) == floor_text(other)
  claim one == other

  if floor_text(one).size > 0 {
    first_window(floor_text(one), 0, one)
    first_window(floor_text(one), 0, other)
    texts_differ(one[1..], other[1..])
  }
}
