// A tower for every date. The date is its only seed, so everyone gets the same one.
import random
import time
import ./barred
import ./maker
import ./night { Night }

const width = 8
const switch_count = 10

// The message takes one word from each line, as in TIRED TERNS GLIDE OVER COLD LAKES.
const phrasebook = [
  "TIRED BRAVE SMALL WILD LATE SHY BOLD YOUNG PALE SLEEK TEN HARDY",
  "TERNS WRENS LARKS SWANS CRANES HERONS DUCKS ROBINS LOONS RAILS TEAL OWLS",
  "GLIDE SAIL DRIFT SOAR RACE SWEEP SING STEER CALL RISE SLIP WHEEL",
  "OVER PAST ABOVE ALONG NEAR ROUND BY",
  "COLD DARK STILL MISTY QUIET BARE DIM WET GRAY SILENT FAR",
  "LAKES HILLS ROOFS PINES FARMS SHORES RIVERS TOWNS PARKS DUNES REEDS SPIRES",
]

const first_names =
  "Lantern Beacon Juniper Compass Granite Ferry Orchard Signal Copper Willow Vesper"

const last_names = "Tower House Plaza Heights Point Court Wharf"

// A Date can be in the year 0, but the calendar has no such year, and would show it as the year 1.
pub fn has_night(day: time.Date) -> Bool { day.year >= 1 }

pub fn night_of(day: time.Date) -> Night? {
  claim if result is some(night) { barred.is_clean(night.puzzle.tower, []) }

  if not has_night(day) { return none }
  seed = Int(day.day_number())
  var rng = random.new(seed)
  name = "{pick(first_names, edit rng)} {pick(last_names, edit rng)}"
  message = phrasebook.map(line => pick(line, edit rng))
  Night {
    name,
    clue: "A line from a birdwatcher’s log, with a sighting of {message[1].lower_ascii()}.",
    afterword: "There’s a new tower every night.",
    puzzle: try maker.wire(message, width, switch_count, seed),
  }
}

fn pick(line: Str, edit rng: random.Rng) -> Text {
  rng.choice(line.words().list()) else panic("a line has no words")
}
