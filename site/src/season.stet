// The twelve towers of the season, from the easiest to the hardest. The first was wired by hand,
// and the rest were picked from the maker's towers. The darkest answer of each one is a message.
import ./night { Night }
import ./plan
import ./puzzle { Puzzle }
import ./rewired

fn puzzle(text: Str) -> Puzzle {
  tower = plan.read(text) else panic("a plan breaks the rules")
  Puzzle.of(tower) else panic("a tower has no answer")
}

// This isn't a constant because the prover would have to repeat each tower's search to accept one.
pub fn nights() -> List<Night> {
  [
    Night {
      name: "The Old Exchange",
      clue: "What to do when birds are coming.",
      afterword: "Most songbirds migrate at night, and a lit tower can draw them off course.",
      puzzle: puzzle("V4I4O4X2L1E3T1-A4N4Q2T3H1E3M1-B4Y4P1A3Z2S1S3"),
    },
    Night {
      name: "Athena House",
      clue: "Who’s in charge after dark?",
      afterword: "Some owls migrate too. The little saw-whet even crosses the Great Lakes.",
      puzzle: puzzle("V4O3W1E4I2L1S3-C5R5O1W3N3L2S5-T1P2H1F2K2E3N4-N3I3G3H1T1S5L2"),
    },
    Night {
      name: "Polaris Plaza",
      clue: "The flock explains how it finds its way.",
      afterword: "Young indigo buntings learn where north is by watching the night sky turn.",
      puzzle: puzzle("W2A1L1K1E5L3R1-A3S6A6F5E6L2Y4-B4A6D3L6O3M6Y2-L3F6A6T4H5E2R6-S2T4L3A4I1R5S5"),
    },
    Night {
      name: "The Thimble",
      clue: "Turn the lamp down for a very small bird.",
      afterword: "A winter wren weighs about as much as two nickels.",
      puzzle: puzzle("E4Y1D6I5M2S7L1-Q3P4L1U3I5L3T6-F2E4L1O6R5G3E3-T5V4H2E6N3D1V4-W2A7R2D7E5O1N6"),
    },
    Night {
      name: "Gander & Sons",
      clue: "You hear them honking, but can’t see them.",
      afterword: "Geese take turns at the front of the V, where the flying is hardest.",
      puzzle: puzzle(
        "G3E2G7E1Y6S5E2R6-C3V7A5L2L5T7C7S4-I1R6P7O6G7U6N3D6" + "-M6O6U6T5H2E1U7E7-D3A3R2A7K5G7E4N4"
      ),
    },
    Night {
      name: "Meridian Tower",
      clue: "One seabird’s year has no winter in it.",
      afterword: "Arctic terns fly from the Arctic to the Antarctic and back, every year.",
      puzzle: puzzle(
        "W8O8R8K8O2M8A4N3N8-T1A8L3V8E4L2R7B2N1-S4P6I6K6C2P3E1E5S7"
          + "-M6E6E3N6T4W5I6O7N6-S7U3U4M7M1E4R1S1O2"
      ),
    },
    Night {
      name: "Chimney Court",
      clue: "Where do the speediest birds take a nap?",
      afterword: "A common swift can stay aloft for ten months, so it’s thought to doze as it flies.",
      puzzle: puzzle(
        "S3W9I3F7E6T1S9E2-B2S9O6L1E1E3P7Y5-R8O7N4C8K8F6E8T8" + "-G8I2R8D6A8T9H4E3-U6T5W9R2I7N3G1E5"
      ),
    },
    Night {
      name: "The Mirror Building",
      clue: "Why a window fools a bird.",
      afterword: "A grid of dots on the outside of a pane tells a bird that it’s there.",
      puzzle: puzzle(rewired.mirror_building.now),
    },
    Night {
      name: "Harbor Point",
      clue: "Tiny pulses, over a great deal of water.",
      afterword: "A blackpoll warbler can fly over the Atlantic for three days without landing.",
      puzzle: puzzle(
        "D3I3S6M2A8U9L7L10-H2E8A7R6T1T4H5S1-V9C10R6O8O3S2T3S7"
          + "-N9S4T1H6M4E2S5E5-W2R9I1D7U4G5E8T5-P3O3S7M9I3E6A10S3"
      ),
    },
    Night {
      name: "Weathervane Mutual",
      clue: "A cold breeze helps out.",
      afterword: "In autumn, birds wait for a tailwind, and then leave in their millions.",
      puzzle: puzzle(
        "S9T5E1N9C1H4E6S9B7-E7N5O4R11T6H11E1R1N9-W6P7H10L7I4N5D8N3Y2"
          + "-L5E11L7E7G1E9N6D4S11-A8R2V7E3C3I3P2E10S10-H8I2S2L3A4N5D6S10F7"
      ),
    },
    Night {
      name: "The Observatory",
      clue: "How to take a census with a telescope, on a bright night.",
      afterword: "Before radar took over, that’s how night migration was measured.",
      puzzle: puzzle(rewired.observatory.now),
    },
    Night {
      name: "The Spire",
      clue: "A farewell, until the warm weather.",
      afterword: "Real towers do this too. Ask whether your city has a Lights Out program.",
      puzzle: puzzle(
        "S8E10T4R5I11P4E2S5L1-Y3V12O8L7U6M12Y1E7S9-B1O9R9B12I7T12A6L3L2"
          + "-E1B10C4R5S1A6C8K2S11-H3P9E2T1R6C7E8N7T12-D5E11T11A5I8N10L4N1S4-V1S2P3T12R2I6N6G8Y9"
      ),
    },
  ]
}
