// The season's towers that have been rewired.

// Both plans have to have the same answers, with the same scores, since they share a saved game.
pub data Rewiring { first: Text, now: Text }

pub const mirror_building = Rewiring {
  first: "A7G3L1A5S4S4Y8B7-C5A1N3D7C8E8L8S8-L7C2P7L5O6O4C9K1"
    + "-F8L5L7I3C8K1E4R8-O6P1V7L2E3N4T9Y2-S5K6N2A2P9P9Y3F7",
  now: "A7G3L1A5S4S4Y8B7-C5A1N3D7C8E8L8S8-L7C2P7L1O6O4C9K1"
    + "-F8L5L7I3C8K1E4R8-O6P1V7L2E3N4T9Y2-S5K6N2A2P9P9Y3F7",
}

pub const observatory = Rewiring {
  first: "R8E8C3O9U12N6T11S8R1-T12H9E3M4A10T10D5E7R2-A4A1S6E10Q2U7E2L7S10"
    + "-T4C10H11E3U5E2F1R7Y9-C3R9O12C8U8S6E8S11E5-W8R8I8R5T6H11E12E1C1-M4N2O12T10I7O3N9S2I5",
  now: "R8E8C3O9U12N9T11S8R1-T12H9E3M4A10T10D5E7R2-A4A1S6E10Q2U7E2L7S10"
    + "-T4C10H11E3U5E2F1R7Y9-C3R9O12C8U8S6E8S11E5-W8R8I8R5T6H11E12E1C1-M4N2O12T10I7O3N9S2I5",
}

pub const all = [mirror_building, observatory]
