// The season's towers that have been rewired, and the key that each tower's game is saved under.
import ./plan { plans_differ }
import ./tower { Tower }

// Both plans have to have the same answers, with the same scores, since they share a saved game.
pub data Rewiring { first: Text, now: Text }

pub const mirror_building = Rewiring {
  first: "A7G3L1A5S4S4Y8B7-C5A1N3D7C8E8L8S8-L7C2P7L5O6O4C9K1"
    + "-F8L5L7I3C8K1E4R8-O6P1V7L2E3N4T9Y2-S5K6N2A2P9P9Y3F7",
  now: "A7G3L1A5S4S4Y8B7-C5A1N3D7C8E8L8S8-L7C2P7L1O6O4C9K1"
    + "-F8L5L7I3C8K1E4R8-O6P1V7L2E3N4T9Y2-S5K6N2A2P9P9Y3F7",
}

pub const observatory = Rewiring {
  first: "R8E8C3O9U12N6T11S8R1-T12H9E3M4A10T10D5E7R2-A4A1S6E10Q2U7E2L7S10"
    + "-T4C10H11E3U5E2F1R7Y9-C3R9O12C8U8S6E8S11E5-W8R8I8R5T6H11E12E1C1-M4N2O12T10I7O3N9S2I5",
  now: "R8E8C3O9U12N9T11S8R1-T12H9E3M4A10T10D5E7R2-A4A1S6E10Q2U7E2L7S10"
    + "-T4C10H11E3U5E2F1R7Y9-C3R9O12C8U8S6E8S11E5-W8R8I8R5T6H11E12E1C1-M4N2O12T10I7O3N9S2I5",
}

const all = [mirror_building, observatory]

// A game stays under its tower's first plan, where a tab that runs an older page keeps it too.
pub fn key_of(tower: Tower) -> Text {
  written = plan.write(tower)
  all.first_where(it => it.now == written)?.first else written
}

// Only the two wirings of one season tower share a saved game.
pub proof fn keys_differ(one: Tower, other: Tower) {
  require key_of(one) == key_of(other)
  claim one == other
    or all.has(Rewiring { first: plan.write(one), now: plan.write(other) })
    or all.has(Rewiring { first: plan.write(other), now: plan.write(one) })

  plans_differ(one, other)
}
