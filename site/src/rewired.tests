import test_tabs { css, open_blank_tab, open_tab }
import ./helpers { press_each, shown, shown_locked, shown_off, store_game, tower_of }
import ./puzzle { answers }

test "a rewired tower has the answers that it had, with the same switches, words and score" {
  rewiring = each(all)
  (first, now) = (tower_of(rewiring.first), tower_of(rewiring.now))
  expect now.switch_count == first.switch_count and answers(now) == answers(first)
  for answer in answers(first) {
    expect now.readings(answer) == first.readings(answer)
    expect now.darkness(answer) == first.darkness(answer)
  }
}

test "night 11's darkest answer has the same switches off as in its first wiring" with test_tabs {
  tab = open_tab("/night/11")
  press_each(tab, "1 2 5 7 8 0")
  expect shown(tab, ".reading") == "COUNT THEM AS THEY CROSS THE MOON"
  expect shown(tab, ".score dd") == "36 36 36" and tab.is_visible("All 100 birds got through")
}

// The page wrote this before the towers were rewired.
const saved_before = `{"A7G3L1A5S4S4Y8B7-C5A1N3D7C8E8L8S8-L7C2P7L5O6O4C9K1`
  + `-F8L5L7I3C8K1E4R8-O6P1V7L2E3N4T9Y2-S5K6N2A2P9P9Y3F7":`
  + `{"setting":96,"best":96,"hinted":[],"locks":64,`
  + `"history":{"earlier":[{"s":0,"l":0},{"s":32,"l":0},{"s":96,"l":0}],`
  + `"later":[]},"flagged":[]},`
  + `"R8E8C3O9U12N6T11S8R1-T12H9E3M4A10T10D5E7R2-A4A1S6E10Q2U7E2L7S10`
  + `-T4C10H11E3U5E2F1R7Y9-C3R9O12C8U8S6E8S11E5-W8R8I8R5T6H11E12E1C1-M4N2O12T10I7O3N9S2I5":`
  + `{"setting":0,"best":153,"hinted":[],"locks":0,`
  + `"history":{"earlier":[{"s":0,"l":0},{"s":1,"l":0},{"s":9,"l":0},{"s":25,"l":0},{"s":153,"l":0}],`
  + `"later":[]},"flagged":[]}}`

test "games that were saved before the rewiring keep their birds, locks and steps" with test_tabs {
  tab = open_blank_tab()
  tab.store(:local, "games", saved_before)
  tab.visit("/season")
  expect tab.is_visible("107 of 1,200 birds have got through")
  tab.visit("/night/8")
  expect shown(tab, ".reading") == "GLASSY CANCELS CLOCK FLICKER PLENTY SNAPPY"
  expect tab.is_visible("44 of 100 birds got through") and shown_locked(tab) == "7"
  tab.click("Undo")
  expect shown_locked(tab) == "" and shown_off(tab) == "6 7"
  tab.visit("/night/11")
  tab.click("Back to best")
  expect shown(tab, ".reading") == "COUNT THEATER SEQUELS CHEERY CROSS THE NOTIONS"
  expect tab.is_visible("63 of 100 birds got through")
}

test "a best from a tab that still runs the first wiring counts, even after a move" with test_tabs {
  tab = open_tab("/night/8")
  press_each(tab, "6 7")
  store_game(tab, mirror_building.first, `{"best":450}`)
  expect shown(tab, ".score dd") == "0 25 25"
}

test "a link to a first wiring isn't checked, and opens as it was sent" with test_tabs {
  tab = open_tab("/tower?plan=a{mirror_building.first}z")
  press_each(tab, "5 6 7")
  expect tab.texts(css(".reading"))[2] == "COCK"
}

test "a link to night 8's present plan shares that night's game" with test_tabs {
  tab = open_tab("/tower?plan=a{mirror_building.now}z&clue=")
  press_each(tab, "6 7")
  tab.visit("/night/8")
  expect shown_off(tab) == "6 7" and tab.is_visible("44 of 100 birds got through")
  tab.visit("/season")
  expect tab.is_visible("44 of 1,200 birds have got through")
}
