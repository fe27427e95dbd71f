import test_tabs { css, open_tab }
import ./helpers { shown, shown_off }

with test_tabs

test "a switch darkens its own windows on every floor, and lights them again" {
  tab = open_tab("/")
  expect tab.texts(css(".reading")) == ["VIOXLET", "ANQTHEM", "BYPAZSS"]
  tab.click("Switch 1")
  expect tab.texts(css(".reading")) == ["VIOXE", "ANQTE", "BYAZS"]
  expect tab.texts(css(".window:not(.lit) .glass")) == ["L", "T", "H", "M", "P", "S"]
  expect tab.attribute("Switch 1", "aria-checked") == "false"
  tab.click("Switch 1")
  expect tab.count(css(".window.lit")) == 21
}

test "a window shows the number of its switch, and throws it when it's clicked" {
  tab = open_tab("/")
  expect tab.texts(css(".tag")).join("") == "4442131" + "4423131" + "4413213"
  tab.click("X, lit, on switch 2")
  expect tab.texts(css(".reading")) == ["VIOLET", "ANTHEM", "BYPASS"]
  expect shown_off(tab) == "2"
}

test "only the floors that spell a word are ticked" {
  tab = open_tab("/")
  expect tab.count(css(".spelled")) == 0
  for number in [2, 3] { tab.click("Switch {number}") }
  expect tab.texts(css(".reading")) == ["VIOLT", "ANHM", "BYPS"] and tab.count(css(".spelled")) == 0
  for number in [1, 3, 4] { tab.click("Switch {number}") }
  expect tab.texts(css(".reading")) == ["E", "TE", "AS"]
  expect tab.texts(css(".spelled .reading")) == ["AS"]
}

test "a floor that reads OK is ticked" {
  tab = open_tab("/tower?plan=A1X2Z3-I1X2Z3-O1K1X2")
  tab.click("Switch 2")
  expect shown(tab, ".reading") == "AZ IZ OK" and tab.texts(css(".spelled .reading")) == ["OK"]
}

test "all the lights can be put back on" {
  tab = open_tab("/")
  expect tab.is_disabled("All lights on")
  for number in 1..=4 { tab.click("Switch {number}") }
  expect tab.texts(css(".reading")) == ["—", "—", "—"]
  tab.click("All lights on")
  expect tab.count(css(".window.lit")) == 21
}

test "pointing at a switch or a window traces its circuit, and throws nothing" {
  tab = open_tab("/")
  expect tab.count(css(".cable")) == 0
  tab.hover(each("Switch 2", "Q, lit, on switch 2"))
  expect tab.texts(css(".window.traced .glass")) == ["X", "Q", "Z"]
  expect tab.texts(css(".breaker.traced")) == ["2"] and tab.count(css(".window.lit")) == 21

  // The cable climbs to Z in the fifth column, then Q in the third and X in the fourth.
  expect tab.attribute(css(".cable path"), "d") == "M40 200V30H45H20V20H25H30V10H35"
  tab.hover(css("h1"))
  expect tab.count(css(".traced")) == 0 and tab.count(css(".cable")) == 0
}

test "the keyboard's focus traces a circuit, and so does a finger after it lifts" {
  tab = open_tab("/")
  tab.focus("Switch 3")
  expect tab.texts(css(".window.traced .glass")) == ["E", "T", "E", "A", "S"]
  tab.tap("X, lit, on switch 2")
  expect tab.texts(css(".window.traced .glass")) == ["X", "Q", "Z"]
}

test "a circuit stops being traced when the focus leaves its switch" {
  tab = open_tab("/")
  tab.focus("Switch 3")
  expect tab.count(css(".cable")) == 1
  tab.focus("Hint")
  expect tab.count(css(".cable")) == 0
}

test "the flock waits until every floor spells a word" {
  tab = open_tab("/")
  expect tab.is_visible("0 of 3 floors spell a word.")
  expect tab.texts(css(".score dd")) == ["0", "—", "10"]
  for number in [1, 2, 4] { tab.click("Switch {number}") }
  expect tab.is_visible("The flock is waiting") and tab.is_visible("1 of 3 floors spells a word.")
  expect tab.texts(css(".score dd")) == ["16", "—", "10"]
  expect tab.count(css(".waiting")) == 1 and tab.count(css(".passing .bird")) == 0
}

test "a bright answer lets some birds through, and the darkest lets them all" {
  tab = open_tab("/")
  tab.click("Switch 2")
  expect tab.texts(css(".score dd")) == ["3", "3", "10"]
  expect tab.texts(css(".report > *")) == [
    "30 of 100 birds got through",
    "The rest are circling your lights. The darkest answer has 7 more windows off.",
  ]
  expect tab.count(css(".passing .bird")) == 30 and tab.count(css(".circling")) == 70

  tab.click("Switch 4")
  expect tab.texts(css(".score dd")) == ["10", "10", "10"]
  expect tab.is_visible("All 100 birds got through") and tab.is_visible("“LET THEM PASS”")
  expect tab.is_visible("We tried all 16 settings, and found 2 answers. None is darker than yours.")
  expect tab.count(css(".passing .bird")) == 100 and tab.count(css(".circling")) == 0
}

test "spoiling an answer calls off the flight, but keeps the best score" {
  tab = open_tab("/")
  for number in [2, 4, 1] { tab.click("Switch {number}") }
  expect tab.count(css(".passing .bird")) == 0 and tab.texts(css(".score dd")) == ["16", "10", "10"]
  for number in [1, 4] { tab.click("Switch {number}") }
  expect tab.count(css(".passing .bird")) == 30 and tab.texts(css(".score dd")) == ["3", "10", "10"]
}

test "each hint names one floor's darkest word, which stays until the floor spells it" {
  tab = open_tab("/")
  tab.click("Hint")
  expect tab.texts(css(".floor:nth-child(1) .hint")) == ["try LET"] and tab.count(css(".hint")) == 1
  tab.reload()
  for _ in 0..2 { tab.click("Hint") }
  expect tab.texts(css(".hint")) == ["try LET", "try THEM", "try PASS"] and tab.is_disabled("Hint")
  expect tab.count(css(".window.lit")) == 21
  for number in [2, 4] { tab.click("Switch {number}") }
  expect tab.count(css(".hint")) == 0
}

test "there are more hints for someone who spoils other floors in following the first ones" {
  tab = open_tab("/night/2")
  for key in ["2", "4", "h", "h"] { tab.press(key) }
  expect tab.texts(css(".hint")) == ["try OWN", "try NIGHT"] and tab.is_disabled("Hint")
  for key in ["4", "5"] { tab.press(key) }
  expect tab.texts(css(".reading")) == ["VOWELS", "OWN", "THEN", "NIGHT"]
  for _ in 0..2 { tab.click("Hint") }
  expect tab.texts(css(".hint")) == ["try OWLS", "try THE"]
}

test "the top row of keys throws the switches, and H and R work the buttons" {
  tab = open_tab("/night/12")
  for key in ["1", "9", "0", "-", "=", "h"] { tab.press(key) }
  expect shown_off(tab) == "1 9 10 11 12"
  expect tab.texts(css(".hint")) == ["try SEE"] and tab.texts(css(".breaker.traced")) == ["12"]
  tab.press("r")
  expect tab.count(css(".window.lit")) == 63
}

test "a key does nothing for a switch that isn't there, or when it's the browser's shortcut" {
  tab = open_tab("/")
  tab.press(each("5", "=", "ctrl+1", "alt+2"))
  expect tab.count(css(".window.lit")) == 21 and tab.count(css(".cable")) == 0
}

test "the keys work after following a link" {
  tab = open_tab("/season")
  tab.click(css("a.name"))
  tab.press("2")
  tab.click("Next tower")
  tab.press("5")
  expect tab.texts(css("h1")) == ["Athena House"] and shown_off(tab) == "5"
}

test "a key that's held down throws its switch once" {
  tab = open_tab("/")
  tab.key_down("2")
  tab.key_repeat("2")
  tab.key_up("2")
  expect shown_off(tab) == "2"
}

test "a switch and its windows share a color" {
  tab = open_tab("/")
  expect tab.texts(css(".circuit-2 .glass")) == ["X", "Q", "Z"]
  expect tab.texts(css(".circuit-2 .lever")) == ["2"]
}

test "a screen reader hears the floors numbered from the street up" {
  tab = open_tab("/")
  expect tab.texts(css("[aria-label='Floor 1'] .reading")) == ["BYPAZSS"]
  expect tab.texts(css("[aria-label='Floor 3'] .reading")) == ["VIOXLET"]
}

test "a screen reader hears which windows are dark, and which floors spell a word" {
  tab = open_tab("/")
  window = css(".floor:nth-child(1) .circuit-2")
  expect tab.name_of(window) == "X, lit, on switch 2"
  tab.click("Switch 2")
  expect tab.name_of(window) == "X, dark, on switch 2"
  for number in [1, 4] { tab.click("Switch {number}") }
  expect tab.texts(css(".sign")) == ["E", "TE", "AS is a word"]
}

test "the clue is there from the start, and the afterword comes with the darkest answer alone" {
  afterword = "Most songbirds migrate at night, and a lit tower can draw them off course."
  tab = open_tab("/")
  expect tab.texts(css(".clue"))
    == ["Clue to the darkest answer: What to do when birds are coming."]
  expect not tab.is_visible(afterword)
  tab.click("Switch 2")
  expect not tab.is_visible(afterword)
  tab.click("Switch 4")
  expect tab.is_visible(afterword)
  tab.click("Switch 1")
  expect not tab.is_visible(afterword)
}
