import test_tabs { css, open_tab, wait }
import ./helpers { press_each, shown, shown_locked, shown_off }

with test_tabs

test "Back to best can't be pressed before there's a best, or while the switches stand on it" {
  tab = open_tab("/night/1")
  tab.press("b")
  expect tab.is_disabled("Back to best") and tab.is_disabled("Undo")
  tab.click("Switch 2")
  expect shown(tab, ".reading") == "VIOLET ANTHEM BYPASS" and tab.is_disabled("Back to best")
  for target in ["Switch 1", "Switch 3", "Back to best"] { tab.click(target) }
  expect shown_off(tab) == "2" and tab.is_visible("30 of 100 birds got through")
  expect shown(tab, ".score dd") == "3 3 10" and tab.is_disabled("Back to best")
}

test "going back is one step, which drops what could have been redone unless it changes nothing" {
  tab = open_tab("/night/3")
  press_each(tab, "3 1")
  expect tab.is_visible("55 of 100 birds got through")
  tab.click("All lights on")
  press_each(tab, "2 5 b")
  expect shown_off(tab) == "1 3" and shown(tab, ".reading") == "WE SAFELY BALMY FATHER STARS"
  tab.click("Undo")
  expect shown_off(tab) == "2 5"
  tab.click("Redo")
  expect tab.is_visible("55 of 100 birds got through")

  press_each(tab, "4 z b")
  expect shown_off(tab) == "1 3"
  tab.click("Redo")
  expect shown_off(tab) == "1 3 4"
  press_each(tab, "5 z b")
  expect shown_off(tab) == "1 3" and tab.is_disabled("Redo")
}

test "going back from a brighter answer brings back the darker one" {
  tab = open_tab("/night/2")
  press_each(tab, "2 5")
  expect tab.is_visible("76 of 100 birds got through")
  press_each(tab, "5 4")
  expect tab.is_visible("69 of 100 birds got through")
  tab.click("Back to best")
  expect shown(tab, ".reading") == "VOWELS OWN THEN NIGHT" and shown(tab, ".score dd") == "10 10 13"
  expect tab.is_visible("76 of 100 birds got through") and tab.count(css(".passing .bird")) == 76
}

test "it reaches a best that's further back than Undo can go, after a reload" {
  set_time_limit(120s)
  tab = open_tab("/night/11")
  press_each(tab, "1 4 5")
  expect tab.is_visible("38 of 100 birds got through")
  tab.press("2")
  for _ in 0..60 { tab.press("3") }
  tab.reload()
  tab.click("Back to best")
  expect shown_off(tab) == "1 4 5" and tab.is_visible("38 of 100 birds got through")
}

test "on a link with two darkest answers, it goes back to the one that was found first" {
  (key, first, second) = each(("2", "A I", "I A"), ("1", "I A", "A I"))
  tab = open_tab("/tower?plan=aA1I2-I1A2z&clue=")
  tab.press(key)
  expect shown(tab, ".reading") == first and tab.is_visible("All 100 birds got through")
  press_each(tab, "1 2")
  expect shown(tab, ".reading") == second and tab.is_visible("All 100 birds got through")
  tab.click("Back to best")
  expect shown(tab, ".reading") == first
}

test "it goes back to a best that was found in another tab" {
  (first, second) = (open_tab("/night/3"), open_tab("/night/3"))
  press_each(first, "3 2")
  press_each(second, "2 6")
  expect second.is_visible("75 of 100 birds got through")
  second.click("All lights on")
  first.press("b")
  for tab in [first, second] {
    expect shown_off(tab) == "3 6" and shown(tab, ".reading") == "WALKER FLY BY THE STAIRS"
  }
}

test "with locks in the way it moves nothing, isn't a step, and names just those locks" {
  tab = open_tab("/night/3")
  press_each(tab, "3 1 r 2 5 l 1 l 2 l 4 l 5 6 z")
  for _ in 0..2 { tab.click("Back to best") }
  expect shown(tab, ".toast") == "Unlock switches 1, 2 and 5 to go back to your best. ×"
  expect shown_off(tab) == "2 5" and shown_locked(tab) == "1 2 4 5" and tab.is_enabled("Redo")
  press_each(tab, "l 1 l 2 b")
  expect tab.is_visible("Unlock switch 5 to go back to your best.") and shown_off(tab) == "2 5"

  // Switch 4 is on in the best answer too.
  wait(6s)
  press_each(tab, "l 5 b")
  expect shown_off(tab) == "1 3" and shown_locked(tab) == "4" and tab.count(css(".toast")) == 0
}

// The darkest answer has 2 and 4 off, so the first lock is wrong and the second is right.
test "it goes by the best alone, and doesn't tell whether a lock is right" {
  (keys, off, said) = each(
    ("2 1 l 4 b", "2", ""),
    ("2 1 4 l 4 b", "1 2 4", "Unlock switch 4 to go back to your best. ×"),
  )

  tab = open_tab("/night/1")
  press_each(tab, keys)
  expect shown_off(tab) == off and shown(tab, ".toast") == said and tab.count(css(".flagged")) == 0
}

test "it works by a finger and from the keyboard's focus, and the keys still work afterward" {
  tab = open_tab("/night/1")
  press_each(tab, "2 1")
  if each(true, false) { tab.tap("Back to best") } else { tab.press_in("Back to best", "enter") }
  expect shown_off(tab) == "2"
  tab.press("z")
  expect shown_off(tab) == "1 2"
}

test "the workshop's preview has no Back to best" {
  tab = open_tab("/make")
  expect tab.count(css(".spelled")) == 5 and not tab.is_visible("Back to best")
}
