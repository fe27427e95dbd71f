import test_tabs { css, open_tab, wait }
import ./helpers { press_each, shown, shown_locked, shown_off }

with test_tabs

test "a locked switch, its key and its windows move nothing, and the page says why" {
  tab = open_tab("/night/1")
  tab.click("Lock switch 2")
  expect shown_locked(tab) == "2" and not tab.is_visible("Switch 2 is locked.")
  match each("Switch 2, locked", "X, lit, on switch 2, locked", "key") {
    "key" => tab.press("2")
    target => tab.click(target)
  }

  expect shown_off(tab) == "" and tab.is_visible("Switch 2 is locked.")
  wait(4s)
  tab.click("Lock switch 2")
  tab.click("Switch 2")
  expect shown_off(tab) == "2" and not tab.is_visible("Switch 2 is locked.")
}

test "a lock shows on its switch and on its windows, and a screen reader hears of it" {
  tab = open_tab("/night/1")
  expect tab.count(css(".tag svg")) == 0
  press_each(tab, "2 l 2")
  expect shown(tab, ".window.locked .glass") == "X Q Z"
  expect tab.count(css(".tag svg")) == 3 and tab.count(css(".circuit-2 .tag svg")) == 3
  expect tab.name_of(css("[aria-pressed=true]")) == "Lock switch 2"
  expect tab.name_of(css("[aria-checked=false]")) == "Switch 2, locked"
  expect tab.name_of(css(".floor:nth-child(1) .circuit-2")) == "X, dark, on switch 2, locked"
}

test "pointing at a locked switch still traces its cable" {
  tab = open_tab("/night/1")
  press_each(tab, "l 2")
  tab.hover(each("Switch 2, locked", "Lock switch 2", "Q, lit, on switch 2, locked"))
  expect shown(tab, ".window.traced .glass") == "X Q Z" and tab.count(css(".cable")) == 1
}

test "L and then a switch's key locks or unlocks it, and U unlocks them all" {
  tab = open_tab("/night/12")
  press_each(tab, "l 1 l 0 l - l = 2")
  expect shown_locked(tab) == "1 10 11 12" and shown_off(tab) == "2"
  press_each(tab, "l 0")
  expect shown_locked(tab) == "1 11 12"
  tab.press("u")
  expect shown_locked(tab) == "" and shown_off(tab) == "2"
}

test "locks outlast All lights on and a reload, on the season, the nights and links" {
  tab = open_tab(each("/night/2", "/date/2027-01-08", "/tower?plan=aP1L2A1X4N1T3-Q4B1R2A1N1D3z"))
  expect tab.is_disabled("Unlock all")
  press_each(tab, "1 3")
  for number in [3, 4] { tab.click("Lock switch {number}") }
  tab.click("All lights on")
  tab.reload()
  expect shown_off(tab) == "3" and shown_locked(tab) == "3 4" and tab.is_disabled("All lights on")
  tab.click("Unlock all")
  expect shown_off(tab) == "3" and shown_locked(tab) == "" and tab.is_enabled("All lights on")
}

test "locking a word locks just the switches on its floor, and the others still move" {
  tab = open_tab("/night/3")
  tab.click("Switch 3")
  expect shown(tab, ".reading") == "WALKER SAFELY BALMY FATHER STAIRS"
  expect tab.is_visible("30 of 100 birds got through")
  tab.click("Lock BALMY")
  expect shown_locked(tab) == "2 3 4 6" and tab.is_visible("BALMY is locked")
  tab.click("Switch 6, locked")
  tab.press("6")
  tab.click("M, lit, on switch 6, locked")
  expect shown_off(tab) == "3"
  tab.click("Switch 1")
  expect shown(tab, ".reading") == "WE SAFELY BALMY FATHER STARS"
  expect tab.is_visible("55 of 100 birds got through")
  tab.click("Lock switch 4")
  expect shown_locked(tab) == "2 3 6" and tab.is_visible("Lock BALMY")
}

test "a word and a switch can be locked by a finger, and from the keyboard's focus" {
  tab = open_tab("/night/3")
  tab.tap("Switch 3")
  tab.tap("Lock BALMY")
  tab.tap("Lock switch 5")
  expect shown_locked(tab) == "2 3 4 5 6"
  tab.tap("Unlock all")
  tab.press_in("Lock BALMY", "enter")
  expect shown_locked(tab) == "2 3 4 6" and tab.is_focused("BALMY is locked")
  tab.press_in("Lock switch 3", "space")
  expect shown_locked(tab) == "2 4 6" and shown_off(tab) == "3"
}

test "the workshop's preview has nothing to lock" {
  tab = open_tab("/make")
  expect tab.count(css(".spelled")) == 5 and tab.count(css(".word-lock, .padlock")) == 0
}

const flags = ".flagged .lever"

test "a hint flags a wrong lock before it names a word, and Undo takes back neither" {
  tab = open_tab("/night/3")
  for target in ["Switch 3", "Lock BALMY", "Switch 1", "All lights on"] { tab.click(target) }
  for target in ["Undo", "Undo", "Undo", "Redo", "Redo", "Hint"] { tab.click(target) }
  expect shown(tab, flags) == "6" and shown_locked(tab) == "2 3 4 6" and shown(tab, ".hint") == ""
  expect tab.is_visible("Switch 6 is locked the wrong way.")
  expect tab.name_of(css(".flagged .breaker")) == "Switch 6, locked, and flagged as wrong"
  tab.click("Hint")
  expect shown(tab, ".hint") == "try FLY" and tab.is_enabled("Redo")
  tab.click("Lock switch 6")
  expect tab.count(css(".flagged")) == 0
  tab.click("Switch 6")
  expect tab.is_visible("All 100 birds got through") and tab.is_disabled("Hint")
  for _ in 0..2 { tab.click("Undo") }
  expect tab.is_visible("55 of 100 birds got through") and shown(tab, ".score dd") == "11 20 20"
  expect shown(tab, ".hint") == "try FLY"
  expect shown_locked(tab) == "2 3 4 6" and shown(tab, flags) == "6"
}

test "wrong locks are flagged from the lowest up, and their flags come back with them" {
  tab = open_tab("/night/2")
  for number in [5, 4, 1] { tab.click("Lock switch {number}") }
  expect shown(tab, flags) == ""
  for expected in [("4", ""), ("4 5", ""), ("4 5", "try OWLS")] {
    tab.click("Hint")
    expect shown(tab, flags) == expected.0 and shown(tab, ".hint") == expected.1
  }

  tab.click("Unlock all")
  expect shown_locked(tab) == "" and shown(tab, flags) == ""
  tab.click("Undo")
  expect shown_locked(tab) == "1 4 5" and shown(tab, flags) == "4 5"
}

test "a flag shows whenever its switch is locked the wrong way, after a reload and in any tab" {
  (first, second) = (open_tab("/night/2"), open_tab("/night/2"))
  press_each(first, "1 l 1 h")
  expect shown(second, flags) == "1"
  press_each(first, "u 1 l 1")
  expect shown(second, flags) == "" and shown_locked(second) == "1"
  second.reload()
  press_each(second, "u 1 l 1")
  expect shown(second, flags) == "1"
}

test "with every word named, the Hint button doesn't tell whether a lock is right" {
  (number, answer) = each(
    (1, "There’s no lock left to flag, and no word to name."),
    (2, "Switch 2 is locked the wrong way."),
  )

  tab = open_tab("/night/1")
  press_each(tab, "h h h")
  expect tab.is_disabled("Hint")
  tab.click("Lock switch {number}")
  expect tab.is_enabled("Hint") and shown(tab, flags) == ""
  tab.click("Hint")
  expect tab.is_visible(answer) and tab.count(css(".toast")) == 1
}
