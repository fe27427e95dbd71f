import test_tabs { css, open_tab, wait }
import ./helpers { press_each, shown, shown_locked, shown_off }

with test_tabs

test "a locked switch, its key and its windows move nothing, and the page says why" {
  tab = open_tab("/night/1")
  tab.click("Lock switch 2")
  expect shown_locked(tab) == "2" and not tab.is_visible("Switch 2 is locked.")
  match each("Switch 2, locked", "X, lit, on switch 2, locked", "key") {
    "key" => tab.press("2")
    target => tab.click(target)
  }

  expect shown_off(tab) == "" and tab.is_visible("Switch 2 is locked.")
  wait(4s)
  tab.click("Lock switch 2")
  tab.click("Switch 2")
  expect shown_off(tab) == "2" and not tab.is_visible("Switch 2 is locked.")
}

test "a lock shows on its switch and on its windows, and a screen reader hears of it" {
  tab = open_tab("/night/1")
  expect tab.count(css(".tag svg")) == 0
  press_each(tab, "2 l 2")
  expect shown(tab, ".window.locked .glass") == "X Q Z"
  expect tab.count(css(".tag svg")) == 3 and tab.count(css(".circuit-2 .tag svg")) == 3
  expect tab.name_of(css("[aria-pressed=true]")) == "Lock switch 2"
  expect tab.name_of(css("[aria-checked=false]")) == "Switch 2, locked"
  expect tab.name_of(css(".floor:nth-child(1) .circuit-2")) == "X, dark, on switch 2, locked"
}

test "pointing at a locked switch still traces its cable" {
  tab = open_tab("/night/1")
  press_each(tab, "l 2")
  tab.hover(each("Switch 2, locked", "Lock switch 2", "Q, lit, on switch 2, locked"))
  expect shown(tab, ".window.traced .glass") == "X Q Z" and tab.count(css(".cable")) == 1
}

test "L and then a switch's key locks or unlocks it, and U unlocks them all" {
  tab = open_tab("/night/12")
  press_each(tab, "l 1 l 0 l - l = 2")
  expect shown_locked(tab) == "1 10 11 12" and shown_off(tab) == "2"
  press_each(tab, "l 0")
  expect shown_locked(tab) == "1 11 12"
  tab.press("u")
  expect shown_locked(tab) == "" and shown_off(tab) == "2"
}

test "locks outlast All lights on and a reload, on the season, the nights and links" {
  tab = open_tab(each("/night/2", "/date/2027-01-08", "/tower?plan=aP1L2A1X4N1T3-Q4B1R2A1N1D3z"))
  expect tab.is_disabled("Unlock all")
  press_each(tab, "1 3")
  for number in [3, 4] { tab.click("Lock switch {number}") }
  tab.click("All lights on")
  tab.reload()
  expect shown_off(tab) == "3" and shown_locked(tab) == "3 4" and tab.is_disabled("All lights on")
  tab.click("Unlock all")
  expect shown_off(tab) == "3" and shown_locked(tab) == "" and tab.is_enabled("All lights on")
}
