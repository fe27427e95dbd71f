import test_tabs { css, open_tab }
import ./helpers { press_each, shown, shown_locked, shown_off }

with test_tabs

test "Undo and Redo go through throws, a locked word and All lights on" {
  tab = open_tab("/night/3")
  for target in ["Switch 3", "Lock BALMY", "Switch 6, locked", "Switch 1", "All lights on"] {
    tab.click(target)
  }

  expect shown_off(tab) == "3" and shown_locked(tab) == "2 3 4 6"
  expect tab.is_visible("30 of 100 birds got through") and shown(tab, ".score dd") == "6 11 20"
  tab.click("Undo")
  expect tab.is_visible("55 of 100 birds got through")
  for _ in 0..2 { tab.click("Undo") }
  expect shown_off(tab) == "3" and shown_locked(tab) == ""
  for _ in 0..2 { tab.click("Redo") }
  expect shown_locked(tab) == "2 3 4 6" and tab.is_visible("55 of 100 birds got through")
}

test "a new step drops what could have been redone, but not its best" {
  tab = open_tab("/night/1")
  expect tab.is_disabled("Undo") and tab.count(css(".word-lock")) == 0
  for target in ["Switch 2", "Switch 4", "Undo"] { tab.click(target) }
  expect tab.is_enabled("Redo")
  tab.click("Switch 1")
  expect tab.is_disabled("Redo") and shown(tab, ".score dd") == "9 10 10"
  expect shown(tab, ".reading") == "VIOE ANTE BYAS" and tab.count(css(".word-lock")) == 1
  tab.click("Lock ANTE")
  expect shown_locked(tab) == "1 2 3 4"
}

test "the last fifty steps are kept, through reloads" {
  set_time_limit(120s)
  tab = open_tab("/night/2")
  tab.click("Switch 1")
  for _ in 0..50 { tab.click("Switch 3") }
  for button in ["Undo", "Redo"] {
    tab.reload()
    for count in 1..=50 {
      tab.click(button)
      expect shown_off(tab) == if count % 2 == 0 { "1" } else { "1 3" }
    }

    expect tab.is_disabled(button)
  }
}

test "two tabs share their locks and their steps" {
  (first, second) = (open_tab("/night/11"), open_tab("/night/11"))
  first.click("Switch 8")
  first.click("Lock switch 8")
  press_each(second, "8 r")
  expect shown_off(second) == "8" and shown_locked(second) == "8"
  second.click("Undo")
  expect shown_off(second) == "8" and shown_locked(second) == ""
  first.click("Undo")
  expect shown_off(first) == "" and shown_off(second) == ""
}

test "each tower has its own locks and steps" {
  tab = open_tab("/date/2027-01-08")
  press_each(tab, "1 l 1")
  tab.visit("/tower?plan=aP1L2A1X4N1T3-Q4B1R2A1N1D3z")
  expect tab.is_disabled("Undo") and shown_locked(tab) == ""
  press_each(tab, "2 3 z")
  expect shown_off(tab) == "2"
  tab.visit("/date/2027-01-08")
  expect tab.is_disabled("Redo") and shown_locked(tab) == "1"
  tab.click("Undo")
  expect shown_off(tab) == "1" and shown_locked(tab) == ""
}

test "Z undoes and Y redoes, and so do the usual shortcuts" {
  (undo, redo) = each(("z", "y"), ("ctrl+z", "ctrl+y"), ("ctrl+z", "ctrl+shift+z"))
  tab = open_tab("/night/1")
  press_each(tab, "1 2 {undo}")
  expect shown_off(tab) == "1"
  tab.press(redo)
  expect shown_off(tab) == "1 2"
}

test "the keys still work once the button that has the focus is disabled" {
  tab = open_tab("/night/1")
  tab.tap("Switch 1")
  tab.tap("Undo")
  expect tab.is_disabled("Undo") and shown_off(tab) == ""
  tab.press("y")
  expect shown_off(tab) == "1"
}
