import test_tabs { css, open_tab, wait }
import ./helpers { press_each, shown }

with test_tabs

test "a repeated notice shows once, with no button but its ×, and leaves the focus where it was" {
  tab = open_tab("/night/1")
  press_each(tab, "l 2")
  for _ in 0..4 {
    tab.click("Switch 2, locked")
    expect shown(tab, ".toast") == "Switch 2 is locked. ×" and tab.is_focused("Switch 2, locked")
    expect tab.is_visible("Dismiss") and not tab.is_visible(css(".toast button:not(:last-child)"))
  }
}

test "a hint that finds nothing says so once, however often it's asked" {
  tab = open_tab("/night/1")
  press_each(tab, "h h h l 1 h h h")
  expect shown(tab, ".toast") == "There’s no lock left to flag, and no word to name. ×"
}

// A screen reader speaks what's added to a live region. Only a new element would lose the focus.
test "a repeated notice is added anew for a screen reader" {
  tab = open_tab("/night/1")
  press_each(tab, "l 2 2")
  tab.focus("Dismiss")
  expect tab.is_focused("Dismiss")
  tab.fire_event("Switch 2, locked", "click")
  expect shown(tab, "[aria-live=polite] .toast") == "Switch 2 is locked. ×"
  expect not tab.is_focused("Dismiss")
}

test "the three newest different notices show, with the newest first" {
  tab = open_tab("/night/1")
  press_each(tab, "l 1 l 2 l 3 l 4")
  for (keys, numbers) in [("1 2 3", "321"), ("2", "231"), ("1", "123"), ("4", "412")] {
    press_each(tab, keys)
    expect tab.texts(css(".toast")).map(text => text[7..8]).join("") == numbers
  }

  // One that has been dismissed leaves room for another.
  tab.click(css(".toast:first-child > :last-child"))
  tab.click("Switch 3, locked")
  expect tab.texts(css(".toast")).map(text => text[7..8]).join("") == "312"
}

test "a repeated notice gets its full time, and comes back after it has gone or been dismissed" {
  tab = open_tab("/night/1")
  press_each(tab, "l 2 2")
  for _ in 0..2 {
    wait(2s)
    expect tab.count(css(".toast")) == 1
    tab.press("2")
  }

  if each(true, false) { wait(4s) } else { tab.click("Dismiss") }
  expect tab.count(css(".toast")) == 0
  tab.click("Switch 2, locked")
  expect shown(tab, ".toast") == "Switch 2 is locked. ×"
}
