import random
import test_tabs { BrowserTab, css, open_tab }
import ./helpers { address_in, clue_field, press_each, previewed, shown, shown_off, throw_to, wire }

with test_tabs

fn try_and_solve(tab: BrowserTab) {
  answer = previewed(tab)
  tab.click("Try it yourself")
  throw_to(tab, answer)
}

fn is_untouched(tab: BrowserTab) -> Bool {
  tab.count(css(".window")) == tab.count(css(".window.lit"))
    and tab.texts(css(".score dd"))[1] == "—"
    and shown(tab, ".hint") == ""
    and tab.is_disabled("Undo")
}

test "solving your own tower doesn't give its message away to whoever opens the link" {
  maker = open_tab("/make")
  wire(maker, "will you marry me")
  link = address_in(maker)
  try_and_solve(maker)
  maker.reload()
  expect maker.is_visible("“WILL YOU MARRY ME”")

  friend = open_tab(link)
  expect is_untouched(friend)
  friend.press("1")
  friend.close()
  expect maker.is_visible("“WILL YOU MARRY ME”") and shown_off(open_tab(link)) == "1"
}

// Between them, these make every kind of move.
const keys = ["1", "2", "3", "4", "l 1", "l 2", "u", "r", "h", "b", "z", "y"]

type Detour = reload | come_back | try_again | come_back_after_trying_another

fn take_detour(tab: BrowserTab, detour: Detour) {
  match detour {
    :reload => tab.reload()
    :come_back => {
      tab.click("Season")
      tab.back()
    }
    :try_again => {
      tab.back()
      tab.click("Try it yourself")
    }
    :come_back_after_trying_another => {
      tab.click("Make a tower")
      wire(tab, "hello there")
      try_and_solve(tab)
      for _ in 0..2 { tab.back() }
    }
  }
}

fn game_in(tab: BrowserTab) -> List<Text> {
  [".reading", ".hint", ".score dd", ".locked .lever", ".flagged .lever", ".tools :disabled"].map(
    selector => shown(tab, selector)
  )
}

fn kept_by_browser(tab: BrowserTab) -> List<(Text, Text?)> {
  tab.stored_keys(:local).map(key => (key, tab.stored(:local, key)))
}

test "a trial plays like a new game in another browser, and leaves all that this one keeps alone" {
  set_time_limit(120s)
  (detour, has_saved_game) = (each(Detour.all), each(false, true))
  var rng = random.new(2 * Int(detour) + if has_saved_game { 1 } else { 0 })
  maker = open_tab("/make")
  wire(maker, "good night")
  link = address_in(maker)
  if has_saved_game { press_each(open_tab(link), "2 h l 3") }
  before = kept_by_browser(maker)

  maker.click("Try it yourself")
  stranger = open_tab(link, browser: "stranger")
  var order = List.filled_by(keys.size, i => keys[i])
  rng.shuffle(edit order)
  for turn, pressed in order {
    if turn % 4 == 3 { take_detour(maker, detour) }
    for tab in [maker, stranger] { press_each(tab, pressed) }
    expect game_in(maker) == game_in(stranger) and kept_by_browser(maker) == before
  }
}

// Every tab starts with the sample as its draft, so having the tower doesn't make it a trial.
test "in another tab, the address that a trial showed opens the link's saved game" {
  maker = open_tab("/make")
  if each(true, false) { wire(maker, "good night") }
  link = address_in(maker)
  try_and_solve(maker)
  address = maker.address()
  maker.close()

  other = open_tab(address)
  expect is_untouched(other)
  other.press("1")
  expect shown_off(open_tab(link)) == "1"
}

test "the link opens its saved game even in the trial's own tab" {
  tab = open_tab("/make")
  wire(tab, "good night")
  link = address_in(tab)
  try_and_solve(tab)
  tab.visit(link)
  expect is_untouched(tab)
  tab.press("1")
  expect shown_off(open_tab(link)) == "1"
  tab.back()
  expect tab.is_visible("“GOOD NIGHT”")
}

test "a trial's address isn't a trial in a tab that has tried the same tower" {
  (first, second) = (open_tab("/make"), open_tab("/make"))
  for tab in [first, second] { try_and_solve(tab) }
  second.visit(first.address())
  expect is_untouched(second)
}

test "a trial can be played when nothing can be saved" {
  tab = open_tab("/make")
  tab.set_storage_full(true)
  try_and_solve(tab)
  expect tab.is_visible("“HAPPY BIRD DAY TO YOU”")
  tab.set_storage_full(false)
  tab.press("1")
  expect kept_by_browser(tab).is_empty()
}

test "an empty ticket doesn't start a trial in a tab that has never tried a tower" {
  link = "/tower?plan=aO1K1X2-A1D1Z2z&clue="
  tab = open_tab("{link}&trial=")
  tab.click("Switch 2")
  expect tab.is_visible("We tried all 4 settings, and found 1 answer. None is darker than yours.")
  expect shown(open_tab(link), ".reading") == "OK AD"
}

test "a trial hears the keys at once, and carries on with a clue that's given later" {
  tab = open_tab("/make")
  wire(tab, "good night")
  tab.click("Try it yourself")
  tab.press("1")
  expect shown_off(tab) == "1"
  tab.back()
  tab.type(clue_field, "  Bed  ")
  expect tab.value(clue_field) == "  Bed  " and address_in(tab).ends_with("&clue=Bed")
  tab.click("Try it yourself")
  expect shown(tab, ".clue") == "Clue to the darkest answer: Bed" and shown_off(tab) == "1"
  expect kept_by_browser(tab).is_empty()
}
