import random
import test_tabs { BrowserTab, css, open_blank_tab, open_tab, wait }
import ./helpers { night_1_plan, press_each, shown, shown_off, small_plan, store_game }

with test_tabs

// What a screen reader was last told, apart from the notices and the flock's report.
fn announced(tab: BrowserTab) -> Text { shown(tab, "[aria-live]:not(.toasts)") }

test "a screen reader is told the word that a hint names, and isn't told again" {
  tab = open_tab("/night/3")
  tab.press("h")
  expect announced(tab) == "Floor 5: try WE."
  tab.press("h")
  expect announced(tab) == "Floor 4: try FLY."
  tab.press("1")
  expect announced(tab) == "Floor 4: try FLY." and tab.count(css(".toast")) == 0
  tab.reload()
  expect announced(tab) == "" and tab.texts(css(".hint")) == ["try WE", "try FLY"]
}

// Each word that's drawn as a hint, after the name that a screen reader has for its floor.
fn hints_drawn(tab: BrowserTab) -> List<Text> {
  var hints = List<Text>()
  for row in 1..=tab.count(css(".floor")) {
    floor = ".floor:nth-child({row})"
    for hint in tab.texts(css("{floor} .hint")) { hints.push("{tab.name_of(css(floor))}: {hint}.") }
  }

  hints
}

test "whatever a hint draws is announced, and no other move announces a word" {
  set_time_limit(120s)
  address = each("/night/1", "/night/11", "/date/2027-01-09", "/tower?plan={small_plan}")
  var rng = random.new(address.size)
  tab = open_tab(address)
  moves = ["1", "2", "3", "4", "l 2", "u", "r", "z", "y"]
  for _ in 0..16 {
    (drawn, told) = (hints_drawn(tab), announced(tab))
    keys = if rng.chance(0.4) { "h" } else { moves[rng.below(moves.size)] }
    press_each(tab, keys)
    named = hints_drawn(tab).first_where(hint => keys == "h" and not drawn.has(hint))
    expect announced(tab) == (named else told)
  }
}

test "a tab that slept through another's hints announces just the hint that it gave itself" {
  tab = open_tab("/night/1")
  (game, word, toast) = each(
    (`{"hinted":[0]}`, "Floor 2: try THEM.", ""),
    (`{"hinted":[0],"locks":2}`, "", "Switch 2 is locked the wrong way. ×"),
    (`{"hinted":[0,1,2]}`, "", ""),
  )

  store_game(tab, night_1_plan, game, is_heard: false)
  tab.press("h")
  expect announced(tab) == word and shown(tab, ".toast") == toast
}

test "hints and flags that were saved for floors and switches that aren't there say nothing" {
  tab = open_blank_tab()
  store_game(tab, night_1_plan, `{"setting":2,"best":10,"hinted":[-1,9],"flagged":[-1,99]}`)
  tab.visit("/night/1")
  expect shown(tab, ".reading") == "VIOLET ANTHEM BYPASS" and shown(tab, ".score dd") == "3 10 10"
  expect tab.count(css(".hint, .flagged")) == 0
  tab.press("h")
  expect announced(tab) == "Floor 3: try LET."
  press_each(tab, "l 4 h")
  expect shown(tab, ".toast") == "Switch 4 is locked the wrong way. ×"
}

test "a hint that flags a lock gives a notice, and leaves the last word announced" {
  tab = open_tab("/night/2")
  press_each(tab, "h l 4 h")
  expect shown(tab, ".toast") == "Switch 4 is locked the wrong way. ×"
  expect shown(tab, ".hint") == "try OWLS" and announced(tab) == "Floor 4: try OWLS."
  tab.press("h")
  expect announced(tab) == "Floor 3: try OWN."
}

test "the notice that names the locks in the way of your best shows for five seconds" {
  tab = open_tab("/night/3")
  press_each(tab, "3 1 r 2 l 1 l 2 b")
  expect shown_off(tab) == "2"
  wait(4s)
  expect shown(tab, ".toast") == "Unlock switches 1 and 2 to go back to your best. ×"
  wait(2s)
  expect tab.count(css(".toast")) == 0
}
