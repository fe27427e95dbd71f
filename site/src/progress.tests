import test_tabs { css, open_tab }
import ./helpers { night_1_plan, shown_off, store_game, store_games }

with test_tabs

test "the switches and the best score outlast a reload" {
  tab = open_tab("/")
  for number in [2, 1] { tab.click("Switch {number}") }
  tab.reload()
  expect shown_off(tab) == "1 2"
  expect tab.texts(css(".score dd")) == ["9", "3", "10"]
}

test "two tabs play the same game, and neither loses the other's best" {
  (first, second) = (open_tab("/"), open_tab("/"))
  first.click("Switch 2")
  second.click("Switch 4")
  first.click("All lights on")
  expect second.texts(css(".score dd")) == ["0", "10", "10"]
  expect first.texts(css(".score dd")) == ["0", "10", "10"]
}

test "a tab that slept through another's moves doesn't undo them" {
  tab = open_tab("/")
  store_games(
    tab,
    [(night_1_plan, `{"setting":0,"best":10}`), ("A1-I1", `{"hinted":[1]}`)],
    is_heard: false,
  )

  tab.click("Switch 2")
  expect tab.texts(css(".score dd")) == ["3", "10", "10"]
  expect (tab.stored(:local, "games") else "").contains("A1-I1")
}

test "saved text that's damaged, or that claims a false best, starts a new game" {
  tab = open_tab("/")
  game = each(`{"setting":16,"best":15}`, `{"setting":-1}`, "7", "")
  store_game(tab, night_1_plan, game)
  tab.reload()
  expect tab.texts(css(".score dd")) == ["0", "—", "10"]
  tab.click("Switch 2")
  expect tab.is_visible("30 of 100 birds got through")
}

test "one damaged game doesn't cost the player their others" {
  tab = open_tab("/")
  damaged = each(`{"setting":-1}`, `{"best":4096}`, "7", "null")
  store_games(tab, [("A1-I1", damaged), (night_1_plan, `{"best":10}`)])
  tab.click("Switch 2")
  tab.reload()
  expect tab.texts(css(".score dd")) == ["3", "10", "10"]
}

test "a saved game is found by its tower's plan" {
  tab = open_tab("/")
  store_game(tab, night_1_plan, `{"setting":1,"best":2}`)
  expect tab.texts(css(".score dd")) == ["6", "3", "10"]
}

test "the game can be played when nothing can be saved" {
  tab = open_tab("/")
  tab.set_storage_full(true)
  for number in [2, 4] { tab.click("Switch {number}") }
  expect tab.is_visible("All 100 birds got through")
}

test "a tab that slept through another's lock obeys it, and says so" {
  tab = open_tab("/")
  store_game(tab, night_1_plan, `{"setting":2,"locks":2}`, is_heard: false)
  target = each("Switch 2", "Lock switch 2")
  tab.click(target)
  expect tab.name_of(css("[aria-checked=false]")) == "Switch 2, locked"
  expect tab.is_visible("Switch 2 is locked.") == (target == "Switch 2")
}

test "a saved game that has no steps goes back to its best, with nothing to undo before that" {
  tab = open_tab("/night/1")
  game = each(
    `{"setting":2,"best":10}`,
    `{"setting":2,"best":10,"hinted":[],"locks":0,"history":{"earlier":[],"later":[]},"flagged":[]}`,
  )

  store_game(tab, night_1_plan, game)
  tab.reload()
  expect tab.is_disabled("Undo")
  tab.click("Back to best")
  expect tab.texts(css(".reading")) == ["LET", "THEM", "PASS"]
  expect tab.is_visible("All 100 birds got through") and tab.count(css(".passing .bird")) == 100
  expect tab.has_text(css(".report"), "Most songbirds migrate at night")
  tab.click("Undo")
  expect shown_off(tab) == "2" and tab.is_disabled("Undo")
}

test "a tab that slept through another's best goes back to that one, and not its own" {
  tab = open_tab("/")
  for number in [2, 1] { tab.click("Switch {number}") }
  store_game(tab, night_1_plan, `{"setting":4,"best":10}`, is_heard: false)
  tab.click("Back to best")
  expect shown_off(tab) == "2 4"
  tab.click("Undo")
  expect shown_off(tab) == "3"
}

test "a tab that slept through another's lock doesn't go back past it, and says so" {
  tab = open_tab("/")
  for number in [2, 1] { tab.click("Switch {number}") }
  game = `{"setting":3,"best":2,"locks":1}`
  store_game(tab, night_1_plan, game, is_heard: false)
  tab.click("Back to best")
  expect shown_off(tab) == "1 2"
  expect tab.is_visible("Unlock switch 1 to go back to your best.")
}

test "a game from before there were locks opens as it was, with nothing to undo" {
  tab = open_tab("/night/1")
  game = `{"setting":2,"best":10,"hinted":[0]}`
  store_game(tab, night_1_plan, game)
  tab.reload()
  expect shown_off(tab) == "2" and tab.texts(css(".hint")) == ["try LET"]
  expect tab.texts(css(".score dd")) == ["3", "10", "10"]
  expect tab.count(css(".switch.unlocked")) == 4
  expect tab.is_disabled("Undo") and tab.is_disabled("Redo")
}
