import json
import test_tabs { BrowserTab, css, open_tab }
import ./plan
import ./puzzle { Puzzle }
import ./setting { Setting, all_on, is_on, thrown }
import ./tower { Tower }

// Worked out by hand, this tower has four answers:
//   with 4 off, PLANT and BRAND
//   with 2 and 4 off, PANT and BAND
//   with 3 and 4 off, PLAN and BRAN
//   with 2, 3 and 4 off, PAN and BAN
pub const small_plan = "P1L2A1X4N1T3-Q4B1R2A1N1D3"

// With 2 off it reads VIOLET ANTHEM BYPASS, and with 4 off as well, LET THEM PASS.
pub const night_1_plan = "V4I4O4X2L1E3T1-A4N4Q2T3H1E3M1-B4Y4P1A3Z2S1S3"

pub fn tower_of(text: Str) -> Tower { plan.read(text) else panic("a test's plan is wrong") }

pub fn puzzle_of(text: Str) -> Puzzle { Puzzle.of(tower_of(text)) else panic("it has no answer") }

// The setting that has just these switches off. They're numbered from 1, as on the page.
pub fn off(switches: [Int]) -> Setting {
  var setting = all_on
  for number in switches { setting = thrown(setting, number - 1) }
  setting
}

// Presses each of the keys, which have spaces between them.
pub fn press_each(tab: BrowserTab, keys: Str) {
  for key in keys.words() { tab.press(key) }
}

// Throws each switch that's off in the setting, so the tower has to start with every light on.
pub fn throw_to(tab: BrowserTab, setting: Setting, uses_keys: Bool = false) {
  for circuit, key in ["1", "2", "3", "4", "5", "6", "7", "8", "9", "0", "-", "="] {
    if is_on(setting, circuit) { continue }
    if uses_keys { tab.press(key) } else { tab.click("Switch {circuit + 1}") }
  }
}

pub const no_tower = "There’s no tower at this address"

// These read the page, and put spaces between what they find.
pub fn shown(tab: BrowserTab, selector: Str) -> Text { tab.texts(css(selector)).join(" ") }

pub fn shown_off(tab: BrowserTab) -> Text { shown(tab, "[aria-checked=false]") }

pub fn shown_locked(tab: BrowserTab) -> Text { shown(tab, ".switch:not(.unlocked) .lever") }

// Puts these games in place of all that the browser keeps. Each is a key and its game as JSON,
// which may be damaged. Unless it's heard, the tab is like one that slept while another saved.
pub fn store_games(tab: BrowserTab, games: [(Str, Str)], is_heard: Bool = true) {
  entries = games.map(((key, game)) => "{json.encode(key)}:{game}")
  tab.store(:local, "games", "\{{entries.join(",")}}", is_heard: is_heard)
}

pub fn store_game(tab: BrowserTab, key: Str, game: Str, is_heard: Bool = true) {
  store_games(tab, [(key, game)], is_heard: is_heard)
}

pub const message_field = "Message, of two to seven words"
pub const clue_field = "Clue, if you’d like to give one"

pub fn wire(tab: BrowserTab, text: Str) {
  tab.type(message_field, text)
  tab.click(css("form button"))
}

// A wiring is random, so a particular one has to be put in the draft. The fields' names are written
// out, since tabs have drafts that were saved with them.
pub fn workshop_with(text: Str, written: Str, clue: Str = "") -> BrowserTab {
  fields: List<(Text, Text)> = [("text", text), ("clue", clue), ("plan", written)]
  tab = open_tab("/make")
  tab.store(:tab, "draft", json.encode(Map.of(fields, field => field)))
  tab.reload()
  tab
}

// The workshop's link, less the name of the site.
pub fn address_in(tab: BrowserTab) -> Text { "/" + tab.value("Link to send").split_n('/', 4)[3] }

// The setting that the workshop's preview stands on, which is its darkest answer until it's
// pressed.
pub fn previewed(tab: BrowserTab) -> Setting {
  var numbers = List<Int>()
  for tag in tab.texts(css(".window:not(.lit) .tag")) {
    numbers.push_unique(tag.to_int() else panic("a tag has no number"))
  }

  off(numbers)
}
