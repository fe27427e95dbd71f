import test_tabs { BrowserTab, css }
import ./plan
import ./puzzle { Puzzle }
import ./setting { Setting, all_on, is_on, thrown }
import ./tower { Tower }

// Worked out by hand, this tower has four answers:
//   with 4 off, PLANT and BRAND
//   with 2 and 4 off, PANT and BAND
//   with 3 and 4 off, PLAN and BRAN
//   with 2, 3 and 4 off, PAN and BAN
pub const small_plan = "P1L2A1X4N1T3-Q4B1R2A1N1D3"

pub fn tower_of(text: Str) -> Tower { plan.read(text) else panic("a test's plan is wrong") }

pub fn puzzle_of(text: Str) -> Puzzle { Puzzle.of(tower_of(text)) else panic("it has no answer") }

// The setting that has just these switches off. They're numbered from 1, as on the page.
pub fn off(switches: [Int]) -> Setting {
  var setting = all_on
  for number in switches { setting = thrown(setting, number - 1) }
  setting
}

// Presses each of the keys, which have spaces between them.
pub fn press_each(tab: BrowserTab, keys: Str) {
  for key in keys.words() { tab.press(key) }
}

// Throws each switch that's off in the setting, so the tower has to start with every light on.
pub fn throw_to(tab: BrowserTab, setting: Setting, uses_keys: Bool = false) {
  for circuit, key in ["1", "2", "3", "4", "5", "6", "7", "8", "9", "0", "-", "="] {
    if is_on(setting, circuit) { continue }
    if uses_keys { tab.press(key) } else { tab.click("Switch {circuit + 1}") }
  }
}

// These read the page, and put spaces between what they find.
pub fn shown(tab: BrowserTab, selector: Str) -> Text { tab.texts(css(selector)).join(" ") }

pub fn shown_off(tab: BrowserTab) -> Text { shown(tab, "[aria-checked=false]") }

pub fn shown_locked(tab: BrowserTab) -> Text { shown(tab, ".switch:not(.unlocked) .lever") }

// The workshop's link, less the name of the site.
pub fn address_in(tab: BrowserTab) -> Text { "/" + tab.value("Link to send").split_n('/', 4)[3] }

// The setting that the workshop's preview stands on, which is its darkest answer until it's
// pressed.
pub fn previewed(tab: BrowserTab) -> Setting {
  var numbers = List<Int>()
  for tag in tab.texts(css(".window:not(.lit) .tag")) {
    numbers.push_unique(tag.to_int() else panic("a tag has no number"))
  }

  off(numbers)
}
