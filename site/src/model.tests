// Plays the page beside a plain model, which shares nothing with the rules.
import random
import test_tabs { BrowserTab, css, open_tab }

with test_tabs

// In a link, this is P1L2A1X4N1T3-Q4B1R2A1N1D3.
const letters = ["PLAXNT", "QBRAND"]
const wiring = [[1, 2, 1, 4, 1, 3], [4, 1, 2, 1, 1, 3]]

// These are all the words that its floors can spell.
const words = ["PLANT", "PANT", "PLAN", "PAN", "BRAND", "BAND", "BRAN", "BAN"]
const darkest_words = ["PAN", "BAN"]
const darkest_score = 6

type Switch = Int where 1 <= it <= 4
type Step = throw(Switch) | all_lights_on | hint | reload

type Model { off: List<Int> = [], best: Int? = none, told: List<Int> = [] }

fn Model.reading(self, row: Int) -> Text {
  var reading = ""
  for column, number in wiring[row] {
    if not @off.has(number) { reading.push(letters[row][column]) }
  }

  reading
}

fn Model.score(self) -> Int { 12 - @reading(0).size - @reading(1).size }

fn Model.is_solved(self) -> Bool { words.has(@reading(0)) and words.has(@reading(1)) }

fn Model.is_wrong(self, row: Int) -> Bool { @reading(row) != darkest_words[row] }

fn Model.next_hint(self) -> Int? {
  [0, 1].first_where(row => @is_wrong(row) and not @told.has(row))
}

// Keys are used because they can be pressed even while their buttons are disabled.
fn take_step(step: Step, edit model: Model, tab: BrowserTab) {
  match step {
    :throw(number) => {
      tab.press("{number}")
      if model.off.find(number) is some(at) {
        _ = model.off.remove(at)
      } else {
        model.off.push(number)
      }
    }
    :all_lights_on => {
      tab.press("r")
      model.off.clear()
    }
    :hint => {
      tab.press("h")
      if model.next_hint() is some(row) { model.told.push(row) }
    }
    :reload => tab.reload()
  }

  if model.is_solved() { model.best = max(model.best else 0, model.score()) }
}

fn expect_floor(tab: BrowserTab, model: Model, row: Int) {
  floor = ".floor:nth-child({row + 1})"
  for column, number in wiring[row] {
    state = if model.off.has(number) { "dark" } else { "lit" }
    expect tab.name_of(css("{floor} .window:nth-child({column + 1})"))
      == "{Char(letters[row][column])}, {state}, on switch {number}"
  }

  reading = model.reading(row)
  expect tab.texts(css("{floor} .lit .glass")).join("") == reading
  expect tab.texts(css("{floor} .reading")) == [if reading.is_empty() { "—" } else { reading }]
  expect (tab.count(css("{floor}.spelled")) == 1) == words.has(reading)
  expect tab.texts(css("{floor} .hint")).join("")
    == if model.told.has(row) and model.is_wrong(row) { "try {darkest_words[row]}" } else { "" }
}

fn expect_page(tab: BrowserTab, model: Model) {
  for row in 0..2 { expect_floor(tab, model, row) }
  expect tab.texts(css("[aria-checked=false]")) == model.off.sorted().map(number => "{number}")
  expect tab.texts(css(".score dt")) == ["Windows dark", "Your best", "Darkest possible"]
  expect tab.texts(css(".score dd"))
    == ["{model.score()}", model.best.map(best => "{best}") else "—", "{darkest_score}"]

  birds = if model.is_solved() { 100 * model.score() / darkest_score } else { 0 }
  expect tab.count(css(".passing .bird")) == birds
  expect tab.is_visible("The flock is waiting") != model.is_solved()
  expect tab.is_visible("Make one of your own") == (model.best is not none)
  expect tab.is_disabled("All lights on") == model.off.is_empty()
  expect tab.is_disabled("Hint") == (model.next_hint() is none)
}

fn play(steps: [Step]) {
  tab = open_tab("/tower?plan=P1L2A1X4N1T3-Q4B1R2A1N1D3")
  var model = Model {}
  expect_page(tab, model)
  for step in steps {
    take_step(step, edit model, tab)
    expect_page(tab, model)
  }
}

test "the page agrees with a plain model under each of a tower's settings" {
  set_time_limit(120s)
  play([4, 3, 2, 3, 1, 3, 2, 3, 4, 3, 2, 3, 1, 3, 2].map(number => Step.throw(number)))
}

// Reading the whole page back is slow, so this takes a few long walks and not many short ones.
test "the page agrees with a plain model through random moves and reloads" {
  set_time_limit(120s)
  steps: List<Step> = [:throw(1), :throw(2), :throw(3), :throw(4), :all_lights_on, :hint, :reload]
  var rng = random.new(each(0..4))
  play(List.filled_by(30, _ => steps[rng.below(steps.size)]))
}
