// Plays the page beside a plain model, which shares nothing with the rules.
import random
import test_tabs { BrowserTab, css, open_tab }

with test_tabs

// In a link, this is P1L2A1X4N1T3-Q4B1R2A1N1D3.
const letters = ["PLAXNT", "QBRAND"]
const wiring = [[1, 2, 1, 4, 1, 3], [4, 1, 2, 1, 1, 3]]

// These are all the words that its floors can spell.
const words = ["PLANT", "PANT", "PLAN", "PAN", "BRAND", "BAND", "BRAN", "BAN"]
const darkest_words = ["PAN", "BAN"]
const darkest_score = 6
const darkest_off = [2, 3, 4]

type Switch = Int where 1 <= it <= 4

type Step =
  | throw(Switch)
  | all_lights_on
  | hint
  | reload
  | padlock(Switch)
  | lock_word
  | unlock_all
  | undo
  | redo
  | back_to_best

type Model {
  off: List<Int> = [],
  locked: List<Int> = [],
  best: Int? = none,
  best_off: List<Int>? = none,
  told: List<Int> = [],
  caught: List<Int> = [],
  // What was off and locked after each step. No walk here is long enough to forget any.
  trail: List<(List<Int>, List<Int>)> = [([], [])],
  at: Int = 0,
}

fn toggled(numbers: [Int], number: Int) -> List<Int> {
  [1, 2, 3, 4].filter(other => numbers.has(other) != (other == number))
}

fn Model.reading(self, row: Int) -> Text {
  var reading = ""
  for column, number in wiring[row] {
    if not @off.has(number) { reading.push(letters[row][column]) }
  }

  reading
}

fn Model.score(self) -> Int { 12 - @reading(0).size - @reading(1).size }

fn Model.is_solved(self) -> Bool { words.has(@reading(0)) and words.has(@reading(1)) }

fn Model.is_wrong(self, row: Int) -> Bool { @reading(row) != darkest_words[row] }

fn Model.next_hint(self) -> Int? {
  [0, 1].first_where(row => @is_wrong(row) and not @told.has(row))
}

fn Model.wrong_locks(self) -> List<Int> {
  @locked.filter(number => @off.has(number) != darkest_off.has(number))
}

fn Model.lock_on(self, number: Int) -> Text {
  if not @locked.has(number) { return "" }
  is_flagged = @caught.has(number) and @wrong_locks().has(number)
  if is_flagged { ", locked, and flagged as wrong" } else { ", locked" }
}

fn Model.go_to(edit self, at: Int) {
  (off, locked) = @trail.get(at) else return
  @off = off
  @locked = locked
  @at = at
}

// Keys are used because they can be pressed even while their buttons are disabled.
fn take_step(step: Step, edit model: Model, tab: BrowserTab) {
  match step {
    :throw(number) => {
      tab.press("{number}")
      if not model.locked.has(number) { model.off = toggled(model.off, number) }
    }
    :all_lights_on => {
      tab.press("r")
      model.off = model.off.filter(number => model.locked.has(number))
    }
    :hint => {
      tab.press("h")
      if model.wrong_locks().first_where(it => not model.caught.has(it)) is some(number) {
        model.caught.push(number)
      } else if model.next_hint() is some(row) {
        model.told.push(row)
      }
    }
    :reload => tab.reload()
    :padlock(number) => {
      tab.click("Lock switch {number}")
      model.locked = toggled(model.locked, number)
    }
    :lock_word => if words.has(model.reading(0)) {
      if model.locked.size < 4 { tab.click("Lock {model.reading(0)}") }
      model.locked = [1, 2, 3, 4]
    }
    :unlock_all => {
      tab.press("u")
      model.locked.clear()
    }
    :undo => {
      tab.press("z")
      model.go_to(model.at - 1)
    }
    :redo => {
      tab.press("y")
      model.go_to(model.at + 1)
    }
    :back_to_best => {
      tab.press("b")
      if model.best_off is some(off)
          and model.locked.all(number => off.has(number) == model.off.has(number)) {
        model.off = off
      }
    }
  }

  if model.trail[model.at] != (model.off, model.locked) {
    model.at += 1
    model.trail.truncate(model.at)
    model.trail.push((model.off, model.locked))
  }

  if model.is_solved() and model.score() > (model.best else -1) {
    model.best = model.score()
    model.best_off = model.off
  }
}

fn expect_floor(tab: BrowserTab, model: Model, row: Int) {
  floor = ".floor:nth-child({row + 1})"
  for column, number in wiring[row] {
    state = if model.off.has(number) { "dark" } else { "lit" }
    expect tab.name_of(css("{floor} .window:nth-child({column + 1})"))
      == "{Char(letters[row][column])}, {state}, on switch {number}{model.lock_on(number)}"
  }

  reading = model.reading(row)
  expect tab.texts(css("{floor} .lit .glass")).join("") == reading
  expect tab.texts(css("{floor} .reading")) == [if reading.is_empty() { "—" } else { reading }]
  expect (tab.count(css("{floor}.spelled")) == 1) == words.has(reading)
  expect tab.texts(css("{floor} .hint")).join("")
    == if model.told.has(row) and model.is_wrong(row) { "try {darkest_words[row]}" } else { "" }
}

fn expect_page(tab: BrowserTab, model: Model) {
  for row in 0..2 { expect_floor(tab, model, row) }
  expect tab.texts(css("[aria-checked=false]")) == model.off.sorted().map(number => "{number}")
  expect tab.texts(css(".score dt")) == ["Windows dark", "Your best", "Darkest possible"]
  expect tab.texts(css(".score dd"))
    == ["{model.score()}", model.best.map(best => "{best}") else "—", "{darkest_score}"]

  birds = if model.is_solved() { 100 * model.score() / darkest_score } else { 0 }
  expect tab.count(css(".passing .bird")) == birds
  expect tab.is_visible("The flock is waiting") != model.is_solved()
  expect tab.is_visible("Make one of your own") == (model.best is not none)
  expect tab.is_disabled("All lights on") == model.off.all(number => model.locked.has(number))
  expect tab.is_disabled("Hint")
    == (birds == 100
      or (model.next_hint() is none and model.locked.all(number => model.caught.has(number))))
  expect tab.is_disabled("Unlock all") == model.locked.is_empty()
  expect tab.is_disabled("Undo") == (model.at == 0)
  expect tab.is_disabled("Redo") == (model.at == model.trail.size - 1)
  expect tab.is_disabled("Back to best") == (model.best_off is none or model.best_off == model.off)
}

fn play(steps: [Step]) {
  tab = open_tab("/tower?plan=P1L2A1X4N1T3-Q4B1R2A1N1D3")
  var model = Model {}
  expect_page(tab, model)
  for step in steps {
    take_step(step, edit model, tab)
    expect_page(tab, model)
  }
}

fn play_in_two_tabs(steps: [Step], seed: Int) {
  tabs = List.filled_by(2, _ => open_tab("/tower?plan=P1L2A1X4N1T3-Q4B1R2A1N1D3"))
  var rng = random.new(seed), model = Model {}
  take_step(:throw(4), edit model, tabs[0])  // So that there's a word to lock, and a best.
  for _ in 0..45 {
    take_step(steps[rng.below(steps.size)], edit model, tabs[rng.below(2)])
    expect_page(tabs[rng.below(2)], model)
  }
}

test "the page agrees with a plain model under each of a tower's settings" {
  set_time_limit(120s)
  play([4, 3, 2, 3, 1, 3, 2, 3, 4, 3, 2, 3, 1, 3, 2].map(number => Step.throw(number)))
}

// Reading the whole page back is slow, so this takes a few long walks and not many short ones.
test "the page agrees with a plain model through random moves and reloads" {
  set_time_limit(120s)
  steps: List<Step> = [:throw(1), :throw(2), :throw(3), :throw(4), :all_lights_on, :hint, :reload]
  var rng = random.new(each(0..4))
  play(List.filled_by(30, _ => steps[rng.below(steps.size)]))
}

test "two tabs agree with a plain model as either locks, throws, undoes and takes hints" {
  set_time_limit(120s)
  var steps: List<Step> = [
    :all_lights_on, :hint, :reload, :lock_word, :unlock_all, :undo, :undo, :undo, :redo, :redo,
  ]
  for number in 1..=4 { steps.extend([:throw(number), :padlock(number)]) }
  play_in_two_tabs(steps, each(0..4))
}

test "two tabs agree with a plain model as either goes back to the best, with and without locks" {
  set_time_limit(120s)
  var steps: List<Step> = [:all_lights_on, :reload, :unlock_all, :undo, :undo, :redo]
  for number in 1..=4 {
    steps.extend([:throw(number), :throw(number), :padlock(number), :back_to_best])
  }

  play_in_two_tabs(steps, each(0..4))
}
