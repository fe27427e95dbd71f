import test_tabs { BrowserTab, css, open_tab }
import ./helpers { press_each, throw_to }
import ./puzzle { answers }
import ./season

with test_tabs

const window_sizes = [(340, 640), (390, 1100), (900, 560), (1280, 680)]

test "the largest tower and its words fit the window, and stay still as it's solved" {
  set_time_limit(120s)
  (width, height) = each(window_sizes)
  tab = open_tab("/night/12")
  tab.resize(width, height)
  expect tab.bounding_box(css(".floors")).x >= 0.0
  for box in tab.bounding_boxes(css(".reading")) { expect box.x + box.width <= F64(width) }

  before = [tab.bounding_box(css(".floors")), tab.bounding_box(css(".switchboard"))]
  throw_to(tab, season.nights()[11].puzzle.darkest, uses_keys: true)  // A click may scroll.
  expect tab.texts(css(".report h2")) == ["All 100 birds got through"]
  expect [tab.bounding_box(css(".floors")), tab.bounding_box(css(".switchboard"))] == before
}

test "at 360 by 640, each season tower's floors, switches, padlocks and Undo need no scrolling" {
  set_time_limit(120s)
  tab = open_tab("/season")
  tab.resize(360, 640)
  for i, night in season.nights() {
    tower = night.puzzle.tower
    tab.visit("/night/{i + 1}")
    boxes =
      tab.bounding_boxes(css(".floor, .sign, .breaker, .padlock")) + [tab.bounding_box("Undo")]
    expect boxes.size == 2 * tower.floors.size + 2 * tower.switch_count + 1
    expect tab.bounding_box(css(".bar")).y == 0.0
    for box in boxes {
      expect box.x >= 0.0 and box.x + box.width <= 360.0 and box.y + box.height <= 640.0

      // This is the least that WCAG allows for something that's pressed.
      expect box.width >= 24.0 and box.height >= 24.0
    }
  }
}

test "at 360 by 640 the tools share one row, and the first towers' scores need no scrolling" {
  tab = open_tab("/night/{each(1, 2, 3)}")
  tab.resize(360, 640)
  (tools, score) = (tab.bounding_boxes(css(".tools button")), tab.bounding_box(css(".score")))
  expect tools.size == 6 and score.y + score.height <= 640.0
  for box in tools {
    expect box.y == tools[0].y and box.x >= 0.0 and box.x + box.width <= 360.0
    expect box.width >= 24.0 and box.height >= 24.0
  }
}

test "on a phone, saying that a switch is locked covers no floor or control" {
  tab = open_tab("/night/11")
  tab.resize(360, 640)
  press_each(tab, each("l 8 8 8 8 8", "l 5 l 6 l 7 l 8 5 6 7 8"))
  roof = tab.bounding_box(css(".floors")).y
  toasts = tab.bounding_boxes(css(".toast"))
  expect not toasts.is_empty() and toasts.all(box => box.y >= 0.0 and box.y + box.height <= roof)
}

test "windows are laid out in the order that they're read, with each floor's word beside it" {
  tab = open_tab("/night/1")
  windows = tab.bounding_boxes(css(".glass"))
  for i in 1..21 {
    (last, next) = (windows[i - 1], windows[i])
    if i % 7 == 0 {
      expect next.x == windows[0].x and next.y >= last.y + last.height
    } else {
      expect next.y == last.y and next.x >= last.x + last.width
    }
  }

  for row, word in tab.bounding_boxes(css(".reading")) {
    end = windows[7 * row + 6]
    expect word.x > end.x + end.width and end.y < word.y + word.height / 2.0 < end.y + end.height
  }
}

test "a lever is up while its circuit is on, and down while it's off" {
  tab = open_tab("/night/1")
  tab.click("Switch 2")
  tab.reload()  // So that the lever isn't caught as it slides.
  levers = tab.bounding_boxes(css(".lever"))
  expect levers[1].y > levers[0].y + levers[0].height / 2.0 and levers[2].y == levers[0].y
}

// A test is shown the end of an animation, and not its course.
test "the birds that get through fly off past the tower, and the rest stay by its roof" {
  (width, height) = each((390, 750), (1280, 800))
  tab = open_tab("/night/1")
  tab.resize(width, height)
  tab.press("2")
  floors = tab.bounding_box(css(".floors"))
  (passing, circling) =
    (tab.bounding_boxes(css(".passing .bird")), tab.bounding_boxes(css(".circling")))
  expect passing.size == 30 and passing.all(bird => bird.x > F64(width))
  expect circling.size == 70
  for bird in circling {
    expect floors.x - floors.width / 2.0 < bird.x < floors.x + 1.5 * floors.width
    expect 0.0 < bird.y < floors.y + floors.height
  }
}

test "with reduced motion, the flock is seen standing in the sky" {
  (width, height) = each((390, 750), (1280, 800))
  tab = open_tab("/night/1")
  tab.resize(width, height)
  tab.set_reduced_motion(true)
  tab.press("2")
  roof = tab.bounding_box(css(".floors")).y
  birds = tab.bounding_boxes(css(".passing .bird"))
  expect birds.size == 30 and birds.all(bird => 0.0 < bird.x < F64(width) and bird.y > 0.0)

  // The lowest ones are behind the tower.
  expect birds.count(bird => bird.y < roof) >= 15
}

test "with reduced motion, the flock doesn't stand on a phone's clue" {
  tab = open_tab("/night/1")
  tab.resize(390, 750)
  tab.set_reduced_motion(true)
  tab.press("2")
  clue = tab.bounding_box(css(".clue"))
  expect tab.bounding_boxes(css(".bird")).count(bird => bird.overlaps(clue)) == 0
}

test "with reduced motion, no bird stands behind any words" {
  set_time_limit(120s)
  tab = open_tab("/make")
  tab.set_reduced_motion(true)
  expect_words_clear(tab)
  for number in [1, 12] {
    tab.visit("/night/{number}")
    expect_words_clear(tab)
    tower = season.nights()[number - 1].puzzle.tower
    by_score = answers(tower).sorted_by(answer => tower.darkness(answer))
    for answer in [by_score[0], by_score[by_score.size - 1]] {
      tab.press("r")
      throw_to(tab, answer, uses_keys: true)
      expect_words_clear(tab)
    }
  }
}

fn expect_words_clear(tab: BrowserTab) {
  for (width, height) in window_sizes {
    tab.resize(width, height)
    birds = tab.bounding_boxes(css(".bird"))
    for words in tab.bounding_boxes(css(".bar a, .brief > *, .reading")) {
      expect birds.count(bird => bird.overlaps(words)) == 0
    }
  }
}

test "on a phone, the result is shown by the tower as well" {
  tab = open_tab("/")
  tab.resize(390, 700)
  expect tab.count(css(".banner")) == 0
  tab.click("Switch 2")
  expect tab.texts(css(".banner")) == ["30 of 100 birds got through ↓"]
}

test "clicking and typing at random doesn't break any screen" {
  set_time_limit(120s)
  open_tab(each("/", "/season", "/tonight", "/make")).run_random_steps(40)
}
