import ./words

fn on(text: Str) -> Night {
  night_of(time.Date.parse(text) else panic("that's no date")) else panic("it has no tower")
}

test "every word in the phrasebook is listed, and leaves room on its floor" {
  for line in phrasebook {
    for word in line.words() { expect words.is_listed(word) and word.size < width }
  }
}

test "a date always has the same tower, and the next date has another" {
  expect on("2027-01-08") == on("2027-01-08") and on("2027-01-08").puzzle != on("2027-01-09").puzzle
}

test "dates far in the past and the future have towers" {
  expect on(each("0001-01-01", "1969-12-31", "9999-12-31")).puzzle.tower.floors.size == 6
}

test "every night of a year has a tower with several answers, whose clue names its birds" {
  set_time_limit(120s)
  first = time.Date.parse("2027-01-01") else panic("that's no date")
  for days in 0..365 {
    night = on("{first.plus_days(days) else first}")
    birds = night.puzzle.tower.readings(night.puzzle.darkest)[1]
    expect night.puzzle.answer_count >= 2 and night.clue.ends_with(" {birds.lower_ascii()}.")
  }
}
