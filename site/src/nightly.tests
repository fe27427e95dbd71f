import codec
import sha256
import ./plan
import ./words

fn on(text: Str) -> Night {
  night_of(time.Date.parse(text) else panic("that's no date")) else panic("it has no tower")
}

test "every word in the phrasebook is listed, and leaves room on its floor" {
  for line in phrasebook {
    for word in line.words() { expect words.is_listed(word) and word.size < width }
  }
}

test "a date always has the same tower, and the next date has another" {
  expect on("2027-01-08") == on("2027-01-08") and on("2027-01-08").puzzle != on("2027-01-09").puzzle
}

// A game is saved under its tower's plan, so rewiring a date strands the games saved for it.
test "a date keeps the name and the message that it has always had" {
  (date, name, message) = each(
    ("1969-12-31", "Orchard Court", "BOLD LOONS SING ROUND QUIET DUNES"),
    ("2027-01-08", "Granite Point", "WILD ROBINS RACE NEAR STILL ROOFS"),
    ("9999-12-31", "Copper Court", "HARDY ROBINS STEER OVER STILL PARKS"),
  )

  night = on(date)
  expect night.name == name
  expect night.puzzle.tower.readings(night.puzzle.darkest).join(" ") == message
}

test "dates far in the past and the future have towers" {
  expect on(each("0001-01-01", "1969-12-31", "9999-12-31")).puzzle.tower.floors.size == 6
}

test "every night of 2027 keeps its name, message and wiring, and has its clue and several answers" {
  set_time_limit(120s)
  first = time.Date.parse("2027-01-01") else panic("that's no date")
  var plans = "", names_and_messages = ""
  for days in 0..365 {
    night = on("{first.plus_days(days) else first}")
    message = night.puzzle.tower.readings(night.puzzle.darkest)
    expect night.puzzle.answer_count >= 2 and night.clue.ends_with(" {message[1].lower_ascii()}.")
    plans += "{plan.write(night.puzzle.tower)} "
    names_and_messages += "{night.name}: {message.join(" ")}. "
  }

  expect codec.hex(sha256.sha256(names_and_messages))
    == "8e2f8131f86955853b3caed65816ed9d9dcfc10dbbf2fcb4f0c7ac16d321532c"
  expect codec.hex(sha256.sha256(plans))
    == "51acf8e467fa8525ea0ae5ac1339e1da966c5e5bed63038806b95ed3e728444b"
}
