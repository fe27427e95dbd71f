import codec
import sha256
import ./plan
import ./words

fn on(text: Str) -> Night {
  night_of(time.Date.parse(text) else panic("that's no date")) else panic("it has no tower")
}

test "every word in the phrasebook is listed, and leaves room on its floor" {
  for line in phrasebook {
    for word in line.words() { expect words.is_listed(word) and word.size < width }
  }
}

test "a date always has the same tower, and the next date has another" {
  expect on("2027-01-08") == on("2027-01-08") and on("2027-01-08").puzzle != on("2027-01-09").puzzle
}

// A game is saved under its tower's plan, so rewiring a date strands the games saved for it.
test "a date keeps the name and the message that it has always had" {
  (date, name, message) = each(
    ("1969-12-31", "Orchard Court", "BOLD LOONS SING ROUND QUIET DUNES"),
    ("2027-01-08", "Granite Point", "WILD ROBINS RACE NEAR STILL ROOFS"),
    ("2027-03-30", "Juniper Wharf", "SHY LARKS SOAR OVER FAR FARMS"),
    ("9999-12-31", "Copper Court", "HARDY ROBINS STEER OVER STILL PARKS"),
  )

  night = on(date)
  expect night.name == name
  expect night.puzzle.message().join(" ") == message
}

test "dates far in the past and the future have towers" {
  expect on(each("0001-01-01", "1969-12-31", "9999-12-31")).puzzle.tower.floors.size == 6
}

// The first wirings of these nights could show a barred word. The others still have theirs.
const rewired_in_2027 = """
  01-04 01-14 01-20 01-25 01-26 01-31 02-02 02-05 02-19 03-06 03-20 03-30 04-06 04-14 05-29 06-01
  06-07 06-25 06-26 07-06 07-16 07-17 07-28 08-23 09-23 10-08 10-10 10-20 10-30 11-19 11-25 11-28
  12-13
  """

test "every night of 2027 keeps its name, message and wiring, and has its clue and several answers" {
  set_time_limit(120s)
  first = time.Date.parse("2027-01-01") else panic("that's no date")
  var first_plans = "", second_plans = "", names_and_messages = ""
  for days in 0..365 {
    date = "{first.plus_days(days) else first}"
    night = on(date)
    message = night.puzzle.message()
    expect night.puzzle.answer_count >= 2 and night.clue.ends_with(" {message[1].lower_ascii()}.")
    edit plans = if rewired_in_2027.contains(date[5..]) { second_plans } else { first_plans }
    plans += "{plan.write(night.puzzle.tower)} "
    names_and_messages += "{night.name}: {message.join(" ")}. "
  }

  expect codec.hex(sha256.sha256(names_and_messages))
    == "8e2f8131f86955853b3caed65816ed9d9dcfc10dbbf2fcb4f0c7ac16d321532c"
  expect codec.hex(sha256.sha256(first_plans))
    == "4814490cd9a48e675147d140da58052dd14695ae24699e36978930fbd5a53bb0"
  expect codec.hex(sha256.sha256(second_plans))
    == "144417e44a3361d52eb906c71e1f6595d9ba379c2c85b7fd3e1e03ce771c7a27"
}
