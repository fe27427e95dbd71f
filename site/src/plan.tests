import ./helpers { small_plan, tower_of }

const largest = "A1B2C3D4E5F6G7H8I9-A1B2C3D4E5F6G7H8I9-J10K11L12M1N1O1P1Q1R1-S10T11U12V1W1X1Y1Z1A1"
  + "-A1B2C3D4E5F6G7H8I9-A1B2C3D4E5F6G7H8I9-A1B2C3D4E5F6G7H8I9"

test "a plan reads back as it was written" {
  text = each(small_plan, largest, "A1-I1")
  expect write(tower_of(text)) == text
}

test "the highest number in a plan is its count of switches" {
  expect tower_of(small_plan).switch_count == 4 and tower_of(largest).switch_count == 12
}

test "text that isn't a plan is refused" {
  expect read(each("", "-", "A1-", "A-B", "1A-1B", "a1-b1", "A0-B0", "É1-A1", "A1 -B1")) is none
  expect read("A99999999999999999999-B1") is none
}

test "a tower that breaks a rule is refused" {
  expect read("A1B1") is none           // It has one floor.
  expect read("A1B1-C1") is none        // Its floors differ in width.
  expect read("A1B2-C1D1") is none      // Switch 2 reaches just one floor.
  expect read("A2B2C1-D1E1F1") is none  // So it does here, though it has two windows.
  expect read("A1B3-C1D3") is none      // Switch 2 reaches nothing.
  expect read(largest.replace("M1", "M13").replace("V1", "V13")) is none
  expect read(largest + "-A1B2C3D4E5F6G7H8I9") is none
  expect read("A1".repeat(10) + "-" + "A1".repeat(10)) is none
}

test "no text makes the reader panic" (text: Text) { _ = read(text) }
