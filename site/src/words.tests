import codec
import sha256

expect is_listed("A") and is_listed("WREN") and is_listed("SPARROWS") and is_listed("ZOOS")
expect not is_listed("") and not is_listed("WRE") and not is_listed("WRENN")

test "days, months, short words and two more birds are listed, within the list's rules" {
  listed = "MONDAY TUESDAY THURSDAY FRIDAY SATURDAY SUNDAY JANUARY FEBRUARY APRIL JUNE JULY AUGUST"
    + " OCTOBER NOVEMBER DECEMBER AD AH EH EX ID OK PI UH UM YAY AUNTIE EMOJI SELFIE LIEN"
    + " JUNCO JUNCOS VIREO VIREOS"

  for word in listed.words() { expect is_listed(word) }
  for word in ["WEDNESDAY", "SEPTEMBER", "COLOUR"] { expect not is_listed(word) }
}

test "the list is in capitals and in order, with no word twice" {
  for i, word in all {
    expect 1 <= word.size <= 8 and word.bytes.all(letter => letter is 'A'..='Z')
    expect i == 0 or all[i - 1] < word
  }
}

// The list is final. Dropping a word could take away the answer to a link that's been sent, adding
// one could beat a link's message, and either could rewire the nightly towers.
test "the list is the one that links and saved games were made with" {
  expect all.size == 18_142
  expect codec.hex(sha256.sha256(all.join(" ")))
    == "0702daa7039d485ab52416099a0a4dbfa643eb40957e9201e4df7a1474bd706f"
}

test "a lookup finds every word in the list, and no near miss that isn't there" {
  for word in all {
    expect is_listed(word) and not is_listed(word.lower_ascii())
    for near in ["{word}S", Text(word.first_bytes(word.size - 1))] {
      expect is_listed(near) == (all.get(all.partition_point(it => it < near)) == near)
    }
  }
}
