import codec
import sha256

expect is_listed("A") and is_listed("WREN") and is_listed("SPARROWS") and is_listed("ZOOS")
expect not is_listed("") and not is_listed("WRE") and not is_listed("WRENN")

test "the list is in capitals and in order, with no word twice" {
  for i, word in all {
    expect 1 <= word.size <= 8 and word.bytes.all(letter => letter is 'A'..='Z')
    expect i == 0 or all[i - 1] < word
  }
}

// Dropping a word can take away the answer to a link that's been sent. Adding one can beat a link's
// message, and either can rewire the nightly towers. Weigh that before you change these figures.
test "the list is the one that links and saved games were made with" {
  expect all.size == 18_109
  expect codec.hex(sha256.sha256(all.join(" ")))
    == "d57baa8998ac429adbb9e90a23a9a6e6e09b425cc148f3f3beb270487a667ddc"
}

test "a lookup finds every word in the list, and no near miss that isn't there" {
  for word in all {
    expect is_listed(word) and not is_listed(word.lower_ascii())
    for near in ["{word}S", Text(word.first_bytes(word.size - 1))] {
      expect is_listed(near) == (all.get(all.partition_point(it => it < near)) == near)
    }
  }
}
