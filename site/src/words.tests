expect is_listed("A") and is_listed("WREN") and is_listed("SPARROWS") and is_listed("ZOOS")
expect not is_listed("") and not is_listed("WRE") and not is_listed("WRENN")

test "the list is in capitals and in order, with no word twice" {
  for i, word in all {
    expect 1 <= word.size <= 8 and word.bytes.all(letter => letter is 'A'..='Z')
    expect i == 0 or all[i - 1] < word
  }
}
