fn spelled(row: Row, role: Role) -> Text {
  row.filter(it => it.role == :shared or it.role == role).map(it => it.letter).utf8_lossy()
}

test "a row holds its word and a longer one from the list" {
  word = each("A", "OWL", "NIGHT", "GEESE")
  rows = rows_for(word, 9)
  expect not rows.crossed.is_empty()
  for row in rows.nested + rows.crossed {
    cover = spelled(row, :cover_only)
    expect spelled(row, :hidden_only) == word and row.size < 9
    expect words.is_listed(cover) and cover.size > word.size
  }
}

test "a word's letters have to come in order in its cover" {
  covers = rows_for("OWL", 7).nested.map(row => spelled(row, :cover_only))
  expect covers.has("TOWEL") and not covers.has("BELOW")
}

test "decoys fill the floor, and leave the word alone" (seed: u32) {
  var rng = random.new(seed)
  row = with_decoys(stitches("WREN", :shared), 8, edit rng)
  expect row.size == 8 and spelled(row, :hidden_only) == "WREN"
}
