// Hides a word among a floor's letters. The floor is woven from that word, from a longer "cover"
// word that shares most of its letters, and from decoys.
import random { Rng }
import ./words

pub type Role = shared | cover_only | hidden_only | decoy

pub data Stitch { letter: u8, role: Role }

pub type Row = List<Stitch>

// The ways to hide one word. In a nested row, the cover has all of the word's letters. In a crossed
// one it lacks a letter, so that the player has to switch a light on to reach the darker answer.
pub data Rows { bare: Row, nested: List<Row> = [], crossed: List<Row> = [] }

// Common letters come up more often, so that a decoy doesn't stand out.
const decoy_letters = "EEEEAAARRRIIOOOTTTNNSSSLLLCCUUDDPPMMHHGGBBFYWKV"

// Every row leaves room on the floor for at least one decoy.
pub fn rows_for(word: Str, width: Int) -> Rows {
  var rows = Rows { bare: word.bytes.map(letter => Stitch { letter, role: :shared }) }
  for cover in words.all {
    if not could_cover(cover, word, width) { continue }
    if weave(word, cover, none) is some(row) {
      rows.nested.push(row)
    } else if cover.size + 1 < width {
      for skipped in 0..word.size {
        if weave(word, cover, skipped) is some(row) { rows.crossed.push(row) }
      }
    }
  }

  rows
}

// A short cover would leave a floor that's mostly decoys, and verbs' endings make dull ones.
fn could_cover(cover: Str, word: Str, width: Int) -> Bool {
  max(word.size, width - 4) < cover.size < width
    and not (cover.ends_with("ED") or cover.ends_with("ING"))
    and word.bytes.count(letter => not cover.has(letter)) <= 1
}

// Threads the word through its cover. The letter at `skipped` gets a window of its own, and the
// result is none unless the cover has all the others in order.
fn weave(word: Str, cover: Str, skipped: Int?) -> Row? {
  var row = Row(), rest: [u8] = cover.bytes
  for i, letter in word.bytes {
    if skipped == i {
      row.push(Stitch { letter, role: :hidden_only })
      continue
    }

    (before, after) = rest.cut(letter)
    rest = try after
    row.append(stitches(before, :cover_only))
    row.push(Stitch { letter, role: :shared })
  }

  row + stitches(rest, :cover_only)
}

fn stitches(letters: [u8], role: Role) -> Row { letters.map(letter => Stitch { letter, role }) }

pub fn with_decoys(take row: Row, width: Int, edit rng: Rng) -> Row {
  while row.size < width {
    letter = decoy_letters[rng.below(decoy_letters.size)]
    row.insert(rng.below(row.size + 1), Stitch { letter, role: :decoy })
  }

  row
}
