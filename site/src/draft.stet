// What's being made in the workshop: which tower it shows, when it offers a link, and when it
// empties the clue.
import json { Json }
import storage
import ./barred
import ./message
import ./plan
import ./puzzle { Puzzle }

// The tower is kept as its plan. It hides an earlier message until the text has been wired.
pub data Draft { text: Text, clue: Text, plan: Text }
Draft is Json

pub type Change = text(Text) | clue(Text) | tower(Puzzle)

const sample_text = "Happy bird day to you"
const sample_tower = message.hide(sample_text, 1).tower
const sample = Draft { text: sample_text, clue: "", plan: plan.write(sample_tower) }

// Each tab has its own, so that two towers can be made at once, and so that a message isn't left
// on the device for the friend who's meant to find it.
live saved = storage.slot("draft", sample, area: :tab)

pub live current = @saved.value

// The plan is a value by itself, so that typing doesn't have its tower searched again.
live last_plan = @current.plan

// The tower that was wired last, or none if its plan has been damaged in storage.
live last_wired = puzzle_in(@last_plan)

// The same, unless it can show a barred word, as one that an older page wired may.
live sendable = unless_barred(@last_wired)

pub live on_show = @sendable else Puzzle.of(sample_tower) else panic("the sample has no answer")

// The link is withheld while the tower hides something other than what's in the field.
pub live offers_link =
  @sendable is some(puzzle) and puzzle.message() == message.words_in(@current.text)

fn puzzle_in(written: Str) -> Puzzle? { Puzzle.of(try plan.read(written)) }

fn unless_barred(found: Puzzle?) -> Puzzle? {
  puzzle = try found
  if barred.allows(puzzle.tower, puzzle.message()) { puzzle } else { none }
}

// A clue goes out only with the words that it was given for, so it's emptied when they're replaced.
// They're the last tower's words. If that tower is damaged, the text is all that's left of them.
table empties_clue(change: Change, last_wired: Puzzle?) -> Bool {
  :tower(next) | some(last) => next.message() != last.message()
  :text(_)     | none       => true
  _            | _          => false
}

pub fn keep(change: Change) {
  var draft = copy @current
  if empties_clue(change, @last_wired) { draft.clue = "" }
  match change {
    :text(text) => draft.text = text
    :clue(clue) => draft.clue = clue
    :tower(puzzle) => draft.plan = plan.write(puzzle.tower)
  }

  @saved.set(draft)
}
