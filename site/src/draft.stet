// What's being made in the workshop.
import json { Json }
import storage
import ./message
import ./plan

// The tower is kept as its plan. It hides an earlier message until the text has been wired.
pub data Draft { text: Text, clue: Text, plan: Text }
Draft is Json

const sample_text = "Happy bird day to you"
pub const sample_tower = message.hide(sample_text, 1).tower
const sample = Draft { text: sample_text, clue: "", plan: plan.write(sample_tower) }

// Each tab has its own, so that two towers can be made at once, and so that a message isn't left
// on the device for the friend who's meant to find it.
live saved = storage.slot("draft", sample, area: :tab)

pub live current = @saved.value

pub fn keep(draft: Draft) { @saved.set(draft) }
