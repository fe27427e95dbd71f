// How a tower is written in a link, which may be cut short on its way. Its plan goes between an "a"
// and a "z", as in "aO1W2N3-O1L3D2z". The "a" says that a "z" has to come, and a plan has neither.
// They're letters because a chat app may take punctuation for formatting, or for the link's end.
import ./plan
import ./tower { Tower }

pub const longest_clue = 100

// A whole link opens the tower that it was made from, and a cut one opens none.
pub proof fn opens_only_when_whole(tower: Tower, received: Str) {
  require write(tower).starts_with(received)
  claim read(received) == if received == write(tower) { some(tower) } else { none }
}

// The first links had a bare plan.
pub proof fn bare_plan_still_opens(tower: Tower) { claim read(plan.write(tower)) == tower }

pub fn write(tower: Tower) -> Text { "a{plan.write(tower)}z" }

pub fn read(text: Str) -> Tower? {
  rest = text.strip_prefix("a") else return plan.read(text)
  plan.read(try rest.strip_suffix("z"))
}

pub fn address_of(tower: Tower, clue: Str) -> Href {
  "/tower?plan={write(tower)}&clue={clue.trim()}"
}
