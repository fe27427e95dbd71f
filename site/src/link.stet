// How a tower is written in a link, which may be cut short on its way.
import ./plan
import ./tower { Tower }

// A whole link opens the tower that it was made from, and a cut one opens none.
pub proof fn opens_only_when_whole(tower: Tower, received: Str) {
  require write(tower).starts_with(received)
  claim read(received) == if received == write(tower) { some(tower) } else { none }
}

pub fn write(tower: Tower) -> Text { plan.write(tower) }

pub fn read(text: Str) -> Tower? { plan.read(text) }
