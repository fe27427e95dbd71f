// The steps that can be undone and redone.
import json { Json }
import ./locks { Locks, is_locked }
import ./setting { Circuit, Setting, is_on }

const max_steps = 50

// All that a step can change. Fifty are saved with each game, so their names are short there.
pub data Position { setting: Setting, locks: Locks }

Position is Json {
  setting as "s"
  locks as "l"
}

// Where Undo leads, and where Redo does. In both lists, the nearest position is the last.
pub data History { earlier: List<Position> = [], later: List<Position> = [] }
History is Json

// A step changes the locks, or else some switches that aren't locked. That's as true of the way
// back, which is why Undo and Redo never move a locked switch.
pub fn is_step(from: Position, to: Position) -> Bool {
  claim if result {
    from != to and every circuit: Circuit {
      if is_locked(from.locks, circuit) or is_locked(to.locks, circuit) {
        is_on(from.setting, circuit) == is_on(to.setting, circuit)
      }
    }
  }

  moved = from.setting ^ to.setting
  if from.locks == to.locks { moved != 0 and moved & from.locks == 0 } else { moved == 0 }
}

fn leads_to(path: [Position], end: Position) -> Bool {
  claim result
    == ((every i in 1..path.size { is_step(path[i - 1], path[i]) })
      and (path.is_empty() or is_step(path[path.size - 1], end)))

  for i in 1..path.size {
    if not is_step(path[i - 1], path[i]) { return false }
  }

  is_step(path.last() else return true, end)
}

// Whether a game that stands at `now` could have this history.
pub fn History.fits(self, now: Position) -> Bool {
  claim if result { @earlier.size + @later.size <= 50 }

  @earlier.size + @later.size <= max_steps and leads_to(@earlier, now) and leads_to(@later, now)
}

// A change is a step. It drops whatever could have been redone, and the last 50 are kept.
pub spec fn History.records(self, before: History, from: Position, to: Position) -> Bool {
  if from == to { return self == before }
  @later.is_empty() and @earlier == before.earlier[max(0, before.earlier.size - 49)..] + [from]
}

pub fn History.record(edit self, from: Position, to: Position) {
  proved require @fits(from) and (from == to or is_step(from, to))
  claim @records(old self, from, to) and @fits(to)

  if from == to { return }
  @later.clear()
  if @earlier.size == max_steps { _ = @earlier.remove(0) }
  @earlier.push(from)
}

// These return the position to go to, or none if there's no step to take.
pub fn History.undo(edit self, now: Position) -> Position? {
  proved require @fits(now)
  claim @fits(result else now)

  before = try @earlier.pop()
  @later.push(now)
  before
}

pub fn History.redo(edit self, now: Position) -> Position? {
  proved require @fits(now)
  claim @fits(result else now)

  after = try @later.pop()
  @earlier.push(now)
  after
}
