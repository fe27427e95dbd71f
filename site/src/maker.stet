// Wires a tower whose darkest answer spells a given message. It only guesses: each guess is
// searched like any other tower, and is thrown away unless the message really is its one darkest
// answer, and no setting shows a barred word.
import random { Rng }
import ./barred
import ./puzzle { Puzzle, answers }
import ./setting { Circuit, Setting, all_on }
import ./tower { Floor, Letter, Tower, Window }
import ./weave { Role, Row, Rows }

const tries_with_covers = 300
const most_tries = 400

// Returns none if no wiring turned up. A floor may show a barred word only if its word in
// `own_words` has that word's letters in order. A nightly tower passes none, so it may show none.
pub fn wire(
  message: List<Text>,
  width: Int,
  switch_count: Int,
  seed: Int,
  own_words: [Text] = [],
) -> Puzzle? {
  claim if result is some(made) { made.message() == message }
  claim if result is some(made) { has_one_darkest(made) and not made.tower.is_solved(all_on) }
  claim if result is some(made) { barred.is_clean(made.tower, own_words) }

  var rng = random.new(seed)
  choices = message.map(word => weave.rows_for(word, width))
  for attempt in 0..most_tries {
    uses_covers = attempt < tries_with_covers
    guess = guess_tower(choices, width, switch_count, uses_covers, edit rng) else continue
    made = Puzzle.of(guess) else continue
    if made.message() != message or not is_fair(made) { continue }
    if barred.allows(made.tower, own_words) { return made }
  }

  none
}

pub spec fn has_one_darkest(puzzle: Puzzle) -> Bool {
  every other: Setting {
    if puzzle.is_answer(other) and other != puzzle.darkest {
      puzzle.tower.darkness(other) < puzzle.tower.darkness(puzzle.darkest)
    }
  }
}

// The tower doesn't start out solved, and no other answer ties with the darkest.
fn is_fair(made: Puzzle) -> Bool {
  darkest_score = made.darkest_score()
  not made.tower.is_solved(all_on)
    and answers(made.tower)
      .all(answer => answer == made.darkest or made.tower.darkness(answer) < darkest_score)
}

fn guess_tower(
  choices: [Rows],
  width: Int,
  switch_count: Int,
  uses_covers: Bool,
  edit rng: Rng,
) -> Tower? {
  teams = pick_teams(choices.size, edit rng)
  is_crossed = [rng.chance(0.6), rng.chance(0.6)]
  var rows = List<Row>()
  for floor, choice in choices {
    covered = if is_crossed[teams[floor]] { choice.crossed } else { choice.nested }
    row = if uses_covers { rng.choice(covered) else choice.bare } else { choice.bare }
    rows.push(weave.with_decoys(row, width, edit rng))
  }

  var bundles = bundle(rows, teams)
  for _ in 0..switch_count {
    bundles.sort_by(it => it.need())
    bundles[bundles.size - 1].switch_count += 1
  }

  if bundles.any(it => it.switch_count == 0) { return none }
  Tower.of(connect(rows, bundles, switch_count, edit rng), switch_count)
}

// A tall tower's floors are split into two teams. Each team can change from its cover words to its
// hidden ones without the other, which gives the tower answers between its brightest and darkest.
fn pick_teams(floor_count: Int, edit rng: Rng) -> List<Int> {
  var teams = List.filled_by(floor_count, floor => if floor_count >= 4 { floor % 2 } else { 0 })
  rng.shuffle(edit teams)
  teams
}

type Place { floor: Int, column: Int }

// The windows that are lit together in every planned answer. Only these may share a circuit.
type Bundle { places: List<Place> = [], switch_count: Int = 0 }

// Every bundle needs one switch. After that, the next goes where it would have the most windows.
fn Bundle.need(self) -> (Bool, Int) {
  (@switch_count == 0, 100 * @places.size / (@switch_count + 1))
}

fn bundle(rows: [Row], teams: [Int]) -> List<Bundle> {
  var bundles = Map<(Role, Int), Bundle>()
  for floor, row in rows {
    for column, stitch in row {
      team = if stitch.role is :cover_only | :hidden_only { teams[floor] } else { 0 }
      bundles.get_or_insert((stitch.role, team), Bundle {}).places.push(Place { floor, column })
    }
  }

  bundles.values()
}

// Deals each bundle's windows out to its switches like cards, a floor at a time, which scatters
// every circuit over several floors.
fn connect(rows: [Row], bundles: [Bundle], switch_count: Int, edit rng: Rng) -> List<Floor> {
  var floors = rows.map(row => Floor {
    windows: row.map(stitch => Window { letter: stitch.letter, circuit: 0 }),
  })

  var circuits = List.filled_by(switch_count, circuit => circuit), used = 0
  rng.shuffle(edit circuits)
  for it in bundles {
    var places = it.places
    rng.shuffle(edit places)
    places.sort_by(place => place.floor)
    for i, place in places {
      floors[place.floor].windows[place.column].circuit = circuits[used + i % it.switch_count]
    }

    used += it.switch_count
  }

  floors
}
