// The screen that a link from the workshop opens.
import router
import storage
import ./layout { Layout, NotFound }
import ./link { longest_clue }
import ./night { Night }
import ./play { Play }
import ./progress
import ./puzzle { Puzzle }
import ./saves { Saves }
import ./trial

fn puzzle_in(written: Str) -> Puzzle? { Puzzle.of(try link.read(written)) }

// A link has only the tower. Its answers are worked out here, so a link can't lie about them.
view SharedTower() at "/tower" in Layout {
  live written = router.query("plan") else ""
  live given_clue = router.query("clue") else ""
  live found = puzzle_in(@written)

  if @found is some(puzzle) {
    night = Night {
      name: "A tower for you",
      clue: @given_clue.first_chars(longest_clue),
      afterword: "",
      puzzle,
    }
    if trial.is_at_address {
      <SharedGame key={@written} night={night} games={trial.games}/>
    } else {
      <SharedGame key={@written} night={night} games={progress.games}/>
    }
  } else {
    <NotFound/>
  }
}

view SharedGame(night: Night, games: storage.slot<Saves>) {
  <Play night={night} games={games} eyebrow="Wired by a friend">
    <a class="button primary" href="/make">"Make one of your own"</a>
  </Play>
}
