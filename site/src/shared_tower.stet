// The screen that a link from the workshop opens.
import router
import ./layout { Layout, NotFound }
import ./link { longest_clue }
import ./night { Night }
import ./play { Play }
import ./puzzle { Puzzle }
import ./trial

fn puzzle_in(written: Str) -> Puzzle? { Puzzle.of(try link.read(written)) }

// A link has only the tower. Its answers are worked out here, so a link can't lie about them.
view SharedTower() at "/tower" in Layout {
  live written = router.query("plan") else ""
  live given_clue = router.query("clue") else ""
  live found = puzzle_in(@written)
  live is_trial = trial.accepts(router.query("trial"))

  if @found is some(puzzle) {
    night = Night {
      name: "A tower for you",
      clue: @given_clue.first_chars(longest_clue),
      afterword: "",
      puzzle,
    }
    <Play
      key={(@written, @is_trial)}
      night={night}
      eyebrow="Wired by a friend"
      is_trial={@is_trial}
    >
      <a class="button primary" href="/make">"Make one of your own"</a>
    </Play>
  } else {
    <NotFound/>
  }
}
