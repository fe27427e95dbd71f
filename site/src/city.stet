// The season's screens: the city that lists its towers, and each tower's own.
import icons { Icon }
import router
import ./flock
import ./game { Game, total_birds }
import ./layout { Layout, NotFound }
import ./night { Night }
import ./play { Play }
import ./progress
import ./season
import ./setting { Setting, all_on, is_on }
import ./tower { Tower }

live nights = season.nights()
live games = @nights.map(night => progress.game_of(progress.games, night.puzzle))

// The page opens on the first tower that's unsolved. It moves to that tower's own address, so that
// a reload doesn't take the tower away from someone who's looking for a darker answer.
view Home() at "/" in Layout {
  task open_first_unsolved {
    match @games.find_where(game => game.best is none) {
      some(index) => router.replace("/night/{index + 1}")
      none => router.replace("/season")
    }
  }

  <main></main>
}

view NightScreen(number: Int) at "/night/{number}" in Layout {
  if 1 <= number <= @nights.size { <SeasonNight index={number - 1}/> } else { <NotFound/> }
}

view SeasonNight(index: Int) {
  <Play night={@nights[index]} games={progress.games} eyebrow="Night {index + 1} of {@nights.size}">
    if index + 1 < @nights.size {
      <a class="button primary" href="/night/{index + 2}">
        "Next tower"<Icon name={icons.arrow_right}/>
      </a>
    } else {
      <a class="button primary" href="/season">"See your season"</a>
    }
  </Play>
}

view Overview() at "/season" in Layout {
  live birds = total_birds(@games)
  live most_birds = @nights.size * flock.size

  <title>"The season · Lights Out for Migration"</title>
  <main class="city">
    <header>
      <p class="eyebrow">"The season"</p>
      <h1>"{@birds.with_commas()} of {@most_birds.with_commas()} birds have got through"</h1>
      <p class="muted">
        if @birds == @most_birds {
          "The city is as dark as it can be. There’s a new tower every night, under Tonight."
        } else {
          "Twelve towers stand on the flyway. Take them in any order."
        }
      </p>
    </header>
    <ol>
      for i, night in @nights key i {
        <li><Lot number={i + 1} night={night} game={@games[i]}/></li>
      }
    </ol>
  </main>
}

view Lot(number: Int, night: Night, game: Game) {
  live tower = night.puzzle.tower
  live is_darkest = game.best_birds() == flock.size

  <a href="/night/{number}" class.solved={game.best is not none}>
    <Miniature tower={@tower} setting={game.best else all_on}/>
    <b>"{number}. {night.name}"</b>
    <span class="result">
      if game.best_birds() is some(birds) {
        "{birds} of {flock.size} birds"
      } else {
        "{@tower.switch_count} switches"
      }
    </span>
    if @is_darkest and game.best is some(best) { <q>{@tower.readings(best).join(" ")}</q> }
  </a>
}

// The tower as the player's best answer left it.
view Miniature(tower: Tower, setting: Setting) {
  live width = tower.width() * 10 + 6
  live roof = 112 - tower.floors.size * 13

  <svg viewBox="{@width / 2 - 50} 0 100 126" aria-hidden="true">
    <path
      class="stone"
      d="M0 127V{@roof}H{@width / 2 - 20}v-6h11v-6h8.5v-8h1v8h8.5v6h11v6H{@width}V127Z"
    />
    for row, floor in tower.floors key row {
      for column, window in floor.windows key column {
        <rect
          class.lit={is_on(setting, window.circuit)}
          x={column * 10 + 5}
          y={@roof + row * 13 + 6}
          width="6"
          height="8"
        />
      }
    }
  </svg>
}
