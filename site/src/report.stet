// The score, and what became of the flock.
import ./flock
import ./game { Game }

pub view Score(game: Game) {
  <dl class="score">
    <div><dt>"Windows dark"</dt><dd>"{game.darkness()}"</dd></div>
    <div>
      <dt>"Your best"</dt>
      <dd>
        if game.best is some(best) { "{game.puzzle.tower.darkness(best)}" } else { "—" }
      </dd>
    </div>
    <div><dt>"Darkest possible"</dt><dd>"{game.puzzle.darkest_score()}"</dd></div>
  </dl>
}

// On a phone the report is below the fold, so its headline is repeated at the foot of the tower.
pub view Banner(game: Game) {
  if game.birds() is some(birds) {
    <p class="banner" aria-hidden="true">"{headline(birds)} ↓"</p>
  }
}

fn headline(birds: Int) -> Text {
  if birds == flock.size {
    "All {birds} birds got through"
  } else {
    "{birds} of {flock.size} birds got through"
  }
}

pub view Report(game: Game, afterword: Str) {
  <div class="report" role="status">
    match game.birds() {
      none => <Unsolved game={game}/>
      some(birds) if birds < flock.size => <TooBright game={game} birds={birds}/>
      some(_) => <Darkest game={game} afterword={afterword}/>
    }
  </div>
}

view Unsolved(game: Game) {
  live floors = game.puzzle.tower.floors
  live spelled = @floors.count(floor => floor.spells_word(game.setting))

  <h2>"The flock is waiting"</h2>
  <p>
    "{@spelled} of {@floors.size} floors {if @spelled == 1 { "spells" } else { "spell" }} a word."
  </p>
}

view TooBright(game: Game, birds: Int) {
  live more = game.puzzle.darkest_score() - game.darkness()

  <h2 class="solved">{headline(birds)}</h2>
  <p>
    "The rest are circling your lights. "
    "The darkest answer has {@more.with_noun("more window", "more windows")} off."
  </p>
}

view Darkest(game: Game, afterword: Str) {
  live tower = game.puzzle.tower

  <h2 class="solved">{headline(flock.size)}</h2>
  <p class="message">"“{@tower.readings(game.setting).join(" ")}”"</p>
  if not afterword.is_empty() { <p>{afterword}</p> }
  <p class="checked">
    "We tried all {@tower.setting_count().with_commas()} settings, and found "
    "{game.puzzle.answer_count.with_noun("answer", "answers")}. None is darker than yours."
  </p>
}
