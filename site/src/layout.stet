// What every screen has round it.
import router
import ./birds { Emblem }
import ./scenery { Sky }

pub view Layout(children: view()) {
  live section = router.segments().first() else ""

  <div class="page dark">
    <Sky/>
    <header class="bar">
      <a class="name" href="/">
        <Emblem/>"Lights Out"<span class="wide-only">" for Migration"</span>
      </a>
      <nav>
        <a href="/season" aria-current={if @section == "season" { "page" }}>
          "Season"
        </a>
      </nav>
    </header>
    children()
  </div>
}

pub view NotFound() {
  <title>"No tower here · Lights Out for Migration"</title>
  <main class="missing">
    <h1>"There’s no tower at this address"</h1>
    <p class="muted">"If a friend sent you the link, part of it may have been cut off."</p>
    <a class="button primary" href="/season">"See the season’s towers"</a>
  </main>
}
