// What every screen has round it.
import icons { Icon }
import router
import widgets/toasts { ToastList }
import ./birds { Emblem }
import ./help { Help }
import ./scenery { Sky }

pub view Layout(children: view()) {
  live section = router.segments().first() else ""
  var shows_help = false

  // The focus would go back to the help button, where the game can't hear its keys.
  action close_help() {
    skip if running

    @shows_help = false
    await next_draw()
    Window.focus_match("#game", 0)
  }

  <div class="page dark">
    <Sky/>
    <header class="bar">
      <a class="name" href="/">
        <Emblem/>"Lights Out"<span class="wide-only">" for Migration"</span>
      </a>
      <nav>
        <a href="/season" aria-current={if @section == "season" { "page" }}>
          "Season"
        </a>
        <a href="/tonight" aria-current={if @section == "date" { "page" }}>
          "Tonight"
        </a>
        <a href="/make" aria-current={if @section == "make" { "page" }}>
          "Make"<span class="wide-only">" a tower"</span>
        </a>
        <button class="ghost icon" aria-label="How to play" on.click={@shows_help = true}>
          <Icon name={icons.circle_help}/>
        </button>
      </nav>
    </header>
    children()
    <ToastList/>
    if @shows_help { <Help on.close={close_help()}/> }
  </div>
}

pub view NotFound() {
  <title>"No tower here · Lights Out for Migration"</title>
  <main class="missing">
    <h1>"There’s no tower at this address"</h1>
    <p class="muted">"If a friend sent you the link, part of it may have been cut off."</p>
    <a class="button primary" href="/season">"See the season’s towers"</a>
  </main>
}
