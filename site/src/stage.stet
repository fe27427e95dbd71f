// The arrangement of a screen that has a tower on it: a heading, the tower and a panel of controls.
import ./scenery { Skyline }

pub view Stage(heading: view(), tower: view(), controls: view(), ...main) {
  <main class="stage" ...>
    <header class="brief">heading()</header>
    <div class="scene">
      <Skyline/>
      tower()
    </div>
    <div class="controls panel">controls()</div>
  </main>
}
