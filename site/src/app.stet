import ./play { Play }
import ./scenery { Sky }
import ./season

view Page() {
  <div class="page dark">
    <Sky/>
    <header></header>
    <Play night={season.nights[0]} eyebrow="Night 1 of 12"/>
  </div>
}
