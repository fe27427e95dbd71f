import ./play { Play }
import ./season

view Page() {
  <div class="page dark">
    <header></header>
    <Play night={season.nights[0]} eyebrow="Night 1 of 12"/>
  </div>
}
