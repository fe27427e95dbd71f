// The flock. Each bird is drawn once, and birds.css does the flying.
import random
import ./flock

// A bird seen from the side, heading right. The wing is separate so that it can flap.
const body = "M13-2L10-3Q8-5.5 5-3Q1-2-5 0L-14 0L-10 2L-13 5L-5 3Q4 6 9-1Z"
const wing = "M4 0Q7-8 1-11Q-4-14-11-15Q-7-11-7-9Q-4-7-4 0Z"

const skein_size = 13

// How far below the roof each skein flies, in pixels.
const altitudes = [-70, 70, -110, -10, 150, -90, 40, -50]

// Those that get through cross the sky, and the rest are caught by the lights and circle the roof.
pub view Flight(through: Int) {
  <svg class="flock" aria-hidden="true">
    <g class="passing">
      for i in 0..through {
        skein = i / skein_size
        <g transform="translate({-115 * skein} {altitudes[skein]})">
          <Follower place={i % skein_size} seed={i}/>
        </g>
      }
    </g>
    for i in through..flock.size {
      <g
        class="circling"
        style.--phase={scatter(i, 1)}
        style.--reach={scatter(i, 2)}
        style.--height={scatter(i, 3)}
      >
        <Bird seed={i}/>
      </g>
    }
  </svg>
}

// Until the tower is solved, the leaders hang back in the distance.
pub view Waiting() {
  <svg class="flock" aria-hidden="true">
    <g class="waiting">
      for place in 0..9 { <Follower place={place} seed={place}/> }
    </g>
  </svg>
}

// Place 0 is the point of the V, and the others fall in on alternate sides.
view Follower(place: Int, seed: Int) {
  live rank = F64((place + 1) / 2)
  live side = if place % 2 == 0 { 1.0 } else { -1.0 }
  live x = -30.0 * @rank + 12.0 * scatter(seed, 1)
  live y = 14.0 * @rank * @side + 8.0 * scatter(seed, 2)

  <g transform="translate({@x} {@y})"><Bird seed={seed}/></g>
}

view Bird(seed: Int) {
  <g class="bird">
    <path d={body}/>
    <path class="wing" d={wing} style.--beat={scatter(seed, 4)}/>
  </g>
}

// A number from 0 to 1 that looks random, but stays the same each time that a bird is drawn.
fn scatter(seed: Int, purpose: Int) -> F64 {
  var rng = random.stream(seed, purpose)
  rng.float()
}

pub view Emblem() {
  <svg class="emblem" viewBox="-14 -18 28 28" aria-hidden="true">
    <path d={body}/>
    <path d={wing}/>
  </svg>
}
