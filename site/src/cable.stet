// Works out the route of a circuit's cable across the front of a tower.
import ./setting { Circuit }
import ./tower { Tower }

// In the drawing, each window is a square of this size.
pub const cell = 10

// This is lower than the foot of any tower, where the drawing is cut off.
const street = 20 * cell

// An SVG path that climbs from the street to the sill of each of the circuit's windows. It keeps to
// the gaps between windows, so that it never hides a letter.
pub fn route(tower: Tower, circuit: Circuit) -> Text {
  var path = ""
  for row, floor in reverse tower.floors {
    for column, window in floor.windows {
      if window.circuit != circuit { continue }
      left = column * cell
      sill = (row + 1) * cell
      path += if path.is_empty() { "M{left} {street}" } else { "H{left}" }
      path += "V{sill}H{left + cell / 2}"
    }
  }

  path
}
