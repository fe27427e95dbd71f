// A setting says which way each of a tower's switches is thrown.

pub const max_switches = 12

// Circuits are counted from 0 here. The page numbers them from 1.
pub type Circuit = Int where 0 <= it < max_switches

// There's one bit for each circuit, which is set while that circuit is off. So counting up from 0
// goes through all of a tower's settings.
pub type Setting = Int where 0 <= it < 1 << max_switches

pub const all_on: Setting = 0

pub fn is_on(setting: Setting, circuit: Circuit) -> Bool { setting & (1 << circuit) == 0 }

// Throwing a switch changes its own circuit, and no other.
pub fn thrown(setting: Setting, circuit: Circuit) -> Setting {
  claim every other: Circuit {
    (is_on(result, other) == is_on(setting, other)) == (other != circuit)
  }

  setting ^ (1 << circuit)
}

pub proof fn every_circuit_starts_on(circuit: Circuit) { claim is_on(all_on, circuit) }
