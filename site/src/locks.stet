// Which of a tower's switches are locked.
import ./setting { Circuit, Setting, is_on, max_switches }
import ./tower { Floor }

// There's one bit for each circuit, as in a setting, which is set while its switch is locked.
pub type Locks = Int where 0 <= it < 1 << max_switches

pub const no_locks: Locks = 0

pub fn is_locked(locks: Locks, circuit: Circuit) -> Bool { locks & (1 << circuit) != 0 }

pub proof fn nothing_starts_locked(circuit: Circuit) { claim not is_locked(no_locks, circuit) }

pub fn with_lock(locks: Locks, circuit: Circuit) -> Locks {
  claim every other: Circuit {
    is_locked(result, other) == (is_locked(locks, other) or other == circuit)
  }

  locks | (1 << circuit)
}

pub fn without_lock(locks: Locks, circuit: Circuit) -> Locks {
  claim every other: Circuit {
    is_locked(result, other) == (is_locked(locks, other) and other != circuit)
  }

  locks & ~(1 << circuit)
}

pub fn with_floor(locks: Locks, floor: Floor) -> Locks {
  claim every circuit: Circuit {
    is_locked(result, circuit)
      == (is_locked(locks, circuit) or floor.windows.any(window => window.circuit == circuit))
  }

  var all = locks
  for window in floor.windows { all = with_lock(all, window.circuit) }
  all
}

// None of the switches that differ between the two settings is locked.
pub spec fn are_free(locks: Locks, from: Setting, to: Setting) -> Bool {
  every circuit: Circuit {
    is_on(from, circuit) == is_on(to, circuit) or not is_locked(locks, circuit)
  }
}

// The setting with every switch turned on, apart from those that are locked off.
pub fn unlocked_on(setting: Setting, locks: Locks) -> Setting {
  claim every circuit: Circuit {
    is_on(result, circuit) == (is_on(setting, circuit) or not is_locked(locks, circuit))
  }

  setting & locks
}
