// The garden, with the versions that undo and redo lead to. They're Frozen because the interface
// copies its whole state at each key.
import ./garden { Garden }

pub type History {
  pub readonly garden: Frozen<Garden>,
  // This goes up whenever `garden` is replaced.
  pub readonly revision: Int = 0,
  undone: List<Frozen<Garden>> = [],
  earlier: List<Frozen<Garden>> = [],
}
  // The window saves when it sees a revision that it hasn't saved, so no two gardens may share one.
  claim every method {
    @revision > old @revision or (@revision == old @revision and identical(@garden, old @garden))
  }

pub fn History.new(take garden: Garden) -> History { History { garden: Frozen.of(garden) } }

// A change that fails, or that changes nothing, leaves no trace.
pub fn History.change<E>(edit self, apply: fn(edit Garden) fails E) {
  claim if fails { identical(self, old self) }

  // The garden as it was is always there to go back to.
  claim identical(self, old self)
    or (identical(@earlier, old @earlier + [old @garden]) and @undone.is_empty())

  var changed = copy @garden.value
  apply(edit changed)
  if changed == @garden.value { return }
  @earlier.push(replace(edit @garden, Frozen.of(changed)))
  @undone.clear()
  @revision += 1
}

// These return false if there's no version to go to.
pub fn History.undo(edit self) -> Bool {
  claim result == not (old @earlier).is_empty()
  claim if result {
    identical(@earlier + [@garden], old @earlier)
      and identical(@undone, old @undone + [old @garden])
  } else {
    identical(self, old self)
  }

  version = @earlier.pop() else return false
  @undone.push(replace(edit @garden, version))
  @revision += 1
  true
}

pub fn History.redo(edit self) -> Bool {
  claim result == not (old @undone).is_empty()
  claim if result {
    identical(@undone + [@garden], old @undone)
      and identical(@earlier, old @earlier + [old @garden])
  } else {
    identical(self, old self)
  }

  version = @undone.pop() else return false
  @earlier.push(replace(edit @garden, version))
  @revision += 1
  true
}
