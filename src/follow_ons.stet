// Which crops are waiting for a patch's soil.
import time
import ./patch { Patch }

// Says for each patch whether it's a follow-on crop of the one at `start`, or of one of those, and
// so on.
pub fn of(patches: [Patch], start: Size) -> List<Bool> {
  require start < patches.size

  claim result.size == patches.size

  // Each follows an earlier patch, so they can't form a ring, and only one answer meets this.
  claim every i in 0..patches.size { result[i] == follows_one(patches, i, start, result) }
  claim every i in 0..patches.size {
    if result[i] { patches[start].stay.last < patches[i].stay.first }
  }

  var is_found = List.filled(patches.size, false), waiting: List<Size> = [start]
  while waiting.pop() is some(at) {
    invariant is_found.size == patches.size
    invariant every i in waiting { i < patches.size and (i == start or is_found[i]) }
    invariant are_follow_ons(patches, start, is_found)
    invariant every i in 0..patches.size {
      if (i == start or is_found[i]) and not waiting.has(i) {
        every j in 0..patches.size {
          if follows(patches[j], patches[i]) { is_found[j] }
        }
      }
    }

    earlier = patches[at]
    next_day = earlier.stay.last.plus_days(1) else continue
    for index, patch in patches {
      invariant is_found.size == patches.size and (at == start or is_found[at])
      invariant every i in waiting { i < patches.size and (i == start or is_found[i]) }
      invariant are_follow_ons(patches, start, is_found)
      invariant every i in 0..patches.size {
        if (i == start or is_found[i]) and not waiting.has(i) {
          every j in 0..patches.size {
            if (i != at or j < index) and follows(patches[j], patches[i]) { is_found[j] }
          }
        }
      }

      if patch.stay.first == next_day
          and patch.area.overlaps(earlier.area)
          and not is_found[index] {
        is_found[index] = true
        waiting.push(index)
      }
    }
  }

  is_found
}

spec fn follows(patch: Patch, earlier: Patch) -> Bool {
  time.days_between(earlier.stay.last, patch.stay.first) == 1 and patch.area.overlaps(earlier.area)
}

// Whether the patch at `index` follows the one at `start`, or one that has been found.
spec fn follows_one(patches: [Patch], index: Size, start: Size, is_found: [Bool]) -> Bool {
  index < patches.size and is_found.size == patches.size and any i in 0..patches.size {
    (i == start or is_found[i]) and follows(patches[index], patches[i])
  }
}

spec fn are_follow_ons(patches: [Patch], start: Size, is_found: [Bool]) -> Bool {
  start < patches.size and is_found.size == patches.size and every i in 0..patches.size {
    if is_found[i] {
      follows_one(patches, i, start, is_found) and patches[start].stay.last < patches[i].stay.first
    }
  }
}
