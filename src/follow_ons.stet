// Which crops are waiting for a patch's soil.
import ./patch { Patch }

// Says for each patch whether it's a follow-on crop of the one at `start`, or of one of those, and
// so on.
pub fn of(patches: [Patch], start: Size) -> List<Bool> {
  require start < patches.size

  var is_found = List.filled(patches.size, false), waiting: List<Size> = [start]
  while waiting.pop() is some(at) {
    earlier = patches[at]
    next_day = earlier.stay.last.plus_days(1) else continue
    for index, patch in patches {
      if patch.stay.first == next_day
          and patch.area.overlaps(earlier.area)
          and not is_found[index] {
        is_found[index] = true
        waiting.push(index)
      }
    }
  }

  is_found
}
