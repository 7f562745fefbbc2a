// Keeps track of how far down a search of a bed has been pushed, in each of its columns. A column
// is a place across the bed, and its top is the first place down it that hasn't been ruled out.
//
// A bed with a long past has thousands of columns, so they're kept in bands. A band that's ruled
// out from side to side takes one step, and the others are short enough for a few vector
// instructions.
import ./ground { Position }

const band_size = 64

data Band { lefts: [i32; band_size], tops: [i32; band_size] }

// A band's floor is the least top of its columns. It overrides any of the band's tops that is less.
pub type Skyline { bands: List<Band>, floors: List<i32> }

// The columns are given from left to right.
pub fn Skyline.new(lefts: [Position], top: Position) -> Skyline {
  require not lefts.is_empty()

  bands = List.filled_by(lefts.size.ceil_div(band_size), at => {
    var band = Band { lefts: [0; band_size], tops: [i32(top); band_size] }

    // The last band is filled up with copies of the last column.
    for i in 0..band_size {
      band.lefts[i] = i32(lefts[min(at * band_size + i, lefts.size - 1)])
    }

    band
  })

  Skyline { floors: List.filled(bands.size, i32(top)), bands }
}

// Rules out all that's above `top`, in the columns from `from` up to but not including `to`.
pub fn Skyline.push_down(edit self, from: i32, to: i32, top: i32) {
  first = @band_at(from)
  last = @band_at(to - 1)
  for at in first + 1..last { @floors[at] = max(@floors[at], top) }
  @floors[first] = max(@floors[first], @bands[first].push_down(from, to, top))
  @floors[last] = max(@floors[last], @bands[last].push_down(from, to, top))
}

// Returns the last band to start at or before this place, or else the first band.
fn Skyline.band_at(self, left: i32) -> Size {
  @bands[1..].partition_point(band => band.lefts[0] <= left)
}

// Returns the least of the band's tops afterward.
simd fn Band.push_down(edit self, from: i32, to: i32, top: i32) -> i32 {
  var least = i32.max_value()
  for i in 0..band_size {
    @tops[i] = max(@tops[i], if from <= @lefts[i] < to { top } else { i32.min_value() })
    least = min(least, @tops[i])
  }

  least
}

pub fn Skyline.top(self) -> i32 { @floors.min() else panic("there's always a band") }

// Returns the leftmost of the columns that are at `top()`.
pub fn Skyline.left(self) -> i32 {
  top = @top()
  at = @floors.find(top) else panic("that's the least of them")
  column = @bands[at].tops.find_where(own => own <= top) else panic("a floor is some column's top")
  @bands[at].lefts[column]
}
