// Keeps track of how far down a search of a bed has been pushed, in each of its columns. A column
// is a place across the bed, and its top is the first place down it that hasn't been ruled out.
//
// A bed with a long past has thousands of columns, so they're kept in bands. A band that's ruled
// out from side to side takes one step, and the others are short enough for a few vector
// instructions.
import ./ground { Position }

const band_size = 64

data Band { lefts: [i32; band_size], tops: [i32; band_size] }

// A band's floor is the least top of its columns. It overrides any of the band's tops that is less.
pub type Skyline { bands: List<Band>, floors: List<i32> }
  claim @floors.size == @bands.size
  claim every band in @bands { is_ordered(band) }
  claim every b in 0..@bands.size {
    every a in 0..b { @bands[a].lefts[band_size - 1] < @bands[b].lefts[0] }
  }

spec fn is_ordered(band: Band) -> Bool {
  every j in 0..band_size {
    every i in 0..j { band.lefts[i] <= band.lefts[j] }
  }
}

// Whether there's a column at `left`, in which `top` hasn't been ruled out.
pub spec fn Skyline.is_open(self, left: Int, top: Int) -> Bool {
  any at in 0..@bands.size { @floors[at] <= top and is_open_in(@bands[at], left, top) }
}

spec fn is_open_in(band: Band, left: Int, top: Int) -> Bool {
  any i in 0..band_size { band.lefts[i] == left and band.tops[i] <= top }
}

pub spec fn is_rising(lefts: [Position]) -> Bool {
  every j in 0..lefts.size {
    every i in 0..j { lefts[i] < lefts[j] }
  }
}

pub fn Skyline.new(lefts: [Position], top: Position) -> Skyline {
  require not lefts.is_empty()
  proved require is_rising(lefts)

  claim every x: Position {
    every y: Int { result.is_open(x, y) == (lefts.has(x) and top <= y) }
  }

  bands = List.filled_by(lefts.size.ceil_div(band_size), at => Band(lefts, at * band_size, top))
  prove every n in 0..lefts.size {
    bands[n / band_size].lefts[n % band_size] == lefts[n]
      and is_open_in(bands[n / band_size], lefts[n], top)
  }

  Skyline { floors: List.filled(bands.size, i32(top)), bands }
}

// The last band is filled up with copies of the last column.
fn Band.new(lefts: [Position], start: Size, top: Position) -> Band {
  require start < lefts.size
  proved require is_rising(lefts)

  claim is_ordered(result)
  claim every i in 0..band_size {
    result.lefts[i] == lefts[min(start + i, lefts.size - 1)] and result.tops[i] == top
  }

  var band = Band { lefts: [0; band_size], tops: [i32(top); band_size] }
  for i in 0..band_size { band.lefts[i] = i32(lefts[min(start + i, lefts.size - 1)]) }
  band
}

// Rules out all that's above `top`, in the columns from `from` up to but not including `to`.
pub fn Skyline.push_down(edit self, from: i32, to: i32, top: i32) {
  claim every x: Int {
    every y: Int {
      @is_open(x, y) == ((old self).is_open(x, y) and not (from <= x < to and y < top))
    }
  }

  first = @band_at(from)
  last = @band_at(to - 1)
  for at in first + 1..last { @floors[at] = max(@floors[at], top) }
  @floors[first] = max(@floors[first], @bands[first].push_down(from, to, top))
  @floors[last] = max(@floors[last], @bands[last].push_down(from, to, top))
}

// Returns the last band to start at or before this place, or else the first band.
fn Skyline.band_at(self, left: i32) -> Size {
  @bands[1..].partition_point(band => band.lefts[0] <= left)
}

// Returns the least of the band's tops afterward.
simd fn Band.push_down(edit self, from: i32, to: i32, top: i32) -> i32 {
  claim @lefts == old @lefts
  claim every i in 0..band_size {
    result <= @tops[i]
      and @tops[i] == if from <= @lefts[i] < to { max((old @tops)[i], top) } else { (old @tops)[i] }
  }

  var least = i32.max_value()
  for i in 0..band_size {
    @tops[i] = max(@tops[i], if from <= @lefts[i] < to { top } else { i32.min_value() })
    least = min(least, @tops[i])
  }

  least
}

pub fn Skyline.top(self) -> i32 {
  claim every x: Int {
    every y: Int {
      if @is_open(x, y) { result <= y }
    }
  }

  @floors.min() else panic("there's always a band")
}

// Returns the leftmost of the columns that are at `top()`.
pub fn Skyline.left(self) -> i32 {
  claim @is_open(result, @top())
  claim every x: Int {
    if @is_open(x, @top()) { result <= x }
  }

  top = @top()
  at = @floors.find(top) else panic("that's the least of them")
  column = @bands[at].tops.find_where(own => own <= top) else panic("a floor is some column's top")
  @bands[at].lefts[column]
}
