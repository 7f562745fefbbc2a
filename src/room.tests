import random
import ./helpers { area, share_soil }

// Tries every centimeter, a row at a time.
fn plain_gap(bed: Area, obstacles: [Area], width: Int, height: Int) -> Area? {
  for top in bed.top..=bed.bottom - height {
    for left in bed.left..=bed.right - width {
      gap = area(left, top, width, height)
      if not obstacles.any(obstacle => share_soil(obstacle, gap)) { return gap }
    }
  }

  none
}

test "a gap is found to the centimeter, and higher up counts for more than further left" {
  room = Room(area(0, 0, 240, 120), [area(0, 0, 103, 50), area(140, 0, 100, 7)])
  expect room.first_gap(37, 60) == area(103, 0, 37, 60)
  expect room.first_gap(38, 60) == area(103, 7, 38, 60)
  expect room.first_gap(240, 70) == area(0, 50, 240, 70)
  expect room.first_gap(240, 71) is none and room.first_gap(241, 1) is none
}

test "a bed can be as large as the ground" {
  all = area(-1_000_000, -1_000_000, 2_000_000, 2_000_000)
  expect Room(all, []).first_gap(2_000_000, 2_000_000) == all
  expect Room(all, [all]).first_gap(1, 1) is none
  room = Room(all, [Area { ..all, right: 999_999 }, Area { ..all, bottom: 999_999 }])
  expect room.first_gap(1, 1) == area(999_999, 999_999, 1, 1)
}

type Place = Int where -4 <= it <= 12
type Span = Int where 1 <= it <= 8

test "a gap is the first that trying every centimeter finds" (
  blocks: List<(Place, Place, Span, Span)>,
  width: Span,
  height: Span,
) {
  bed = area(-2, -1, 13, 12)
  obstacles = blocks.map(block => area(block.0, block.1, block.2, block.3))
  expect Room(bed, obstacles).first_gap(width, height) == plain_gap(bed, obstacles, width, height)
}

test "so it is in a bed with several bands of columns, and obstacles that cross them" (seed: u64) {
  var rng = random.new(seed), obstacles = List<Area>()
  for _ in 0..500 {
    across = 1 + rng.below(if rng.below(100) == 0 { 400 } else { 3 })
    obstacles.push(area(rng.below(440) - 40, rng.below(8) - 1, across, 1 + rng.below(3)))
  }

  bed = area(0, 0, 400, 9)
  (width, height) = (1 + rng.below(if rng.below(4) == 0 { 300 } else { 8 }), 1 + rng.below(3))
  expect Room(bed, obstacles).first_gap(width, height) == plain_gap(bed, obstacles, width, height)
}

test "the only gap is found in whichever column it is" {
  for hole in 0..200 {
    pegs = List.filled_by(200, left => area(left, 0, 1, 1))
    obstacles = pegs + [area(-1, 1, hole + 1, 1), area(hole + 1, 1, 200, 1)]
    expect Room(area(0, 0, 200, 2), obstacles).first_gap(1, 1) == area(hole, 1, 1, 1)
  }
}
