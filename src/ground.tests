import ./helpers { area }

test "an area that's off the grid moves to the next line, and keeps its size" {
  expect area(5, 5, 30, 30).moved(:right, 20) == area(20, 5, 30, 30)
  expect area(5, 5, 30, 30).moved(:up, 20) == area(5, 0, 30, 30)
  expect area(0, 0, 30, 30).moved(:left, 20) == area(-20, 0, 30, 30)
  expect area(0, -15, 30, 30).moved(:down, 20) == area(0, 0, 30, 30)
}

expect area(999_990, 0, 10, 10).moved(:right, 10) is none
expect square_at(-1, 39, 20) == area(-20, 20, 20, 20)
expect [0, 5, -50, 125, 1000].map(meters) == ["0", "0.05", "-0.5", "1.25", "10"]
