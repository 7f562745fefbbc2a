import ./helpers { area, crop, lettuce, peas, sown, square, stay }

test "a follow-on crop starts the very next day, on at least a centimeter of the same soil" {
  (other, follows) = each(
    (lettuce(), true),
    (Patch { ..lettuce(), area: area(99, 99, 50, 50) }, true),
    (Patch { ..lettuce(), area: area(100, 0, 50, 50) }, false),
    (Patch { ..lettuce(), stay: stay("2027-07-02", "2027-08-31") }, false),
    (Patch { ..lettuce(), stay: stay("2028-07-01", "2028-08-31") }, false),
    (Patch { ..lettuce(), stay: stay("2027-03-01", "2027-03-31") }, false),
  )
  expect of([peas(), other], 0) == [false, follows]
}

test "their own follow-on crops count too, on any soil and whenever they were added" {
  patches: List<Patch> = [
    square("Spinach", "2027-09-02", 120, 0),
    square("Peas", "2027-04-01", 120, 0),
    sown("Lettuce", "2027-07-01", area(0, 0, 240, 120)),
    square("Peas", "2027-04-01", 0, 0),
  ]
  expect of(patches, 3) == [true, false, true, false]
  expect of(patches, 2) == [true, false, false, false]
}

test "nothing follows the calendar's last day" {
  expect of([crop("Leeks", :allium, "9999-08-01", "9999-12-31")], 0) == [false]
}
