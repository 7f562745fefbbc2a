import ./helpers { stay }

expect stay("2027-04-01", "2027-06-30").label() == "1 Apr – 30 Jun 2027"
expect stay("2026-10-20", "2027-07-05").label() == "20 Oct 2026 – 5 Jul 2027"
expect stay("2028-02-28", "2028-03-01").days() == 3
expect stay("2027-10-15", "2028-07-10").shifted(:months(-24)) == stay("2025-10-15", "2026-07-10")
expect stay("9999-11-01", "9999-12-15").shifted(:months(1)) is none
