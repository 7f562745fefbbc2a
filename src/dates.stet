// Days on the calendar, and how they're written.
import time { Date, Year }

pub type Days = Int where it >= 1

// The days that a crop is in the ground, including both the first and the last.
pub data Stay { first: Date, last: Date } where first <= last

pub fn Stay.of(first: Date, last: Date) -> Stay? {
  if first <= last { Stay { first, last } } else { none }
}

pub fn Stay.includes(self, day: Date) -> Bool { @first <= day <= @last }
pub fn Stay.overlaps(self, other: Stay) -> Bool { @first <= other.last and other.first <= @last }
pub fn Stay.touches_year(self, year: Year) -> Bool { @first.year <= year <= @last.year }
pub fn Stay.days(self) -> Days { time.days_between(@first, @last) + 1 }

pub type Step = days(Int) | months(Int)

// Returns none past either end of the calendar.
pub fn after(day: Date, step: Step) -> Date? {
  match step {
    :days(count) => day.plus_days(count)
    :months(count) => day.plus_months(count)
  }
}

// Returns none past either end of the calendar.
pub fn Stay.shifted(self, step: Step) -> Stay? {
  claim if result is some(moved) { after(@first, step) == moved.first }

  // In another year a crop has the same dates. Otherwise it's in the ground for just as long.
  claim if result is some(moved) {
    if step is :months(_) and moved.first.month == @first.month {
      after(@last, step) == moved.last
    } else {
      moved.days() == @days()
    }
  }

  first = try after(@first, step)
  is_whole_years = step is :months(count) and count % 12 == 0
  last = if is_whole_years { after(@last, step) } else { first.plus_days(@days() - 1) }
  Stay.of(first, try last)
}

// Such as "1 Apr – 30 Jun 2027", or "20 Oct 2026 – 5 Jul 2027".
pub fn Stay.label(self) -> Text {
  first = if @first.year == @last.year { day_and_month(@first) } else { label(@first) }
  "{first} – {label(@last)}"
}

pub fn label(day: Date) -> Text { "{day_and_month(day)} {day.year}" }
pub fn day_and_month(day: Date) -> Text { "{day.day} {short_month(day.month)}" }
pub fn short_month(month: time.Month) -> Str { time.month_names[month - 1].first_bytes(3) }
