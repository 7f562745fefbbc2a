// A patch's details as they're typed, and how they're read.
import time { Date }
import unicode
import ./crops { Crop }
import ./dates { Stay }
import ./families { Family }
import ./ground { Area, Length }
import ./patch { Patch, Spacing }

pub data Form {
  crop: Text,
  family: Family,
  across: Text,
  down: Text,
  first: Text,
  last: Text,
  area: Area,
  // A patch that has no ground of its own yet is made large enough for a plant.
  may_grow: Bool = false,
  // The patch that's being edited.
  original: Size? = none,
  // What the form was filled in from, unless that was a crop's offer.
  source: Patch? = none,
}

pub table Mistake | message: Str {
  no_crop         | "The crop needs a name."
  bad_spacing     | "A spacing is a whole number of centimeters, such as 30."
  too_large       | "That spacing reaches past the edge of the map."
  bad_first_day   | "Write the first day as in 2027-04-15."
  bad_last_day    | "Write the last day as in 2027-07-31, 12w or 80d."
  backwards       | "The last day is before the first."
}

pub fn Form.for_crop(crop: Crop, first: Date, area: Area, may_grow: Bool) -> Form {
  Form {
    crop: crop.name,
    family: crop.family,
    across: "{crop.spacing.across}",
    down: if crop.spacing.down == crop.spacing.across { "" } else { "{crop.spacing.down}" },
    first: "{first}",
    last: if crop.days % 7 == 0 { "{crop.days / 7}w" } else { "{crop.days}d" },
    area,
    may_grow,
  }
}

pub fn Form.of(patch: Patch, original: Size?) -> Form {
  claim result.source == patch

  filled = Form.for_crop(crops.as_grown(patch), patch.stay.first, patch.area, may_grow: false)
  Form { ..filled, last: "{patch.stay.last}", original, source: patch }
}

pub fn Form.patch(self) -> Patch {
  // A length that she changes is the one that's offered next, and no other edit alters that.
  claim if succeeds {
    result.planned_days()
      == if @source is some(was) and was.stay.days() == result.stay.days() {
        was.planned_days()
      } else {
        result.stay.days()
      }
  }

  crop = unicode.trim(@crop)
  if crop.is_empty() { fail Mistake.no_crop }
  across = parse_length(@across)
  spacing = Spacing { across, down: if @down.is_blank() { across } else { parse_length(@down) } }
  first = Date.parse(@first.trim()) else fail Mistake.bad_first_day
  last = parse_last_day(@last.trim(), first) else fail Mistake.bad_last_day
  stay = Stay.of(first, last) else fail Mistake.backwards
  area = if @may_grow { with_room(@area, spacing) } else { @area }
  keeps_length = @source?.stay.days() == stay.days()
  days_before_cut = if keeps_length { @source?.days_before_cut } else { none }
  Patch { crop, family: @family, spacing, stay, area, days_before_cut }
}

fn parse_length(text: Str) -> Length {
  number = text.trim().to_int() else fail Mistake.bad_spacing
  if number < 1 { fail Mistake.bad_spacing }
  Length.of(number) else fail Mistake.too_large
}

// "2w" is fourteen days in the ground, counting the first.
fn parse_last_day(text: Str, first: Date) -> Date? {
  (digits, unit) = if text.strip_suffix("w") is some(weeks) {
    (weeks, 7)
  } else if text.strip_suffix("d") is some(days) {
    (days, 1)
  } else {
    return Date.parse(text)
  }

  count = try u32.of(try digits.trim().to_int())
  first.plus_days(Int(count) * unit - 1)
}

fn with_room(area: Area, spacing: Spacing) -> Area {
  right = max(area.right, area.left + spacing.across)
  bottom = max(area.bottom, area.top + spacing.down)
  Area.of(area.left, area.top, right, bottom) else fail Mistake.too_large
}
