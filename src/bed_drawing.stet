// Drawing, renaming and removing beds.
part of app

// A bed that's being drawn. The garden keeps `original` until the new shape is put down.
pub data Sketch { bed: Bed, original: Bed? }

pub fn App.start_bed(edit self) {
  (left, top) = (@cursor.left, @cursor.top)
  area = Area.of(left, top, left + 240, top + 120) else @cursor
  var number = 1
  while @garden().beds.has_name("Bed {number}") { number += 1 }
  @hand = :bed(Sketch { bed: Bed { name: "Bed {number}", area }, original: none })
}

pub fn App.redraw_bed(edit self) {
  bed = @chosen_bed() else return
  @hand = :bed(Sketch { bed, original: bed })
}

pub fn App.ask_bed_name(edit self) {
  bed = @chosen_bed() else return
  @dialog = :bed_name(Naming { bed, typed: bed.name })
}

pub fn App.rename_bed(edit self, bed: Bed, typed: Str) {
  name = unicode.trim(typed)
  @close_dialog()
  if not name.is_empty() { _ = @change_bed(bed, Bed { ..bed, name }) }
}

pub fn App.remove_bed(edit self) {
  bed = @chosen_bed() else return
  _ = @change_bed(bed, none, confirmation: "Removed {bed.name}. Its soil keeps its history.")
}

fn App.put_down_bed(edit self, sketch: Sketch) {
  if not @change_bed(sketch.original, sketch.bed) { return }
  @hand = :empty
  if sketch.original is none { @dialog = :bed_name(Naming { bed: sketch.bed, typed: "" }) }
}

fn App.chosen_bed(edit self) -> Bed? {
  bed = @bed_here()
  if bed is none { @notice = :problem("There's no bed here.") }
  bed
}

// Returns false if it's refused. The confirmation is shown only if there's nothing to warn of.
fn App.change_bed(edit self, before: Bed?, after: Bed?, confirmation: Str? = none) -> Bool {
  // Every key that changes a bed comes through here.
  claim @garden().plantings == (old self).garden().plantings
  claim identical(@garden().rests, (old self).garden().rests)

  if before == after { return true }
  year = @day.year
  former = @garden().beds
  var stop: time.Year? = none
  @history.change((edit draft) => stop = draft.change_bed(year, before, after)) catch overlap {
    @notice = :problem("That would overlap {overlap.other.name}.")
    return false
  }

  var warnings = List<Text>()
  if stop is some(later) { warnings.push("The change stops at {later}.") }
  stranded = @garden().count_stranded(former)
  if stranded > 0 {
    warnings.push("{stranded.with_noun("patch is", "patches are")} now outside the beds.")
  }

  if not warnings.is_empty() {
    @notice = :problem(warnings.join(" "))
  } else if confirmation is some(text) {
    @notice = :done(text)
  }

  true
}
