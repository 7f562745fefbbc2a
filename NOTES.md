# Notes

## Rules that must always hold
1. Two crops never hold the same ground on the same day, and free ground is never refused as taken.
2. Ground turns red exactly where a relative of the patch that I'm carrying grew too recently, even
   if something else has grown there since.
3. Redrawing, renaming or removing a bed never moves a crop or changes a rotation warning. The change
   reaches every later year, or I'm told where it stops.
4. A patch's count includes only whole plants that fit at their spacing, and all of those.
5. No work is lost. What I've planted in any year is there next time. A garden.json that can't be
   read, or that something else has changed, is never overwritten, and my own changes are kept too.
6. The printed calendar has every planting of its year, once, with the patch's own count.
7. Clearing a patch early never changes what its crop is offered as.
8. Putting a patch down changes no other patch, except to give a family to the same crop's "Other"
   patches.
9. The plan changes no existing patch or bed, and adds no rotation warning to any patch, old or new,
   in any year. Straight after I accept all of it, planning that year again finds nothing to plant.
10. I'm told that a patch has no good ground only if it has none, either way round.
11. `w` changes only dates, every follow-on crop keeps its number of days, and one `u` undoes it all.
12. While I'm typing in a dialog, only Enter or Esc closes it.

## Other rules
### Patches
- A patch is put down inside one bed of the year that it's planted, with room for at least one plant.
  Each plant needs a whole plot of its spacing, so 100 × 60 cm at 30 cm holds 3 × 2.
- A patch holds its ground on its last day too, so a follow-on crop starts the day after.
- While a patch is carried, the calendar is on its first day, and turning it moves the patch's dates.
  `n` and `N` also stop at the dates that it had.
- A patch that's moved by years keeps its dates, and otherwise it keeps its number of days. A date
  that the new month doesn't have becomes that month's last.
- Deleting a patch erases it from the soil's history. Clearing one only ends it early.
- The calendar's totals count the plants that go in during its year, and not those that are already
  in the ground.

### Crops and families
- Names that differ only in case, or in how an accent was typed, are one crop. It's offered from its
  most recently added patch.
- A patch that `c` has cut short is offered with the days that it had before the first cut, through
  quitting, moving, copying and other edits. That ends when it's put down after the form has changed
  its number of days, by either date, even if a second edit changed them back. It also ends once `w`
  has made it at least that long again. Only the offer and a planned repeat use those days.
- If a planted patch is edited from "Other" to a named family, and is put down as the same crop, all
  of that crop's "Other" patches take the family, in every year. The screen says how many, and it's
  one step to undo. A new patch, a copy or a renamed patch gives its family to no other.

### Rotation
- Each family's rest is in whole years, counted from a relative's last day. Ground rests up to and
  including the anniversary. After 29 February, it's free again on 1 March. A second sowing of one
  family in the same season is warned about too.
- A relative that's in the ground on one of the carried patch's days shows as taken, and not as red.
  Ground that's both taken and warned of is marked `/!` or `/?`.
- A square of the map is red if any part of it is, even where the carried patch has only the other
  part. The panel warns only if the patch itself is on that soil. It names the relative that was
  cleared last, and the one that follows first.
- The bottom line speaks of red ground only if some is red for the carried patch, anywhere in the
  garden, even out of sight. If the patch can't be put down, it gives the reason instead.
- The soil view labels a crop with the year of its last day, even if that's still to come.

### Beds
- Beds can't overlap. A new one is offered the name "Bed N", with the lowest N that no bed has in
  any year. Names that I type may repeat.
- Earlier years keep their beds. But if nothing was planted or drawn before the year of a change,
  they all get that year's beds, so that their crops can be filled in. Drawing in year 0 doesn't
  count.
- A year in which I changed a bed stops earlier changes to it, even if I've since changed it back by
  hand. A change that `u` took back doesn't count, and nor does one that all earlier years got too.
  In a garden that was saved before beds had ids, a bed counts as changed in each year in which it
  differs from the year before, or is gone.
- After a change has stopped, the next one tries again, and the years that it reaches get the bed as
  it then is.
- A patch that a redrawn or removed bed leaves behind stays where it is, and can still be edited
  there. The screen says how many patches that change left outside, in any of their years.

### A late crop
- With empty hands, `w` makes a patch's last day seven days later. Its follow-on crops are the
  patches that share some of its soil and start the day after its old last day, however they were
  added. They move seven days later, and so do theirs in turn. One that was cut short stays so. The
  screen gives the new last day and how many moved.
- `w` is refused, with the reason, only if a date would pass the calendar's end, if the new dates
  would run into a patch that isn't moving, or if a follow-on crop's first day would move into a new
  year in which it isn't inside a bed.

### Good ground and the plan
- Good ground goes by the beds of the patch's first year. A patch on good ground stays. Otherwise it
  takes the topmost in the garden, and of those the leftmost, to the centimeter. Only if there's
  none is it turned, and then it takes the topmost, leftmost again, even if its own corner would do.
- `a` goes by the colors on the map, so it doesn't foresee a family that the carried patch will give
  to others when it's put down. It moves a patch that's too small for a plant like any other.
- With empty hands, `A` repeats each patch that was planted the year before, unless it's still in
  the ground on its new first day, or its repeat would run past the calendar's end.
- A repeat has its original's dates, including any weeks from `w`, even across 29 February. A cut
  patch's repeat gets its number of days back instead. So garlic from 20 October 2027 is repeated
  until 12 July 2029 if it was cut short, and until 11 July if it wasn't.
- Each patch already planted this year stands in for one repeat of the same crop. Pairs nearest in
  first day are matched first, and then those nearest in square centimeters. In a tie, a patch
  stands in for a repeat that it's just like, apart from where it is and which way round. Other ties
  go to the repeat whose original was added first, and repeats that are just alike all count as
  added with the first of them. Rule 9 depends on both.
- Repeats choose ground in turn: most days, then largest area, then the original that was added
  first. One that finds none is a leftover.
- The list has the leftovers first. Each kind is by first day, and then in the order that the
  originals were added. `x` leaves a row out and has the others choose again, and the list stays
  open even with no rows. `y` plants nothing and hands me the row's patch. Esc changes nothing.
- Enter plants all that have ground, as one step to undo. If none has, it only closes the list. If a
  file that was edited by hand gives a repeat no room for a plant, Enter plants nothing and says
  which it is, and the list stays open.

### Saving and keys
- If a save fails, the screen says so and it's tried again every two seconds. If it still fails at
  the end, the garden's file is printed on standard output.
- A changed garden.json is noticed at the next save, or at the end of a run that has saved anything.
  So work that's written over after my last change still goes to a conflict file. If something else
  changes that file too, it's left alone, and the next free N is taken.
- A missing file is written afresh, but a run that changes nothing writes nothing.
- Enter on the planting calendar writes it to calendar-YEAR.txt in the garden's folder.
- Undo has no limit within a run, and a new change drops what could have been redone.
- In a text field, Alt-Backspace and Alt-D erase a word, and Alt with B, F, ← or → moves by one. Alt
  does nothing else.
