# Notes

## Rules that must always hold
1. Two crops never hold the same ground on the same day, and free ground is never refused as taken.
2. Ground turns red exactly where a relative of the patch that I'm carrying grew too recently, even
   if something else has grown there since.
3. Redrawing, renaming or removing a bed never moves a crop or changes a rotation warning.
4. A patch's count includes only whole plants that fit at their spacing, and all of those.
5. No year is lost: what I've planted is there next time, and a file that can't be read is never
   overwritten.
6. The printed calendar has every planting of its year, once, with the patch's own count.
7. Clearing a patch early never changes what its crop is offered as.
8. Putting a patch down changes no other patch, except to give a family to the same crop's "Other"
   patches.
9. The plan changes no existing patch or bed, and adds no rotation warning to any patch, old or new,
   in any year.
10. I'm told that a patch has no good ground only if it has none, either way round.
11. Straight after I accept a whole plan, planning that year again finds nothing more to plant.
12. `w` changes only dates, and every follow-on crop keeps its number of days.
13. One `u` undoes all that one `w` did.
14. A save never destroys a garden.json that something else has changed, and my own changes are kept
    too.
15. While I'm typing in a dialog, only Enter or Esc closes it.
16. A change to a bed reaches every later year, or I'm told where it stops.

## Other rules
- A patch is put down inside one bed of the year that it's planted, with room for at least one plant.
- A patch that a redrawn or removed bed leaves behind stays where it is, and can still be edited
  there. The screen says how many patches that change left outside, in any of their years.
- A patch holds its ground on its last day too, so a follow-on crop starts the day after.
- Each family's rest is in whole years, counted from a relative's last day. Ground rests up to and
  including the anniversary. After 29 February, it's free again on 1 March. A second sowing of one
  family in the same season is warned about too.
- Red ground warns, and doesn't forbid planting.
- Beds can't overlap. If nothing was planted or drawn before the year of a change to them, all
  earlier years get its beds, so that their crops can be filled in. Drawing in year 0 doesn't count.
  Once an earlier year has been started, a new bed doesn't reach back.
- A year in which I changed a bed stops earlier changes to it, even if I've since changed it back by
  hand. A change that `u` took back doesn't count, and nor does one that all earlier years got too.
- The ground reaches 10 km each way from the starting point, and the calendar from year 0 to 9999.
- A folder can be open in only one window. Undo has no limit, back to the start of this run.
- Crops have no list of their own. A crop is offered from its most recently added patch.
- A patch that `c` has cut short is offered with the days that it had before the first cut, through
  quitting, moving, copying and other edits. That ends when it's put down after the form has changed
  its number of days, by either date, even if a second edit changed them back. It also ends once `w`
  has made it at least that long again. All but the offer and the length of a planned repeat goes by
  the real last day. In an older garden, no patch counts as cut short.
- A cut patch's repeat gets its number of days back, and not its dates. So garlic from 20 October
  2027 is repeated until 12 July 2029 if it was cut short, and until 11 July if it wasn't.
- `w` finds follow-on crops by the dates from before it's pressed. One that was cut short stays so.
  If a patch is in the way, `w` is refused and names it.
- A late patch that isn't cut short is repeated on its new dates, even across 29 February. So garlic
  from 20 October 2027 that `w` keeps until 18 July has 273 days, and its repeat 272.
- `w` asks for a bed only when a follow-on crop's first day moves into a new year. A last day may
  run on into a year with no bed, and a patch that a bed left behind can move within its year.
- If a save fails, the screen says so and it's tried again every two seconds. If it still fails at
  the end, the garden's file is printed on standard output.
- A changed garden.json is noticed at the next save, or at the end of a run that has saved anything.
  So work that's written over after my last change still goes to a conflict file. A run that changes
  nothing writes nothing.
- If something else changes the conflict file too, that's left alone, and the next free N is taken.
- While a patch is carried, the calendar is on its first day, and turning it moves the patch's dates.
  Quitting then leaves the garden as it was before the patch was picked up.
- A patch that's moved by years keeps its dates, and otherwise it keeps its number of days. A date
  that the new month doesn't have becomes that month's last. `n` and `N` still stop at the dates
  that a carried patch had.
- Deleting a patch erases it from the soil's history. Clearing one only ends it early.
- The calendar's totals count the plants that go in during its year, and not those that are already
  in the ground. Names that differ only in case, or in how an accent was typed, are one crop.
- A patch whose name is only respelled in those ways has kept its name, so it can give its family to
  the crop's "Other" patches. One that's renamed gives it to neither the old crop nor the new one.
- A crop of the family "Other" gets no warnings, unless that family is given a rest.
- A relative that's in the ground on one of the carried patch's days shows as taken, and not as red.
- The bottom line speaks of red ground only if some is red for the carried patch, anywhere in the
  garden, even out of sight. If the patch can't be put down, it gives the reason instead.
- The soil view labels a crop with the year of its last day, even if that's still to come.
- A square of the map is red if any part of it is, even where the carried patch has only the other
  part. The panel warns only if the patch itself is on that soil.
- Ground is good for a patch if it's inside one bed of the patch's first year, and none of it is
  taken, red or amber. A patch on good ground stays. Otherwise it takes the topmost in the garden,
  and of those the leftmost, to the centimeter. Only if there's none is it turned, and then it takes
  the topmost, leftmost again, even if its own corner would do.
- `a` goes by the colors on the map, so it doesn't foresee a family that the carried patch will give
  to others when it's put down. It moves a patch that's too small for a plant like any other.
- The plan repeats each patch that was planted the year before, unless it's still in the ground on
  its new first day, or its repeat would run past the calendar's end.
- Of the rest, each patch already planted this year stands in for one of the same crop. Pairs nearest
  in first day are matched first, and then those nearest in square centimeters. In a tie, a patch
  stands in for a repeat that it's just like, apart from where it is and which way round. Other ties
  go to the repeat whose original was added first, and repeats that are just alike all count as
  added with the first of them. Rule 11 depends on both.
- Repeats choose in turn: most days, then largest area, then the original that was added first.
- The plan's leftovers are listed by first day too, and rows of one day are in the order that their
  originals were added. The list stays open when `x` has left out its last row. Enter closes it even
  if nothing has ground, and that isn't a step to undo.
- A repeat with no room for a plant can only come from a file that was edited by hand. Enter then
  plants nothing and says which it is, and the list stays open so that it can be left out.
