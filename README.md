# Kitchen Garden Through the Years

A full-screen terminal program for laying out vegetable patches by date. Draw your beds, and place
patches of crops, each with a spacing, a plant family and its days in the ground. Turn the calendar
to see them appear and clear. While you carry a patch, ground that grew its relatives too recently
turns red. Each new year can be drafted from the last. Every year is saved as you go, and any year
can be printed as a planting calendar.

## Running it

    stet build -o tmp/garden
    tmp/garden                  # plans the garden in ./my-garden, or in a folder that you name
    tmp/garden --print 2027     # prints that year's planting calendar

It's best in a terminal of at least 80 by 24 with 256 colors. `?` lists the keys. To try it:

1. `b` starts a bed. The arrows move it and Shift-arrows (or `HJKL`) resize it. Press Enter, type a
   name, and press Enter.
2. `g`, `2027-04-01` and Enter turn the calendar to spring.
3. `p`, `peas` and Enter open the patch's details. Enter picks the patch up, and Enter puts it down.
4. `f`, `lettuce` and Enter three times put lettuce in the same soil, the day after the peas. `[`
   and `]` turn the weeks, to watch one follow the other.
5. `>` goes to next year. Start some `broad beans` with `p`, and the peas' ground is red. Esc drops
   them.
6. `A` drafts this year from the last, and Enter plants the peas and lettuce on fresh ground.
7. `<` goes back, `P` shows the planting calendar, and Enter writes it to
   my-garden/calendar-2027.txt. `q` quits.

A patch or bed in your hand isn't saved until it's put down, and nor is an edit to it. So `q` then
only says so, and a second `q`, as the very next key, quits without it. Ctrl-C quits at once.

In a text field, Alt-Backspace and Alt-D erase a word, and Alt with B, F, ← or → moves by one. Alt
does nothing else. A terminal sends Alt as an Esc, so **an Esc that arrives together with the next
key counts as Alt** with that key. If a slow connection swallows an Esc that way, press it again.

| Ground under a carried patch | Means |
|-|-|
| red `!` | A relative grew here too recently. It's a warning, so you may still plant. `R` sets each family's rest. |
| amber `?` | A relative is planned here too soon afterward. |
| hatched `//` | Another crop has this ground on one of the patch's days. With a warning too, it's `/!` or `/?`. |

Each plant gets a whole plot of its spacing, so a patch of 100 × 60 cm at 30 cm holds 3 × 2 plants.
The built-in crops and rests are only starting points, and the list offers your own figures once
you've grown a crop. Clearing a patch early with `c` doesn't shorten that offer, but changing its
number of days in the form does. Beds can be redrawn from one year to the next: earlier years keep
their own, and the soil keeps its history, which `v` shows.

If you edit a planted patch from "Other" to a named family, keep its name and put it down, every
patch of that crop that's still "Other" takes the family too, in every year. The screen says how
many, and one `u` undoes it all. A patch that already has a named family keeps it, so a wrong family
has to be corrected one patch at a time. No other edit in the form, new patch or copy changes
another patch.

## Beds through the years
A new bed is offered the name "Bed N", with the lowest N that no bed has in any year. Names that you
type may repeat.

A change to a bed holds from the calendar's year on. It stops at the first later year in which you
changed that bed yourself, or which has another bed on its new ground, and the screen names that
year. The next change tries again, and the years that it reaches get the bed as it then is.

A garden that was saved by an older version doesn't say which changes were yours. There, a bed that
already differs in a later year, or is missing from it, counts as changed in that year. Once it has
been saved again, older versions can't open it.

## If garden.json changes while it's open
A syncing tool, a restored backup or a second window can change garden.json. If it no longer holds
what this window last read or wrote, or can't be read, it's left alone. For the rest of the run your
garden is saved beside it, in garden-conflict-N.json, with the lowest free N. The screen's last row
names that file, and so does the terminal after you quit. A missing garden.json is written afresh.

Each file is a whole garden, and nothing merges them. Quit, and then:
- **To go on with garden.json,** open the garden as usual. The other file is ignored.
- **To go on with your own work,** move garden.json somewhere safe, and rename
  garden-conflict-N.json to garden.json.
- **To look at both,** copy garden-conflict-N.json to garden.json in a folder of its own, and open
  or print that folder.

The file is checked just before each save takes its place, but those are two steps. **A replacement
that lands during the save itself, in the instant after that check, is still overwritten.**

## A late crop
With empty hands, `w` makes the last day of the patch under the cursor seven days later. Its
*follow-on crops* are the patches that share some of its soil and start the day after its last day,
however they were added. They move seven days later, and so do theirs in turn. The screen gives the
new last day and how many moved, and one `u` undoes it all.

The late patch is then offered with its new number of days, and repeated on its new dates. One that
`c` cut short keeps its days from before the cut until it's at least that long again.

Rotation warnings go by the new dates, and never stop `w`. But nothing changes, and the screen says
why, if:
- a date would pass the calendar's end
- a follow-on crop would start in a new year in which it isn't inside a bed
- the new dates would run into a patch that isn't moving, such as one that starts three days after
  the late crop ends. Move that one first.

With 12,000 follow-on crops to move, `w` was timed at under a second.

## Planning a new year
Ground is *good* for a patch if it's inside one bed, and none of it is taken, red or amber. While
you carry a patch, `a` moves it to the topmost good ground in the garden, and of that the leftmost.
A patch that's already on good ground stays, and one is turned only if nothing else will do.

With empty hands, `A` drafts the calendar's year from the patches planted the year before. It skips
those that are still in the ground, and one of a crop for each patch of it that you've already
planted this year. A patch that `c` cut short gets its full days back. The repeats choose good
ground in turn, those with most days first, and then the largest. One that finds none is a leftover.
A list shows the draft before anything changes:

| Key | In the list |
|-|-|
| Enter | Plants all that have ground. One `u` undoes it all. |
| `x` | Leaves the chosen row out, and the others choose again. |
| `y` | Plants nothing, and hands you the chosen patch to shrink or place yourself. |
| Esc | Changes nothing. |

With 12,000 patches, 200 a year, both keys were timed at under half a second, in beds up to the size
of the whole ground. A patch is weighed once for each bed that it reaches into, though, so `A` can
take over a second if all of them lie across many beds that were drawn later. With a rest of 99
years, it took 0.6 seconds for 5 beds, 2 for 10 and 11 for 50. With a rest of 4 years, it took 0.4
seconds for 50 beds and 3 for 200.

## What's proved
Each item says where its proof stops. None of them rules out a panic. For all of them, it's only
tested that a key runs the proved code on the patch or bed that you meant, and that the screen shows
the result.

- **One crop at a time.** Two crops never hold the same ground on the same day. A patch that's put
  down is accepted exactly when it's on free ground, has room for a plant, and is inside a bed or
  has kept its ground and its year. The garden then gets that very patch. If it's refused, the
  garden is as it was, and the reason that's found is true.
- **Giving a family.** When a planted "Other" patch is put down with a named family and the same
  name, all of that crop's "Other" patches take the family. Putting a patch down changes nothing
  else about any other patch.
- **Offers.** Clearing a patch never changes the name, family, spacing or days that any patch would
  be offered with. Editing a patch in the form keeps those days, unless you change its number of
  days, which then becomes the offer. That the list offers the most recently added patch, that the
  form starts with its figures, and that a cut patch keeps its days when it's moved, copied or
  saved, are only tested.
- **Rotation.** The relatives that are found for a patch are exactly the other patches of its family
  that were cleared within the rest before it, or that are planted within the rest after it. The
  rest is the one that you chose for that family, or else its usual one. Of those that share its
  soil, the one that's picked for a warning is the last to be cleared, or the first to follow. At
  any zoom, an area's squares on the map are exactly those that have some of it. Painting those
  squares red, and giving the warning in the panel and the calendar, are only tested.
- **Good ground.** If a carried patch has any good ground, either way round, `a` leaves it on some
  and doesn't say that there's none. One that's on good ground stays. Any other gets the topmost,
  leftmost, and is turned only if it has to be. Its size and dates never change, and nor does the
  garden. With no good ground, it stays and there's a notice.
- **The plan.** Each patch of a draft is its repeat, moved or turned, on ground that's good with the
  rest of the draft planted. So it neither gets nor gives a rotation warning, in any year. With them
  planted, a leftover has no good ground either way round. That all holds after `x` too. Planting a
  draft, if it's accepted, adds just those patches, and changes no other patch, bed or rest. Which
  patches are repeated and on what dates, the order that they choose in, which good ground each
  takes, that planning again finds nothing more, and the list and its keys are only tested.
- **Another week.** `w` changes nothing, or else makes one patch's last day seven days later, and
  moves exactly its follow-on crops, and theirs, by seven days. Those keep their number of days, and
  any whose first day moves into a new year is inside a bed. Nothing else in the garden changes,
  except that the late patch stops counting as cut short once it's as long as it was. The cursor and
  the calendar's day stay, and one `u` brings back the garden as it was. A reason that's found for
  refusing is one of the three under "A late crop", and is true. That `w` on a patch is never
  refused without such a reason, and how the late patch is repeated, are only tested.
- **Beds.** No change to the beds alters a patch, a rest or the relatives that are found. Once an
  earlier year has a crop, or a change to the beds on record, all earlier years keep their beds. A
  change is refused only if two beds would overlap. Otherwise its own year gets exactly that change.
  Each later year gets the bed as it now is, until the year that's found for it to stop at, and no
  other bed comes or goes. It stops only where a change of yours to that bed is on record, or
  another bed is on its new ground. That a change goes on record, that it always stops at such a
  year, how far it reaches back into empty years, and how an older garden's beds are read, are only
  tested.
- **Counts.** A patch's count is its columns times its rows, and those are exactly as many whole
  spacings as fit each way.
- **Moving dates.** A patch that's moved by whole years keeps its dates, apart from 29 February. One
  that's moved any other way keeps its number of days, and that includes typing a full date in
  another year. How far each key moves it is only tested.
- **Saving.** The garden is never saved unless its file could be read at the start, or was missing.
  A save writes only where there's no file, or over one that has just been found to hold the bytes
  that the window remembers as its own. Once it has turned to a conflict file, it never goes back to
  garden.json. A save marks a change, an undo or a redo as saved only once the garden has been
  written. When you quit, anything unsaved is written, or else the program fails. It's only tested
  that the window remembers the right bytes, that it picks and names the right conflict file, that
  the file holds the whole garden and opens as it was, that it's saved at each key and to the folder
  that it came from, that a failed save is tried again, and that nothing else marks a change as
  saved.
- **Undo.** Undo and redo each move by one version and lose none, though a new change drops what
  could have been redone. A change that fails leaves no trace. Except for `w`, that one action is
  one step to undo is only tested.
- **The calendar.** A year's list of jobs has each planting and clearing of that year once, in order
  of date. Writing it out, with its counts and totals, is only tested.

## What's only tested or checked
These are compared with a plain version, on generated gardens or keys:
- the red squares and their marks, at every zoom, with the map scrolled and patches off its grid
- whether the bottom line speaks of red ground
- the days that a crop is offered with, as its patch is cleared, moved, copied and edited
- the ground that each repeat of a plan chooses, with any row left out
- the dates that `w` gives, how many crops it moves, and when it's refused
- which beds each year has, where a change stops, and how many patches a change leaves outside them
- the name that a new bed is offered
- the entries, counts and totals of the printed calendar
- the saved file, which has to hold the garden as it stands after each action
- the folder's files, as something else replaces, damages and deletes them between saves

That an accepted plan leaves nothing more to plant is tested on generated gardens, and on ties
between the patches that stand in for repeats.

That only Enter or Esc closes a dialog that you're typing in, and that Alt does no more than edit
words, are tested with every ASCII key and the usual special keys. So is the key between two `q`s.

The rest of the screen and its keys are tested by examples. So is saving, through kills, signals,
power cuts, a full disk, a damaged file and a second copy of the program, and with 12,000 patches
over 60 years. Every built-in crop's family is tested against a separate table. Their spacings and
lengths have only been read over.

That no beds overlap is checked at run time, at each change and as the file is read. A file is also
checked for two crops on the same ground as it's read.

NOTES.md has the rules, and the decisions that the specification left open.
