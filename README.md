# Kitchen Garden Through the Years

This is a full-screen terminal program for planning a vegetable garden from year to year. You draw
your beds and place patches of crops in them, each with a spacing, a plant family and its days in
the ground. The program counts the plants, warns you where a relative grew too recently, drafts each
new year from the last, and prints a planting calendar.

## Planning your first garden
Build the program and start it, in a terminal of at least 80 by 24 with 256 colors. It keeps the
garden in the folder my-garden, unless you name another after the command.

    stet build -o tmp/garden
    tmp/garden

1. Press `b` to start a bed, and Enter to put it down. Type `Home` and press Enter to name it.
2. Press `g`, type `2027-04-01` and press Enter to turn the calendar to spring.
3. Press `p`, type `peas` and press Enter three times. That chooses the crop, accepts its details
   and puts the patch down.
4. Press `f`, type `lettuce` and press Enter three times. Lettuce now follows the peas in that soil.
5. Press `>` to go to 2028, `A` to draft it, and Enter to plant both crops on fresh ground.
6. Press `q` to quit.

Now `tmp/garden --print 2027` prints that year's calendar:

    Planting calendar for 2027

    April
       1  Plant Peas: 12 plants (12 × 1), 5 × 40 cm apart, until 30 Jun 2027
            Home: 0.6 × 0.6 m, 0 m from the left and 0 m from the top

    June
      30  Clear Peas
            Home: 0.6 × 0.6 m, 0 m from the left and 0 m from the top

    July
       1  Plant Lettuce: 4 plants (2 × 2), 25 cm apart, until 1 Sep 2027
            Home: 0.6 × 0.6 m, 0 m from the left and 0 m from the top

    September
       1  Clear Lettuce
            Home: 0.6 × 0.6 m, 0 m from the left and 0 m from the top

    Plants to raise or buy
           4  Lettuce
          12  Peas
          16  in all

## Going further
Press `?` to see all the keys. While you hold a bed or a patch, the arrows move it, Shift with an
arrow resizes it, and Esc drops it. What you put down is saved at once, and `u` undoes it. What's
still in your hand isn't saved, so `q` warns you, and a second `q` as the very next key quits
without it. Ctrl-C quits with no warning.

While you carry a patch, the ground shows where it shouldn't go:
- Red ground, marked `!`, grew a relative too recently. You may still plant there. `R` sets how many
  years the soil rests from each family.
- Amber ground, marked `?`, has a relative planned too soon afterward. You may plant there too.
- Hatched ground, marked `//`, has another crop on one of the patch's days, so you can't use it.

Ground is *good* if it's inside one bed and is none of those. `a` moves the patch that you're
carrying to good ground. `A` repeats last year's patches on good ground, and lists them before it
plants anything. If a crop is late, `w` gives it another week and puts off the crops that follow it.

A change to a bed holds from the calendar's year on, and the soil keeps its history. The change
stops at the first later year in which you changed that bed yourself, or which has another bed on
its new ground, and the screen names that year.

## Limits
- The ground reaches 10 km each way from the starting point, and the calendar runs from year 0 to
  9999. A family's rest can be up to 99 years.
- A garden can be open in only one window, and undo goes back only to when you opened it.
- The built-in spacings, days and rests are only starting points. Once you've grown a crop, you're
  offered your own figures. A crop of the family "Other" gets no warnings unless you give that
  family a rest.
- `A` can take several seconds if thousands of patches each lie across many beds drawn later.
- An Esc that arrives together with the next key counts as Alt with that key. If a slow connection
  swallows an Esc that way, press it again.
- Older versions of the program can't open a garden once this one has saved it.
- The garden's folder may be a link, but its garden.json can't be a link to another folder's file.

## Going on after a conflict file
The garden is saved in garden.json. If a syncing tool or a restored backup changes that file while
the garden is open, or it can no longer be read, the program leaves it alone. For the rest of the
run, your work is saved beside it in garden-conflict-N.json, with the lowest free N. The screen
names that file, and so does the terminal after you quit.

Each file is a whole garden, and nothing merges them. Quit, and then choose:
- To go on with garden.json, open the garden as usual. The other file is ignored.
- To go on with your own work, move garden.json somewhere safe, and rename garden-conflict-N.json to
  garden.json.
- To look at both, copy garden-conflict-N.json to garden.json in a folder of its own, and open or
  print that folder.

The file is checked just before each save, so a replacement that lands in the instant between the
check and the save is still overwritten.

## What's proved
The compiler proves these rules for every garden. The proofs don't rule out a crash, and it's only
tested that each key runs the proved code on the patch or bed that you meant.

- Two crops never hold the same ground on the same day, and free ground is never refused as taken.
- A patch's count is exactly the number of whole plants that fit in it, in rows at its spacing.
- The relatives that are found for a patch are exactly those that are too close to it in time. No
  change to the beds alters them, or moves a crop. Painting their ground red is only tested.
- Putting a patch down changes no other, except to give its family to the same crop's "Other"
  patches. Clearing a patch early doesn't change the figures that it would be offered with.
- If a patch has any good ground, either way round, `a` leaves it on some.
- A draft from `A` adds no rotation warning, and a patch that it leaves over has no good ground.
  Planting it changes nothing that was there. Which patches it repeats is only tested.
- `w` either changes nothing, or gives one patch seven more days and puts off exactly the crops that
  follow it by seven. One `u` takes that back. That it's never refused without cause is only tested.
- A change to a bed reaches each later year until it stops, and it stops only where a change of
  yours is on record or another bed is in the way. Keeping that record is only tested.
- A garden that can't be read at the start is never saved over. A save replaces only a file that was
  just found to hold what the window remembers as its own, and remembering that rightly is only
  tested. When you quit, anything unsaved is written, or else the program fails.
- Undo and redo each move by one version, and lose none.
- A year's list of jobs has each planting and clearing once, in order of date. Writing it out with
  its counts and totals is only tested.

## What's only tested
The screen, the keys and the contents of the saved file are only tested. The red ground, the offers,
the drafts, `w`, the beds of each year and the printed calendar are compared with plain, slow
versions on generated gardens. Saving is tried through kills, power cuts, a full disk, a damaged
file and a second window, and with 12,000 patches over 60 years. That beds don't overlap is checked
at each change, and as the file is read. The built-in crops' families are tested against a separate
table, but their spacings and days have only been read over.

To run the checks, use `stet prove` and `stet test --scripts`. NOTES.md has the detailed rules.
