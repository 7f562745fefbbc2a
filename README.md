# Kitchen Garden Through the Years

A full-screen terminal program for laying out vegetable patches by date. Draw your beds, and place
patches of crops, each with a spacing, a plant family and its days in the ground. Turn the calendar
to see them appear and clear. While you carry a patch, ground that grew its relatives too recently
turns red. Every year is saved as you go, and any year can be printed as a planting calendar.

## Running it

    stet build -o tmp/garden
    tmp/garden                  # plans the garden in ./my-garden, or in a folder that you name
    tmp/garden --print 2027     # prints that year's planting calendar

It's best in a terminal of at least 80 by 24 with 256 colors. `?` lists the keys. To try it:

1. `b` starts a bed. The arrows move it and Shift-arrows (or `HJKL`) resize it. Press Enter, type a
   name, and press Enter.
2. `g`, `2027-04-01` and Enter turn the calendar to spring.
3. `p`, `peas` and Enter open the patch's details. Enter picks the patch up, and Enter puts it down.
4. `f`, `lettuce` and Enter three times put lettuce in the same soil, the day after the peas. `[`
   and `]` turn the weeks, to watch one follow the other.
5. `>` goes to next year. Start some `broad beans` with `p`, and the peas' ground is red. Esc drops
   them.
6. `<` goes back, `P` shows the planting calendar, and Enter writes it to
   my-garden/calendar-2027.txt. `q` quits.

| Ground under a carried patch | Means |
|-|-|
| red `!` | A relative grew here too recently. It's a warning, so you may still plant. `R` sets each family's rest. |
| amber `?` | A relative is planned here too soon afterward. |
| hatched `//` | Another crop has this ground on one of the patch's days. |

Each plant gets a whole plot of its spacing, so a patch of 100 × 60 cm at 30 cm holds 3 × 2 plants.
The built-in crops and rests are only starting points, and the list offers your own figures once
you've grown a crop. Beds can be redrawn from one year to the next: earlier years keep their own,
and the soil keeps its history, which `v` shows.

## What's proved
- Two crops never hold the same ground on the same day. The list of patches takes any patch that
  clashes with none, and then changes no other. A file is checked against this rule as it's read.
- A patch's count is its columns times its rows, and those are exactly as many whole spacings as fit
  each way.
- The relatives that are found for a patch are exactly the other patches of its family that were
  cleared within the rest before it, or that are planted within the rest after it. No change to the
  beds alters them, or any patch. Looking up the rest and painting the ground red are only tested.
- A year's list of jobs has each planting and clearing of that year once, in order of date. Writing
  it out, with its counts and totals, is only tested.
- The garden is never saved unless loading it succeeded first. That loading refuses a damaged file
  is only tested.

## What's only tested or checked
The screen and its keys, undo, the rule that a patch goes inside a bed, and which beds each year has
are tested. So is saving, through kills, power cuts, a full disk and a second copy of the program,
and with 12,000 patches over 60 years. That no beds overlap is checked at each change and as the
file is read.

NOTES.md has the rules, and the decisions that the specification left open.
