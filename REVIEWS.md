# Reviews

## 7 January 2027, at f35e64e
All of this was seen in the built program, on a terminal.

### Bugs
**1. A garden.json that's replaced while the window is open is overwritten, with no warning.**
- Input: in folder `a`, draw a bed, plant peas on 1 April 2027 and quit. Copy `a` to `b`, and in `b`
  plant kale on 1 April 2028. Open `a`, and while it's open copy b/garden.json over a/garden.json,
  as a syncing tool or a restored backup would. `garden a --print 2028` now lists the kale. In the
  open window, go to 1 June 2027, press `w` on the peas and quit.
- Right: the kale survives, or she's told before it's written over. SPEC.md says that every year is
  saved, and rule 5 that no year is lost and that a file that can't be read is never overwritten.
- Seen: the screen gives only `w`'s usual message, and the program exits with 0. `--print 2028` says
  "Nothing is planted this year", and the folder has no copy of the file that was replaced.
- A file that can't be read is overwritten too: try the same with b's last 20 bytes cut off.
- So is a second window's work. With `a` open, run `mv a a.old; cp -r a.old a`. A second window now
  opens `a`, though NOTES.md allows only one. Kale that it has planted and saved is erased by the
  first window's next change, and neither window says so.

**2. The program gives two beds of one year the same name, so the calendar can't tell them apart.**
This one is minor.
- Input: in a new garden in 2027, draw a bed at 0, 0. In 2028 draw one at 0, 2 m. Go back to 2027 and
  draw one at 0, 4 m. Accept the offered name each time. On 1 April 2028, plant peas in the corner
  of the second bed, and kale in the corner of the third. Print 2028.
- Right: the names that the program makes up differ, as they do when the beds are drawn in order.
  The name is all that the printed calendar has to say which bed is meant.
- Seen: 2028 has two beds named "Bed 2". The peas and the kale both go in on 1 April at "Bed 2:
  0.6 × 0.6 m, 0 m from the left and 0 m from the top", which reads as two crops on the same ground.

### For the owner to decide
README.md or NOTES.md allows each of these, but each could hurt.
- **`w` is refused if the next crop starts two to seven days after the last day.** The plan can make
  such a gap by itself. Rocket until 28 February 2027 and peas that follow on 1 March are repeated
  with 29 February 2028 between them, and `w` on that rocket says "That ground is taken".
- **`w` can keep a follow-on crop into a year with no bed, and say nothing.** With South removed from
  2029, kale there until 28 December 2028 moves to 4 January, and 2029's calendar has it "Outside
  the beds". The ticket's "move into a new year" could mean the last day too.
- **A late patch's repeat can be a day off.** Garlic from 20 October 2027 that `w` keeps until 18 July
  has 273 days, and its repeat 272. The ticket says that it's repeated with its new number of days.
- **`a` can leave a patch on ground that's warned about once it's put down.** Plant "Other" pak choi
  on one spot in 2027 and 2028, edit the second to the cabbage family and press `a`. It stays, with
  nothing red, though South is empty. The warning comes only after Enter.
- **`q` drops an edit without asking.** After the form's Enter the patch is still in her hand, so
  quitting loses the edit, though the help says "Everything is saved as you go".
- **A removed bed comes back if a later year has renamed it.** With peas in North in 2028, rename it
  in 2029 and remove it in 2028. It's there again from 2029, and the screen doesn't say so.

### Tried, with nothing found
- `w`, then `A` and Enter, `A` again, and the calendar's totals and warnings, against a separate
  plain version on 400 generated gardens. They had cut patches, chains of follow-on crops, stays of
  1 to 400 days and a removed bed.
- 150,000 random keys on screens from 1 × 1 to 180 × 50. Nothing panicked, and every file read back.
- The map's keys while each dialog is open, `x` at the end of the plan's list, years 0 and 9999, and
  names with tabs, quotes, wide or invisible characters.
- A file that's cut short before the start, links to the file and the folder, a second window,
  SIGHUP, SIGTERM, SIGKILL and several time zones.
- 12,000 patches in 40 beds, 1,200 a year. `A`, `x`, Enter, `P`, `p`, `X` and `u` each took under
  0.2 seconds.
