# Reviews

## 7 January 2027, at f35e64e
All of this was seen in the built program, on a terminal.

### Bugs
**1. A garden.json that's replaced while the window is open is overwritten, with no warning.**
- Input: in folder `a`, draw a bed, plant peas on 1 April 2027 and quit. Copy `a` to `b`, and in `b`
  plant kale on 1 April 2028. Open `a`, and while it's open copy b/garden.json over a/garden.json,
  as a syncing tool or a restored backup would. `garden a --print 2028` now lists the kale. In the
  open window, go to 1 June 2027, press `w` on the peas and quit.
- Right: the kale survives, or she's told before it's written over. SPEC.md says that every year is
  saved, and rule 5 that no year is lost and that a file that can't be read is never overwritten.
- Seen: the screen gives only `w`'s usual message, and the program exits with 0. `--print 2028` says
  "Nothing is planted this year", and the folder has no copy of the file that was replaced.
- A file that can't be read is overwritten too: try the same with b's last 20 bytes cut off.
- So is a second window's work. With `a` open, run `mv a a.old; cp -r a.old a`. A second window now
  opens `a`, though NOTES.md allows only one. Kale that it has planted and saved is erased by the
  first window's next change, and neither window says so.

**2. The program gives two beds of one year the same name, so the calendar can't tell them apart.**
This one is minor.
- Input: in a new garden in 2027, draw a bed at 0, 0. In 2028 draw one at 0, 2 m. Go back to 2027 and
  draw one at 0, 4 m. Accept the offered name each time. On 1 April 2028, plant peas in the corner
  of the second bed, and kale in the corner of the third. Print 2028.
- Right: the names that the program makes up differ, as they do when the beds are drawn in order.
  The name is all that the printed calendar has to say which bed is meant.
- Seen: 2028 has two beds named "Bed 2". The peas and the kale both go in on 1 April at "Bed 2:
  0.6 × 0.6 m, 0 m from the left and 0 m from the top", which reads as two crops on the same ground.

### For the owner to decide
README.md or NOTES.md allows each of these, but each could hurt.
- **`w` is refused if the next crop starts two to seven days after the last day.** The plan can make
  such a gap by itself. Rocket until 28 February 2027 and peas that follow on 1 March are repeated
  with 29 February 2028 between them, and `w` on that rocket says "That ground is taken".
- **`w` can keep a follow-on crop into a year with no bed, and say nothing.** With South removed from
  2029, kale there until 28 December 2028 moves to 4 January, and 2029's calendar has it "Outside
  the beds". The ticket's "move into a new year" could mean the last day too.
- **A late patch's repeat can be a day off.** Garlic from 20 October 2027 that `w` keeps until 18 July
  has 273 days, and its repeat 272. The ticket says that it's repeated with its new number of days.
- **`a` can leave a patch on ground that's warned about once it's put down.** Plant "Other" pak choi
  on one spot in 2027 and 2028, edit the second to the cabbage family and press `a`. It stays, with
  nothing red, though South is empty. The warning comes only after Enter.
- **`q` drops an edit without asking.** After the form's Enter the patch is still in her hand, so
  quitting loses the edit, though the help says "Everything is saved as you go".
- **A removed bed comes back if a later year has renamed it.** With peas in North in 2028, rename it
  in 2029 and remove it in 2028. It's there again from 2029, and the screen doesn't say so.

### Tried, with nothing found
- `w`, then `A` and Enter, `A` again, and the calendar's totals and warnings, against a separate
  plain version on 400 generated gardens. They had cut patches, chains of follow-on crops, stays of
  1 to 400 days and a removed bed.
- 150,000 random keys on screens from 1 × 1 to 180 × 50. Nothing panicked, and every file read back.
- The map's keys while each dialog is open, `x` at the end of the plan's list, years 0 and 9999, and
  names with tabs, quotes, wide or invisible characters.
- A file that's cut short before the start, links to the file and the folder, a second window,
  SIGHUP, SIGTERM, SIGKILL and several time zones.
- 12,000 patches in 40 beds, 1,200 a year. `A`, `x`, Enter, `P`, `p`, `X` and `u` each took under
  0.2 seconds.

## 7 January 2027, a second review, at 164cb0b
This looked where the first didn't. The code is the same, so the first review's two bugs are still
open. All of this was seen in the built program, on a terminal of 80 × 24.

### Bugs
**1. Alt-Backspace in a text field closes the dialog, and the name that she types next changes her
crops.** It's the usual key to erase a word. Alt-B, which goes back a word, closes it too.
- Input: in a new garden, draw a bed, plant peas on 1 April 2027 and follow them with lettuce by `f`.
  On 1 May press `e` on the peas, press Alt-Backspace (the bytes 1b 7f) to erase the name, and type
  `Sweet peas`. Press Esc to cancel, and quit.
- Right: the key erases the word or does nothing, and the garden is as it was. She pressed no Esc
  until the end, and accepted nothing. Neither README.md, NOTES.md nor the help gives Alt a meaning.
- Seen: the form closes, the `w` of "Sweet" gives the peas another week, and the `e` opens the form
  again, with "Peaset peas" as the name. `w`'s message is gone by then. The saved peas end on 7 July
  and not 30 June, and the lettuce is 8 July to 8 September. `u` takes it back, if she notices
  before she quits.
- In the same way, `p`, Alt-Backspace and `cabbage` clear the peas on 1 May, and leave no message
  about it. Alt-X in the form deletes the patch that's being edited.

**2. Changes to a bed stop at a later year that has neither changed it nor used its ground.** This
one is minor.
- Input: in a new garden in 2027, draw North at 0, 0. In 2028 draw South at 0, 2 m. Back in 2027,
  where South can't be seen, draw Herbs at 0, 2 m. It rightly stops at 2028. Now move Herbs with `B`
  to 0, 4 m, which is free in every year, and go to 2028.
- Right: 2028 has Herbs at 0, 4 m, as it does if Herbs is drawn there at once. NOTES.md says that a
  change holds from the calendar's year on, and stops at a later year that has changed the same bed
  or put another on that ground. 2028 has done neither.
- Seen: there's no Herbs from 2028 on, so `A` doesn't use it. The screen never says so.
- Removing fails too. With North and South as above, stretch North down to 2.2 m in 2027, and then
  shorten it to 1.6 m, clear of South. 2028 keeps the first 1.2 m. Rename North and remove it in
  2027, and it's still there from 2028. Unlike the first review's case, no later year touched it.

### For the owner to decide
Each of these could hurt, though none loses data or breaks a rule in NOTES.md.
- **The plan can put a crop's offer back to last year's figures.** Grow "Other" pak choi in April
  and August 2027. In April 2028 plant a new patch of it, as the cabbage family. `A` and Enter repeat
  August's as "Other", on the same soil. That's now the most recently added patch, so `p` offers
  pak choi as "Other" again, and it gets no warnings.
- **A follow-on crop that starts on 29 February clashes with the crop before it in the plan.** Fill
  North with spinach from 4 January to 28 February 2028, and rocket from 29 February to 17 April.
  Both repeats have 28 February 2029, so with an empty South as the only other bed, the rocket is a
  leftover. If it had followed on 1 March, both would go in South.
- **A garden.json that's a link to a file in another folder can't be opened or printed.** The file
  is left alone, but she's told that access is denied, and to edit package.stet. A link to the whole
  folder works. README.md doesn't say so.
- **Undo keeps about 2 MB for each change to a garden of 12,000 patches.** After 300 changes the
  program held 557 MB. With 1,000 patches it held 62 MB.

### Tried, with nothing found
- A garden.json that's empty, `null`, a list, another program's JSON or two documents, or that has a
  key twice. Each is refused.
- Folder names with spaces, braces, a line break or bytes that aren't UTF-8, and `""`, `-`, `.` and
  `..` in the path. A my-garden that's a link, and links that lead nowhere.
- The program piped into itself, with no terminal, and printing to a full disk.
- A paste on the map, keys typed straight after `q`, and Ctrl-Z, a resize and Ctrl-C around an edit.
- The screen against a full repaint after each of 120 random keys, with Japanese, Hebrew and emoji
  names. Names of 60 letters in the panel, the plan and the calendar, scrolled to its end.
- Tab, Home, End and Page Down in the form, the list of crops and the rests.
- A plan of 2,000 patches of one crop, and removing a bed with 200 patches that stay until 9999.
  Each key took under a second.
