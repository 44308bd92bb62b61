# Reviews

## 2027-01-07, of faa2483

**No bug found.**

### What was tried

- About 29,000 random commands, against a separate model that works a stitch at a time: the repeat,
  the shift, the written rows, the checkpoints, going round each shortened list, and each stitch of
  the swatches at `--uneven 0`. They had both stitches, unequal and long turns, scarves of one row
  or one stitch, and yarns that were mirrored, entered twice or begun partway through a color.
- About 98,000 widths against NOTES.md's rules for the patterns. For 165 of them, trials with other
  random errors gave an "intact" within one point of the table's.
- Reading about 10,000 checkpoint sheets after one color came out a stitch long or short. If that
  color should last two stitches or more, just the right column fitted. No error read as on track.
- Odd names, codes and options; a linked folder and a linked file; a full standard output; four
  saves to one folder at once; and a kill during a save, which left the old files whole.
- A million rows, the longest yarn, and the widest row with the longest turns. The largest swatch
  wasn't tried, since NOTES.md says that it runs out of memory.

### For the owner to decide

NOTES.md allows each of these, but they could hurt a user. The worst is first.

1. **Old written rows stay beside new checkpoints.** Run
   `navy:12 wheat:6 firebrick:12 -w 28 --written -o scarf`, and then again with `--turn 3` and no
   `--written`. It says "Saved the best 1", but `width-28-rows.txt` is still for a turn of 1. It
   ends row 2 on firebrick 9, where the checkpoints beside it want firebrick 11. Only the files'
   opening lines show why. Should the command warn of this?
2. **Losing a color of one stitch can send you the wrong way.** With
   `navy:6 white:1 navy:6 red:6 -w 19 -o scarf`, which makes diamonds, row 8 should end on the
   white. If you work loose and lose it, you end on a seventh navy. The sheet lists "navy 7" under
   tight, and tells you to loosen up. This limit was accepted earlier, but the sheet doesn't mention
   it. Should it?
3. **Two repeats that differ by a stitch hide diamonds.** `red:12 blue:12 red:12 blue:13 -w 25` is
   called "stripes, zigzag" and survives 100%, though its swatch shows diamonds.
   `red:12 blue:12 -w 25` is called diamonds, and survives 3%. This was accepted too. README.md
   warns of the missed diamonds, but not that "survives" can change so much.
4. **A very wide range is slow, and prints nothing meanwhile.**
   `navy:3 wheat:2 firebrick:4 gold:2 teal:3 --turn 0,1` took 2 seconds for widths 1-400, and 99 for
   1-3000. No scarf is that wide, but a mistyped range looks like a hang.

## 2027-01-07, of a8f4bee

**No bug found.** This review looked where the one above didn't.

### What was tried

- Uneven swatches with errors in them, for 1,500 random yarns with various seeds, turns and levels,
  in both stitches. Every stitch followed the same errors, whatever the width. Each error was one
  stitch, and they came about as often as `--uneven` asked.
- Changing one thing in each of those commands. Entering the yarn three times or a stitch at a time,
  swapping its colors or asking for one width alone didn't change a width's result. Starting
  elsewhere in the yarn, or from its other end, never won or lost diamonds.
- 200 seeds for each of three yarns. The best width never changed, though "survives" could move by
  one level. README.md's moss scarf survives 0% with 17 of them, and 1% with the rest.
- Looking at 48 swatches beside their lines in the table.
- Reading about 2,000 checkpoint sheets for diamonds when two or three stitches off, with no color
  under two stitches. None read as on track, and none needed more than the table's repeat.
- Odd folder names, a file, folder or pipe in the way, a hard link, a limit on file size, and
  signals during a save. Each failure gave a failing exit code, and left every file whole. An
  interrupted save leaves a hidden `.saving~` file until that width is saved again. `-o new/../m` is
  refused with "access is denied" if `new` doesn't exist.
- Twenty blankets of 400 rows took 2 seconds. The largest swatch was stopped by hand at 4 GB of
  memory, which took 5 seconds. NOTES.md says that it runs out.

### For the owner to decide

NOTES.md allows each of these too. The worst is first, and the four above are still open.

1. **Two names with one code become one color, without warning.** Someone with two blues may well
   enter `sky=blue:6 white:6 denim=blue:6 white:6 -w 12 --written`. The "Yarn" line keeps both
   names, but the verdict is diamonds, and row 2 begins "5 sky" where her yarn is denim. With
   `sky=skyblue:6`, the same width is "stripes, zigzag". Should the command say when it joins names?
2. **Diamonds are missed even when a yarn's halves differ by several stitches.**
   `teal:5 gold:10 teal:9 gold:12 -w 15 --turn 2` says "None of these widths makes diamonds", but
   its swatch is a column of gold and teal diamonds. This is the third point above, except that it
   really is one repeat, so README.md's advice to enter just one doesn't help.
3. **Three stitches loose can read as tight.** With
   `navy:4 gold:4 red:4 navy:2 red:2 -w 15 --turn 1,0 -o scarf`, let each 4 in row 3 come out as 3.
   The row then ends on a first navy after red, which the sheet lists under tight, so you'd loosen
   up further. Only one stitch is promised, and this was rare: about 1 reading in 1,000 at three
   stitches off, and none at two. Should the sheet say how far it can be trusted?
4. **Black stitches can't be counted in a plain swatch.** In `black:6 white:6 -w 12 -o scarf`, each
   black stretch is one solid block. Moss shades dark colors with white. Should plain do so too?

## 2027-01-08

The owner has answered all eight points above, and NOTES.md and README.md have the rules.
