# Reviews

## 2027-01-07, of faa2483

**No bug found.**

### What was tried

- About 29,000 random commands, against a separate model that works a stitch at a time: the repeat,
  the shift, the written rows, the checkpoints, going round each shortened list, and each stitch of
  the swatches at `--uneven 0`. They had both stitches, unequal and long turns, scarves of one row
  or one stitch, and yarns that were mirrored, entered twice or begun partway through a color.
- About 98,000 widths against NOTES.md's rules for the patterns. For 165 of them, trials with other
  random errors gave an "intact" within one point of the table's.
- Reading about 10,000 checkpoint sheets after one color came out a stitch long or short. If that
  color should last two stitches or more, just the right column fitted. No error read as on track.
- Odd names, codes and options; a linked folder and a linked file; a full standard output; four
  saves to one folder at once; and a kill during a save, which left the old files whole.
- A million rows, the longest yarn, and the widest row with the longest turns. The largest swatch
  wasn't tried, since NOTES.md says that it runs out of memory.

### For the owner to decide

NOTES.md allows each of these, but they could hurt a user. The worst is first.

1. **Old written rows stay beside new checkpoints.** Run
   `navy:12 wheat:6 firebrick:12 -w 28 --written -o scarf`, and then again with `--turn 3` and no
   `--written`. It says "Saved the best 1", but `width-28-rows.txt` is still for a turn of 1. It
   ends row 2 on firebrick 9, where the checkpoints beside it want firebrick 11. Only the files'
   opening lines show why. Should the command warn of this?
2. **Losing a color of one stitch can send you the wrong way.** With
   `navy:6 white:1 navy:6 red:6 -w 19 -o scarf`, which makes diamonds, row 8 should end on the
   white. If you work loose and lose it, you end on a seventh navy. The sheet lists "navy 7" under
   tight, and tells you to loosen up. This limit was accepted earlier, but the sheet doesn't mention
   it. Should it?
3. **Two repeats that differ by a stitch hide diamonds.** `red:12 blue:12 red:12 blue:13 -w 25` is
   called "stripes, zigzag" and survives 100%, though its swatch shows diamonds.
   `red:12 blue:12 -w 25` is called diamonds, and survives 3%. This was accepted too. README.md
   warns of the missed diamonds, but not that "survives" can change so much.
4. **A very wide range is slow, and prints nothing meanwhile.**
   `navy:3 wheat:2 firebrick:4 gold:2 teal:3 --turn 0,1` took 2 seconds for widths 1-400, and 99 for
   1-3000. No scarf is that wide, but a mistyped range looks like a hang.
