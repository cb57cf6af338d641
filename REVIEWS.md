# Reviews

## 9 January 2027, after undo was added

One small bug was found. None was found in the ticket's two must-holds, or in who owns a chore, the
loads or the choice of trades.

**Tried,** by typing into the built program:
- `u` after a move and a trade, twice, in a dialog, and after later hours, trips, covers and a removal.
- Telugu, emoji, very long and look-alike names, pasted text, small screens and other time zones.
- household.dat cut short, replaced, damaged, deleted or a link. The folder linked, removed or
  replaced. A second copy of the program.
- 30,000 random keys and forms, with resizes, in 150 runs. Nothing panicked, and no save failed.
- test/run.py with 24 people and 300 chores. The search took 0.12 s, `f` 0.05 s and an undo 0.01 s.

### Bug: a chore that overlaps its taker's cover isn't marked
**Input.** Start from the sample. Press `w` and go to next week. Choose Ravi, who has no `!`, to cover
Monday's Plan: Book it, at 19:00. Go back to the board, press `t` and make the first trade, which
gives him Cook dinner, daily at 19:00.

**The right answer** is a `!`, at least in the trade before it's agreed. NOTES.md says "One person may
be given two jobs or turns at the same time by hand. That's marked with `!`." If Ravi owns Water
tanker instead, the same trade does say `! Ravi's Cook dinner would overlap Plan: Book it.`

**The program** shows no `!` in the trade, in his lane or on the week's screen. The saved list has:

    [ ] 19:00  Ravi - Cook dinner (50 min)
    [ ] 19:00  Ravi (cover) - Plan: Book it, for Water tanker (10 min)

The overlap shows only if someone happens to press Enter on such a turn. Carrying Cook dinner to him
does the same. So does `u`: carry Cook dinner to Ravi, choose Lakshmi, who now has no `!`, to cover
that Plan: Book it, and press `u`. She has both turns, and the screen says only `Undone: …`.

### For the owner to decide
Each of these was seen, and none is clearly against the rules.
1. **Should `u` say how many turns a trip makes the returning owner miss,** as a move and a trade do?
   Carry Cook dinner to Ravi, give Lakshmi a trip from 12 March 19:00 until 14 March 18:00, and press
   `u`. Four more turns now need cover. In January, nothing on the board says so.
2. **Should `q` check that the board is still on disk?** Make a trade, then delete or damage
   household.dat, and press `q`. It quits with no warning, and the last good board goes with it. The
   file is looked at only when there's another change to save.
3. **Should a second copy be kept out after the folder is replaced,** as by a restore? With the board
   open, run `mv home home.old; cp -a home.old home`. A second copy now opens `home`. Once it saves,
   the first can't, and says to move household.dat away. After that's done, the second copy quits
   with no warning, and its changes are only in the file that was moved.
4. **Should household.dat be allowed to be a link?** One to a file in the same folder opens, but every
   save fails with "access is denied". One that leads out of the folder doesn't open, and the message
   tells the family to edit package.stet. A link to the whole folder works.
5. **Two of NOTES.md's open questions could hurt.** If one chore of a stray trade is removed, `u` can
   never send the other two back. And a cover that comes back after its trip was removed leaves Ravi
   cooking for Lakshmi while she's home.
