# Reviews

## 9 January 2027, after undo was added

One small bug was found. None was found in the ticket's two must-holds, or in who owns a chore, the
loads or the choice of trades.

**Tried,** by typing into the built program:
- `u` after a move and a trade, twice, in a dialog, and after later hours, trips, covers and a removal.
- Telugu, emoji, very long and look-alike names, pasted text, small screens and other time zones.
- household.dat cut short, replaced, damaged, deleted or a link. The folder linked, removed or
  replaced. A second copy of the program.
- 30,000 random keys and forms, with resizes, in 150 runs. Nothing panicked, and no save failed.
- test/run.py with 24 people and 300 chores. The search took 0.12 s, `f` 0.05 s and an undo 0.01 s.

### Bug: a chore that overlaps its taker's cover isn't marked
**Input.** Start from the sample. Press `w` and go to next week. Choose Ravi, who has no `!`, to cover
Monday's Plan: Book it, at 19:00. Go back to the board, press `t` and make the first trade, which
gives him Cook dinner, daily at 19:00.

**The right answer** is a `!`, at least in the trade before it's agreed. NOTES.md says "One person may
be given two jobs or turns at the same time by hand. That's marked with `!`." If Ravi owns Water
tanker instead, the same trade does say `! Ravi's Cook dinner would overlap Plan: Book it.`

**The program** shows no `!` in the trade, in his lane or on the week's screen. The saved list has:

    [ ] 19:00  Ravi - Cook dinner (50 min)
    [ ] 19:00  Ravi (cover) - Plan: Book it, for Water tanker (10 min)

The overlap shows only if someone happens to press Enter on such a turn. Carrying Cook dinner to him
does the same. So does `u`: carry Cook dinner to Ravi, choose Lakshmi, who now has no `!`, to cover
that Plan: Book it, and press `u`. She has both turns, and the screen says only `Undone: …`.

### For the owner to decide
Each of these was seen, and none is clearly against the rules.
1. **Should `u` say how many turns a trip makes the returning owner miss,** as a move and a trade do?
   Carry Cook dinner to Ravi, give Lakshmi a trip from 12 March 19:00 until 14 March 18:00, and press
   `u`. Four more turns now need cover. In January, nothing on the board says so.
2. **Should `q` check that the board is still on disk?** Make a trade, then delete or damage
   household.dat, and press `q`. It quits with no warning, and the last good board goes with it. The
   file is looked at only when there's another change to save.
3. **Should a second copy be kept out after the folder is replaced,** as by a restore? With the board
   open, run `mv home home.old; cp -a home.old home`. A second copy now opens `home`. Once it saves,
   the first can't, and says to move household.dat away. After that's done, the second copy quits
   with no warning, and its changes are only in the file that was moved.
4. **Should household.dat be allowed to be a link?** One to a file in the same folder opens, but every
   save fails with "access is denied". One that leads out of the folder doesn't open, and the message
   tells the family to edit package.stet. A link to the whole folder works.
5. **Two of NOTES.md's open questions could hurt.** If one chore of a stray trade is removed, `u` can
   never send the other two back. And a cover that comes back after its trip was removed leaves Ravi
   cooking for Lakshmi while she's home.

## 9 January 2027, a second look

One new small bug was found, on small screens only, and two more ways into the bug above. Nothing was
found against NOTES.md's twelve rules that must always hold, but see question 3 below.

**Tried,** by typing into the built program and reading its screen:
- 20 random households of 150 steps each, against a separate model of NOTES.md's rules. They had
  overnight and day-long jobs, trips at a week's edge, edits, removals, undos and restarts. Loads,
  lists, offers, `f`, the trades and the counts on the screen all agreed. Only 14 trades came up.
- Five years of `f`, with 12 people, 60 daily chores and 1,200 trips. Opening, `t` and `u` each took
  under 0.1 s.
- The ratings screen left for two minutes, resized, and suspended from a shell. Getting a PIN back
  with Ctrl-Y or Ctrl-_. Nothing showed.
- A limit on file size, and a week's list whose name is a folder or a link to household.dat. Each
  was reported, and the saved board was unharmed.
- Odd arguments, pasted names, 30 trips in one week, and midnight passing with the board open.

### Bug: on a small screen, a trade's warnings can't be seen before it's made
**Input.** Start from the sample, in a terminal of 40 columns and 16 rows, as on a phone. Give Ravi a
trip from 12 March 2027 19:00 until 14 March 2027 18:00. Press `t`, and then Enter.

**The right answer** is some way to read `Ravi would miss 4 turns of Cook dinner, from today on.`
first, as at 80 by 24. NOTES.md says "Before a move or a trade, the screen says how many of the
chore's turns, from today on, its taker would miss". No smallest screen is stated.

**The program** cuts the trade off at Suresh's `takes Wash`. Down and Page Down go on to the next
trade, and End and Tab don't show the rest either. Enter makes the trade. With such trips for Lakshmi
and Suresh too, one of the three warnings is still out of reach at 40 by 20.

### The unmarked overlap, above, doesn't need a move, a trade or `u`
Each starts from the sample, on next week's list. The right answer is a `!`, as above, and there's none
on the board or the week's list.
- **A new time.** Press `f` and Enter, and then edit Draw the muggu to start at 19:00. Ananya now has
  it and Plan: Book it at once, on Monday and on Thursday.
- **A cover that ends.** Have Ravi cover Monday's Cook dinner, and Lakshmi its Plan: Book it. Give Ravi
  a trip for that Monday. The screen says `1 cover ended.`, and Lakshmi has both turns at 19:00.

### For the owner to decide
Each of these was seen, and none is clearly against the rules.
1. **Should a change to a trip say how many covers it will end, before it's made?** Accept `f` for the
   four weeks from 11 January. Give Ananya a trip on 12 January 2027, but mistype its end as 2072. 18
   covers end at once, and removing the trip doesn't bring them back. And a trip can't be edited, so
   removing one to enter it again ends the covers chosen for it, which `Remove?` doesn't mention.
2. **Should `f` warn of unrated jobs, as `t` does?** Replace Lakshmi's PIN, and have her rate only
   Water tanker, Plan: Book it and Bathrooms, each 4. Her load of 2430, the heaviest, is now `0+?`, and
   `f` gives her three of next week's five gaps. For a new chore that nobody has rated, it says only
   `nobody can take it`, though people are in and free.
3. **Should the ratings be wiped from the screen at Ctrl-C and Ctrl-Z?** On a terminal with no
   alternate screen, such as tmux with `alternate-screen off`, they stay above the shell's prompt for
   the next person to read. The two minutes don't help there.
4. **Should an idle board notice midnight?** What it counted "from today on" stayed as it was the day
   before, until a key was pressed. That matters if the board is left up in the kitchen.
5. **Should a pasted name's invisible direction marks be dropped?** `Atta` with U+200E before it, as
   text copied from a chat may have, is refused with `Give the person a name.`
