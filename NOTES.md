# Notes

There are no open questions.

## Rules that must always hold
1. Every chore is in exactly one lane: its one owner's, or Unclaimed.
2. Nobody is offered a chore, or left owning one, unless their usual hours include all of it. Nobody
   is offered a turn, or listed for one, unless they're in for all of it.
3. A suggested trade makes someone's load on the board lighter and nobody's heavier, by their own
   ratings.
4. My load goes by my ratings and nobody else's, and it counts the planning and shopping.
5. Nobody else is shown my ratings, though they can work them out from the loads.
6. The saved board isn't lost to a crash, a full disk or a second copy of the program. When `q`
   quits, the board that I was looking at is the one that opens next.
7. A saved board that's damaged is reported and left alone, and never opened as a different one.
   Files from before there were checksums are the exception.
8. A change touches only what it's about. It never costs anyone else their hours, PIN or ratings. A
   trip or a cover never changes who owns a chore, or any turn that it doesn't touch.
9. Every turn is on its week's list exactly once: with one person, or visibly with nobody.
10. A week's list marks exactly the turns whose person has another at the same time.
11. A trip ends no cover until I've been told how many, and agreed.
12. Straight after a move or a trade, `u` gives the same lanes, loads and week's lists as before it.
    A trade is never half undone.

## Other rules
These are the rules that neither SPEC.md nor README.md gives.

### People and chores
- No two people have the same name, whatever its case. Chores may, and a trade then gives their
  times.
- Usual hours are whole hours, and the same every week. A new person is away until they give theirs.
- Every job has days, a start and a length of up to a day. It may run past midnight, and from Sunday
  into Monday. Planning and shopping have their own times and ratings, but move with their chore.
- A chore becomes unclaimed if its owner is removed, or if a change of hours or times would leave
  them away for any of it. The screen says so.
- An overlap stops nothing, and ends no cover.

### Ratings
- Only ratings need a PIN. Hours and exact loads are public, and anyone can act for anyone else.
- A PIN has at least four characters. Anyone can replace one that's forgotten, which erases that
  person's ratings.
- The ratings screen closes when its cursor hasn't moved for two minutes, which counts any time that
  the program was suspended. Ctrl-Z closes it too, or the form for its PIN.
- No rating is guessed. A load that leaves out an unrated job ends in `+?`. A chore is traded only
  between people who have rated all of it, but can still be moved by hand.

### Trades
- A suggested trade moves two or three chores, and never an unclaimed one. The list has each chore's
  best trade, by the total that it takes off the loads, with the best first.
- A trade says whose load gets lighter, but not by how much. It warns of each other job that a job
  it moves would overlap, by the board's rule for `!`.
- Enter makes a trade from any of its pages. A word is split only if it's wider than the list.

### Trips and weeks
- All times are by the wall clock, in the computer's time zone. A week starts on Monday, and a turn
  belongs to the date when it starts.
- A trip runs from a date and whole hour until a later one, when its person is back. Its dates need
  their years. Trips may overlap, or be past. Removing one asks first.
- Before a move or a trade, the screen says how many of the chore's turns, from today on, its taker
  would miss, if any. That counts turns that are covered.
- The board's count of turns that need cover includes this week's past days, and is shown only if
  there are any. An unclaimed chore's turn reads `UNCLAIMED`, and isn't counted.
- Any week's list shows the lanes as they are now, with its covers, and starts with the trips that
  include any of its seven days. The saved list has no ratings or loads. Saving it again replaces
  that week's file.

### Covers
- Any turn can be covered by anyone who's in for it. They're offered in lane order.
- `f` goes through the turns in the list's order. Each goes to whoever would then have the lowest
  week's load, among those who are in, have rated the job and have no overlapping turn in any week.
  Earlier proposals count, and ties go by lane order.
- A cover stays when its chore changes lanes, or its job changes its name or time. It ends if its
  turn no longer exists, or if the coverer becomes the owner, is removed or is no longer in.
  Removing a trip ends the covers of its person's own turns that it touched, if they're now in. The
  screen says how many covers a change ended, if any, and past ones end like any others.

### Undo
- `u` doesn't ask first, and does nothing while a chore is being carried. Putting a chore down in
  its own lane, or back with Escape, isn't a move.
- An undo that was refused works again once the usual hours or times fit, and a trip doesn't stop
  one. A chore that has since become unclaimed goes back too.
- An undo brings back each cover that the move or trade ended, even if the trip that it was chosen
  for has been removed, unless its turn is gone or has another cover, or its coverer is gone or no
  longer in. Like a move, it ends the covers of whoever becomes the owner. Those are counted on the
  screen, however many others come back.

### Saving
- A change is saved straight after it's drawn, and before Ctrl-C or Ctrl-Z takes effect. A save that
  fails is shown and tried again. Until it works, `q` doesn't quit, but Ctrl-C exits with 1, and
  says that the last changes weren't saved.
- Every save checks household.dat first, and so does quitting, even with nothing to save. A missing
  file is saved again, unless the board has nothing entered. A damaged or different one is left
  alone, and saving fails until it's moved away. If the whole folder was removed, it isn't made
  again, even by `q`, and saving fails until it's back.
- One copy of the program can have a folder open at a time, and `--sample` never replaces a saved
  household.
- A board from an earlier version still opens. Its next change gives it a checksum, and versions
  from before there were trips can't open it after that.
