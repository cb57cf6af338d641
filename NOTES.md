# Notes

## Open questions
- **Should `q` make the folder again, if all of it was removed?** Taken as no, since a new one
  wouldn't be locked, and the old one may be on a disk that was unplugged. The save fails and `q`
  stays open until the folder is back. Ctrl-C quits, and says that the board wasn't saved.

## Rules that must always hold
1. Every chore is in exactly one lane: its one owner's, or Unclaimed.
2. Nobody is offered a chore, or left owning one, unless their usual hours include all of it. Nobody
   is offered a turn, or listed for one, unless they're in for all of it.
3. A suggested trade makes someone's load on the board lighter and nobody's heavier, by their own
   ratings.
4. My load goes by my ratings and nobody else's, and it counts the planning and shopping.
5. Nobody else is shown my ratings, though they can work them out from the loads.
6. The saved board isn't lost to a crash, a full disk or a second copy of the program.
7. A change touches only what it's about. It never costs anyone else their hours, PIN or ratings.
8. A saved board that's damaged is reported and left alone, and never opened as a different one. Files
   from before there were checksums are the exception.
9. Every turn is on its week's list exactly once: with one person, or visibly with nobody.
10. A trip or a cover never changes who owns a chore, or any turn that it doesn't touch.
11. Straight after a move or a trade, `u` gives the same lanes, loads and week's lists as before it.
12. A trade is never half undone.
13. When `q` quits, the board that I was looking at is the one that opens next.
14. A week's list marks exactly the turns whose person has another at the same time.
15. A trip ends no cover until I've been told how many, and agreed.

## Other rules
- Loads are exact and public, the week's too. Acting for someone needs no PIN, and nor does `u`.
- Planning and shopping have their own times and ratings, but change lanes with their chore.
- One person may have two jobs or turns at the same time. That stops nothing, and ends no cover.
- Before a trade, there's a warning for each other job that a job it moves would overlap, by the
  board's rule for `!`.
- Every job has days, a start and a length of up to a day. It may run past midnight, and from Sunday
  into Monday.
- Usual hours at home are whole hours, and the same every week. They aren't private, and need no PIN. A
  new person is away until they give theirs.
- A chore becomes unclaimed if its owner is removed, or if a change of hours or times would leave
  them away for any of it. The screen says so.
- No rating is guessed. A load that leaves out an unrated job ends in `+?`, and a chore is traded
  only between people who have rated all of it. It can still be moved by hand.
- A suggested trade moves two or three chores, and never an unclaimed one. The list has each chore's
  best trade, by the total that it takes off the loads, with the best first.
- A trade that doesn't fit on the screen is shown a page at a time. Enter makes it from any page. A
  word is split only if it's wider than the list.
- A trade says whose load gets lighter, but not by how much. Anyone at the keyboard can make it.
- A turn is one job, planning and shopping included, on the date when it starts. All times are by
  the wall clock. Someone is in for a turn if their usual hours include every minute of it and their
  trips include none.
- A trip runs from a date and whole hour until a later one, when its person is back. Its dates need
  their years. Trips may overlap, or be past. Removing one asks first.
- A trip changes no lane, no load on the board and no choice of trades. Before a move or a trade,
  the screen says how many of the chore's turns, from today on, its taker would miss, if any. That
  counts turns that are covered.
- A turn whose owner isn't in, and that has no cover, reads `NEEDS COVER`. The board counts those
  for this week, with its past days, and next, if there are any. An unclaimed chore's turn reads
  `UNCLAIMED`, and isn't counted.
- Any turn can be covered by anyone who's in for it. They're offered in lane order, with `!` if a
  turn that they'll really do overlaps it. Choosing the owner clears the cover.
- A week's load is the turns that someone will really do that week, by their own ratings.
- `f` proposes cover for the week's turns that have nobody, from today on, in the list's order. Each
  goes to whoever would then have the lowest week's load, among those who are in, have rated the job
  and have no overlapping turn in any week. Earlier proposals count, and ties go by lane order.
- A cover stays when its chore changes lanes, or its job changes its name or time. It ends if the
  coverer becomes the owner, is removed or is no longer in, or if its turn no longer exists.
- Removing a trip ends the covers of its person's own turns that it touched, if they're now in.
- The screen says how many covers a change ended, if any. Past covers end like any others.
- `u` undoes the last move or trade since the board was opened, once, and without asking. Whatever
  else was done since stays done. Putting a chore down in its own lane, or back with Escape, isn't a
  move. `u` does nothing while a chore is being carried.
- `u` says why and changes nothing if a chore that it would send back has been removed, or the person
  who had it has been removed or is no longer home for it by their usual hours. It works again once
  the hours or times fit. A trip doesn't stop it. A chore that has since become unclaimed goes back
  too, and the removal, hours or times that unclaimed it stay as they are.
- An undo brings back each cover that the move or trade ended, unless its turn is gone or now has
  another cover, or its coverer is gone or no longer in. Like a move, it ends the covers of whoever
  becomes the owner. Those are counted on the screen, however many others come back. A cover comes
  back even if the trip that it was chosen for has since been removed.
- A PIN has at least four characters. Anyone can replace one that's forgotten, which erases that
  person's ratings. The ratings screen closes when its cursor hasn't moved for two minutes, which
  counts any time that the program was suspended. Ctrl-Z closes it too, or the form for its PIN.
- The screen is erased before the shell's prompt comes back, so that no rating is left on it.
- No two people have the same name, whatever its case. Chores may, and a trade then gives their
  times.
- A week starts on Monday, by the computer's time zone. Any week's list shows the lanes as they are
  now, with its covers, and starts with the trips that include any of its seven days. The saved list
  has no ratings or loads. Saving it again replaces that week's file.
- One copy of the program can have a folder open at a time. A household that can't be read is left
  alone, and `--sample` never replaces a saved one.
- The saved file has a checksum, and one that doesn't match counts as unreadable. A file from before
  there were checksums still opens, unchecked, and gets one at its next change.
- A board from before there were trips opens with no trips or covers. Earlier versions of the
  program can't open it after its next change.
- A change is saved straight after it's drawn, and before Ctrl-C or Ctrl-Z takes effect.
- If household.dat is replaced or damaged while the board is open, it's left alone, and saving fails
  until it's moved away.
- Quitting checks the file, even if nothing is waiting to be saved. A missing one is saved again, and
  a damaged or different one counts as a failed save. A new board with nothing entered needs no file.
- A save that fails is shown and tried again. Until it works, `q` doesn't quit, but Ctrl-C does.
