# Notes

## Open questions
- **How private can a rating be, when every load is on show?** Not very. In the sample, Ananya has
  one job of 105 minutes a week and a load of 210, so she rated it 2. Anyone can learn any other
  rating with no PIN, by moving a chore into a lane or changing a job's length, and then undoing
  that. The suggested trades give hints too: "no change" means that what someone gives and takes
  weigh the same to them. The spec asks for both, so loads are exact, and no shared screen or list
  shows a rating itself. The alternative is to show a load only behind its owner's PIN.
- **Should it take someone's PIN to act for them?** Taken as no. Anyone at the keyboard can give them
  a chore, change their hours, make their trade or remove them, or replace their PIN and rate in
  their name. There's no undo. Asking for the PIN would need another way to recover a lost one.
- **Is a trade of four or more chores wanted?** Taken as no, since the spec limits only the people
  and a small trade is easier to agree on. So three small chores for a large one is never suggested.
- **Should a file from before there were checksums get one as soon as it's opened?** Taken as no, so
  that looking at a board doesn't shut the earlier version out of it. But until its next change,
  about one flipped bit in four opens as a different household.
- **Can the planning or shopping have a different owner from its chore?** Taken as no. It has its
  own time and its own rating, but it moves with its chore, so that the unseen work is never left
  behind with the last owner.
- **May one person have two jobs at the same time?** Taken as yes, since some go together, like
  laundry and cooking. The board and the suggested trades mark an overlap with `!`.

## Rules that must always hold
1. Every chore is in exactly one lane: its one owner's, or Unclaimed.
2. Nobody is offered a job, or left holding one, at an hour when they're away.
3. A suggested trade makes someone's load lighter and nobody's heavier, by their own ratings.
4. My load goes by my ratings and nobody else's, and it counts the planning and shopping.
5. Nobody else is shown my ratings, though they can work them out, as the first question says.
6. The saved board isn't lost to a crash, a full disk or a second copy of the program.
7. A change touches only what it's about. It never costs anyone else their hours, PIN or ratings.
8. A saved board that's damaged is reported and left alone, and never opened as a different one. Files
   from before there were checksums are the exception.

## Other rules
- Every job has days, a start and a length of up to a day. It may run past midnight, and from Sunday
  into Monday.
- Hours at home are whole hours, and the same every week. They aren't private, and need no PIN. A
  new person is away until they give theirs.
- A chore becomes unclaimed if its owner is removed, or if a change of hours or times would leave
  them away for any of it. The screen says so.
- No rating is guessed. A load that leaves out an unrated job ends in `+?`, and a chore is traded
  only between people who have rated all of it. It can still be moved by hand.
- A suggested trade moves two or three chores, and never an unclaimed one. The list has each chore's
  best trade, by the total that it takes off the loads, with the best first.
- A trade says whose load gets lighter, but not by how much. Anyone at the keyboard can make it.
- A PIN has at least four characters. Anyone can replace one that's forgotten, which erases that
  person's ratings. The ratings screen closes when its cursor hasn't moved for two minutes, which
  counts any time that the program was suspended.
- No two people have the same name, whatever its case. Chores may, and a trade then gives their
  times.
- A week starts on Monday, by the computer's time zone. Any week's list shows the lanes as they are
  now, with no ratings or loads. Saving it again replaces that week's file.
- One copy of the program can have a folder open at a time. A household that can't be read is left
  alone, and `--sample` never replaces a saved one.
- The saved file has a checksum, and one that doesn't match counts as unreadable. A file from before
  there were checksums still opens, unchecked, and gets one at its next change. That earlier version
  of the program can't open it after that.
- A change is saved straight after it's drawn, and before Ctrl-C or Ctrl-Z takes effect.
- If household.dat is replaced or damaged while the board is open, it's left alone, and saving fails
  until it's moved away.
- A save that fails is shown and tried again. Until it works, `q` doesn't quit, but Ctrl-C does.
