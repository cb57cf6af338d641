# Household Chore Lanes

This is a chore board for a large household, which runs in a terminal. A family seldom agrees on
which jobs are the hard ones, so each person rates them in private. The board finds trades that
leave nobody worse off, arranges stand-ins when someone is away, and saves each week's list for the
kitchen wall.

     Nanamma      735 ■■■      Thatha       600 ■■        Lakshmi     2430 ■■■■■■■■
     Ravi        1170 ■■■■     Padma        840 ■■■       Suresh      1395 ■■■■■
     Ananya       210 ■        Arjun        560 ■■
                                                                           5 more ▶
    ╭ Unclaimed ───────╮╭ Nanamma ─────────╮╭ Thatha ──────────╮╭ ▸ Lakshmi ───────╮
    │2 chores          ││Load 735          ││Load 600          ││Load 2430         │
    │Water tanker      ││Milk and chai     ││Homework help     ││Pack tiffins      │
    │ Tue,Fri 05:30    ││ Daily 06:15      ││ Mon-Fri 20:00    ││ Mon-Sat 07:00    │
    │└ Plan: Book it   ││Cook lunch        ││                  ││└ Plan: Tiffins   │

## The words it uses

- A **chore** is a job, together with any planning and shopping jobs under it. It sits in the
  **lane** of the person who owns it, or in the lane called Unclaimed.
- A person's **load** is the minutes a week of each job in their lane, times their own rating of it,
  from 1 (enjoy it) to 5 (dread it).
- A **turn** is one job on one date, such as cooking this Friday's dinner.
- Everyone has usual hours at home, and may go away on a **trip**. They're **in** for a turn if
  their usual hours include all of it, and their trips include none of it.
- A **cover** gives one turn to someone who doesn't own its chore.

## Try it

Build the program, and open a made-up family in a new folder. Everyone's PIN there is 1234.

    stet build
    tmp/main tmp/demo --sample

1. Press `t` to see the trades. In the first, Lakshmi, Ravi and Suresh each pass one chore on.
2. Press Enter to make it. Their loads fall from 2430, 1170 and 1395 to 1450, 1000 and 870.
3. Press `w` to see this week's list, and `s` to save it.
4. Press `q` to quit.

The list is in that folder, named for its Monday, as in `week-2027-03-01.txt`. Ravi now cooks:

    $ grep -m 1 "Cook dinner" tmp/demo/week-*.txt
      [ ] 19:00  Ravi - Cook dinner (50 min)

## Start your own household

Name a folder, and leave out `--sample`. The program makes the folder, and saves each change there
in household.dat. The same command opens the board again.

    tmp/main ~/chores

1. Press `a` to add a person, and then `h` to give the hours when they're usually home. In that
   grid, `d` marks a whole day, `a` marks an hour away, `c` copies a day to the next, and Enter
   saves.
2. Press `c` to add a chore, which starts in Unclaimed.
3. Press Space to pick it up, Left or Right to carry it to a lane, and Space to put it down.
4. Have each person go to their own lane and press `r`, to choose a PIN and rate every job.
5. Press `t` to look for trades.

## The board

| Key | What it does |
|-|-|
| arrows | Go from lane to lane, and from job to job. |
| `a`, `n`, `X` | Add, rename or remove a person. |
| `h` | Give the hours when this lane's person is home. |
| `o` | List this lane's person's trips. There, `a` adds one and `x` removes one. |
| `c` | Add a chore. `p` and `s` add planning and shopping under it. |
| `e`, `x` | Edit or remove the selected job. |
| `r` | Rate the jobs behind a PIN. |
| Space | Pick a chore up, and put it down in another lane. It skips anyone whose usual hours don't fit. |
| `t` | See helpful trades among two or three people, and make one. If part of a trade is hidden, the screen says so, and Space shows the rest. |
| `u` | Undo the last move or trade. Whatever else was done since stays done. |
| `w` | See the week's list and loads. |
| `?`, `q` | List the keys, or quit. |

A job has `!` if it overlaps another in its lane, or if a turn of it that its owner will do, from
today on, overlaps one that they cover. Selecting it names the other jobs, as far as three rows
allow.

If adding or removing a trip would end covers, the screen first says how many, and only `y` goes
ahead. Escape or `n` keeps the covers, and leaves a new trip's form as it was typed.

## The week's list

If a trip keeps a turn's owner away, the list says `NEEDS COVER`, and the board counts those turns
for this week and next. The week's loads count the turns that each person will really do, and a line
ends with `!` if its person will really do another turn that overlaps it. Trips and covers don't
change the lanes, the loads on the board or the trades that are suggested.

| Key | What it does |
|-|-|
| arrows | Go from turn to turn, and from week to week. |
| Enter | Choose who covers the turn, from everyone who's in. `!` marks someone with an overlapping turn. There, `x` clears the cover, and so does choosing the owner. |
| `f` | Propose cover for the week's turns that have nobody, from today on. Enter accepts it all. |
| `s` | Save the list in the folder. |

## Limits

- The smallest screen is 30 columns by 16 rows. From that size up, all of a trade can be read.
- There's one step of undo, which a restart forgets. `u` says why and moves nothing if a chore that
  it would send back has been removed, or whoever had it has been removed or is no longer home for
  it.
- A PIN keeps the family out of each other's ratings on the screen, but the saved file isn't
  encrypted. Anyone who can divide can work a rating out from a load, at a glance if its lane has
  one job, or else by moving a chore in or out. The trades that are found, their order and the cover
  that `f` proposes depend on ratings too.
- Quitting, Ctrl-C, Ctrl-Z and a plain `kill` erase the screen. On a terminal with no alternate
  screen, the ratings can still be left showing by a crash, or by a signal such as `kill -9` or
  `kill -STOP`.
- household.dat shouldn't be a link, or the board won't open or won't save. The folder may be one.
- If the folder is replaced while the board is open, a second copy of the program is no longer kept
  out.
- Damage to a file from before there were checksums may go unnoticed until it's next saved.

## What is proved

The proofs are about the rules behind the screens, and say nothing of a call that panics.
`stet prove --list-claims` lists them all.

- Every chore is in exactly one lane. Nobody owns a chore, or has it carried to their lane, unless
  their usual hours include all of it.
- A load is exactly as it's defined above, over the jobs that its owner has rated. So is a week's
  load, over the turns that they'll really do.
- Each of a week's turns has exactly one line in its list, which ends with `!` just when it overlaps
  another of its person's turns.
- A turn falls to its coverer, or else to its owner if they're in, or else to nobody. It's offered
  to just those who are in. `f` proposes only turns that have nobody, to people who are in and have
  rated them.
- Adding or removing a trip or a cover changes no owner, and no turn that it doesn't touch. A cover
  ends only if it's cleared, its turn or its coverer is gone, its coverer is no longer in or now the
  owner, or the trip that kept its owner away is removed.
- A change to one person leaves the other people and their ratings alone, and a change to one chore
  leaves the other chores alone. Nothing replaces a PIN without erasing its person's ratings.
- An undo sends back every chore of its move or trade, or changes nothing. Straight after the move
  or trade, it gives back the same people, chores, owners and covers.
- A saved household reads back with the same contents, and a file with a checksum is refused if any
  one byte has changed. Nothing is saved until a folder has been locked, or over a household that
  the program doesn't remember as its own. `q` quits only after a save that wrote the board, found
  it in the file, or found no file for an empty board.

Every trade is checked before it's suggested, and again when it's made. It's proved that a trade
fails that check unless someone's load gets lighter, nobody's gets heavier, and each taker is home
for the chore and has rated it.

The compiler checks that only the ratings screen can read a rating, with an unlocked PIN
(package.stet). That closes the direct ways to a rating, but it's no proof of secrecy.

## What is only tested

`stet test --scripts` runs the tests. Many compare the program with a slow, plain model.

- Each key makes the right change, the board keeps the result, and `u` remembers the right move. An
  edited chore keeps its other jobs and its ratings.
- The screens and the saved list show the right things. That includes the `!` on the board, in a
  trade and beside someone who could cover, and the counts of missed turns and ended covers.
- The search finds each chore's best trade, and `f` skips no turn and chooses the right person.
- A trip ends no cover until `y` is pressed.
- No screen shows anyone else's ratings, a wrong PIN is refused, the ratings close when they're left
  alone, and none is left on the terminal.
- Every change gets saved, in the right folder, through power cuts, kills and a full disk. The
  program tells its own file from another, and keeps a second copy out.
- Damage to more than one byte is noticed, lanes and chores reopen in the same order, and boards
  from earlier versions open.
- Dates are read and written correctly, and fall on the right days of the week.
- The built program copes with 20 people, 120 chores and trips that last until the year 9999.
