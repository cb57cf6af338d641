# Household Chore Lanes

A chore board for a large household, on the terminal. It weighs each job by how its doer feels
about it, finds trades that leave nobody worse off, arranges cover for trips, and saves the week's
list.

     Nanamma      735 ■■■      Thatha       600 ■■        Lakshmi     2430 ■■■■■■■■
     Ravi        1170 ■■■■     Padma        840 ■■■       Suresh      1395 ■■■■■
     Ananya       210 ■        Arjun        560 ■■
                                                                           5 more ▶
    ╭ Unclaimed ───────╮╭ Nanamma ─────────╮╭ Thatha ──────────╮╭ ▸ Lakshmi ───────╮
    │2 chores          ││Load 735          ││Load 600          ││Load 2430         │
    │Water tanker      ││Milk and chai     ││Homework help     ││Pack tiffins      │
    │ Tue,Fri 05:30    ││ Daily 06:15      ││ Mon-Fri 20:00    ││ Mon-Sat 07:00    │
    │└ Plan: Book it   ││Cook lunch        ││                  ││└ Plan: Tiffins   │

## Running it

    stet build
    tmp/main tmp/demo --sample    # a made-up family, in which everyone's PIN is 1234
    tmp/main ~/chores             # your own, saved in that folder as it changes

The smallest screen is 30 columns by 16 rows. From that size up, all of a trade can be read before
it's made.

| Key | What it does |
|-|-|
| arrows | Go from lane to lane, and from job to job. |
| `a`, `n`, `X` | Add, rename or remove a person. |
| `h` | Give the hours when this lane's person is home. |
| `o` | List this lane's person's trips. There, `a` adds one and `x` removes one. |
| `c` | Add a chore. `p` and `s` add planning and shopping under it. |
| `e`, `x` | Edit or remove the selected job. |
| `r` | Rate the jobs behind a PIN, from 1 (enjoy it) to 5 (dread it). |
| Space | Pick a chore up, and put it down in another lane. It skips anyone whose usual hours don't fit, and says how many turns a trip would make its taker miss. |
| `t` | See helpful trades among two or three people, and make one. If part of the selected trade is hidden, the screen says so, and Space shows the rest. |
| `u` | Undo the last move or trade, and bring back the covers that it ended. There's one step, which a restart forgets. Whatever else was done since stays done. |
| `w` | See the week's list and loads. There, `s` saves the list in the folder, as in `week-2027-01-04.txt`. |
| `?`, `q` | List the keys, or quit. |

A person's load is the minutes a week of each job in their lane, times their own rating of it.

If a chore that `u` would send back has been removed, or whoever had it has been removed or is no
longer home for it, `u` says so and moves nothing.

A *turn* is one job on one date. If a trip keeps its owner from any of it, the week's list says
`NEEDS COVER`, and the board counts those for this week and next. On the week's screen:

| Key | What it does |
|-|-|
| arrows | Go from turn to turn, and from week to week. |
| Enter | Choose who covers the turn, from everyone who's in. `!` marks an overlapping turn. There, `x` clears the cover, and so does choosing the owner. |
| `f` | Propose cover for the week's turns that have nobody, from today on. Enter accepts it all. |

If adding or removing a trip would end covers, the screen first says how many, and only `y` goes
ahead. Escape or `n` keeps the covers, and leaves a new trip's form as it was typed.

A line of the week's list ends with `!` if its person will really do another turn that overlaps it.
On the board, a job has `!` if it overlaps another in its lane, or if a turn of it that its owner
will do, from today on, overlaps one that they cover. Selecting it names the other jobs,
as far as three rows allow.

The week's loads count the turns that each person will really do. Trips and covers don't change the
lanes, the loads on the board or the trades that are suggested.

A PIN keeps the family out of each other's ratings on the screen. The saved file isn't encrypted,
and anyone who can divide can work a rating out from a load: at a glance if its lane has one job,
or else by moving a chore in or out.

Quitting, Ctrl-C, Ctrl-Z and a plain `kill` erase the screen, and seeing the ratings again needs the
PIN. On a terminal with no alternate screen, `kill -9` can still leave them showing. So can a crash,
or another signal from outside that ends or stops the program at once, such as `kill -STOP`.

## How sure it is

**Proved**

These proofs are about the household's rules, and stop short of the screens. It's only tested that
a key asks for the right change, that the board keeps the result, and that the screens and the saved
list show what was worked out. The proofs say nothing of a call that panics.

*Lanes and loads*
- Everyone has a lane. Every chore is listed once: in its owner's lane, or in Unclaimed if it has no
  owner.
- Nobody ever owns a chore unless their usual hours include every minute of it, with its planning
  and shopping. Anyone whose hours do can be given it. Left and right never carry a chore to someone
  whose hours don't.
- A load is exactly the sum above, over the jobs that its owner has rated. It's flagged just when
  that leaves a job out. A week's load is the same, over the turns that they'll really do.

*Turns and cover.* Someone is *in* for a turn if their usual hours include all of it, and their trips
include none of it.
- A turn falls to its coverer, or else to its owner if they're in, or else to nobody. Whoever it
  falls to is in. It's offered to just those who are in, in lane order.
- Each of a week's turns has exactly one line in its list. That line ends with ` !` just when the
  turn's person will do another that shares a minute with it, in any week. What else it says is only
  tested.
- Adding or removing a trip, or a cover, changes no owner, and no turn that it doesn't touch.
- A cover ends when its turn is gone, or its coverer is gone, no longer in or now the owner. Removing
  a trip ends the covers of its person's own turns that it touched, if they're now in. Otherwise a
  cover stays until it's cleared or replaced.
- Cover is proposed only for a turn that has nobody, from today on, and only to someone who's in and
  has rated it. It's only tested that no such turn is skipped, that the right person is chosen, and
  that they have no other turn then.

*Undo.* It's only tested that the board remembers the right move or trade and the covers that it
ended, even if a job is removed later.
- An undo sends back every chore of its move or trade, or changes nothing. It's refused just when one
  of those chores is gone, or whoever had it is gone or no longer home for it. It changes no other
  owner, and no person, job or rating.
- A cover that the move or trade ended comes back, unless its turn is gone or has another cover, or
  its coverer is gone, no longer in or now the owner.
- Straight after a move or a trade, an undo works, and gives back the same people, chores, owners and
  covers. The lanes, loads and lists are made from those.

*Other changes*
- Each change to the household leaves the other people, chores, owners and ratings alone. A new name
  or new hours keep the PIN. New hours, a new time or a removal unclaim just the chores that they
  have to.
- When you edit a job, or add planning or shopping, the other chores are left alone. It's only tested
  that this chore keeps its other jobs and its ratings.
- No change can replace or drop a person's PIN without erasing their ratings.

*Saving*
- A saved household reads back as the same household. The order of its lanes and chores is only
  tested.
- If any one byte of the file is changed, the file is refused. A file from before there were
  checksums has no such protection until it's next saved.
- Nothing is saved until a folder has been locked. A save first reads the file, and replaces it only
  if it's missing or holds a household that the program remembers as its own. It's only tested that
  every change gets saved, that the right folder stays locked, and that the right households are
  remembered. If the folder is replaced while the board is open, the lock no longer keeps a second
  copy out.
- `q` quits only if the last save succeeded. A save succeeds only if it wrote the board, found it in
  the file, or found no file for a board with nothing entered. It's only tested that `q` makes that
  save itself, in the right folder, and then quits, and that Ctrl-C saves a missing file.

**Checked on every trade,** before it's suggested and again when it's made: it's among two or three
people, someone's load on the board gets lighter, nobody's gets heavier, each taker's usual hours fit
the chore, both sides have rated it, and no other chore, owner or person changes. It's proved that no
suggestion skips this check, and that a trade which breaks any of those rules fails it. It's only
tested that the helpful trades pass.

**Checked by the compiler** (package.stet): only the ratings screen can read a rating, with an
unlocked PIN. No screen can ask what a chore or a turn weighs to someone, and only the board and the
week's screen can ask for a load. That closes the direct ways to a rating, but it's no proof of
secrecy.

**Only tested**
- That nobody is shown another's ratings. Households of up to 20 people that differ only in those
  look the same in every lane and dialog, as long as their loads agree. A suggested trade looks the
  same however much it gains, but which trades are found, and their order, does depend on ratings.
  So does the cover that `f` proposes.
- That a PIN matches nothing else, and that the ratings screen closes when it's left alone, even
  while the program is suspended.
- That no rating is left on the terminal when the prompt comes back.
- That the search finds each chore's best trade, which is compared with trying every way to share
  out six chores, with their planning and shopping, among four people.
- That each form, and `u` after any other changes, changes what it says and nothing more, which is
  compared with a plain model.
- That a trip ends no cover until it has said how many and `y` is pressed, by the same model.
- What the screens and the week's list show, including how many covers ended.
- The names on the week's list, the board's count, the `!` on the board, in a trade and beside
  someone who could cover, who `f` chooses and how many turns a taker would miss, which are compared
  with models that go minute by minute.
- That every word of a trade can be read, on screens from 30 by 16 up.
- Reading and writing dates, and which day of the week each is.
- That boards from earlier versions open with no trips or covers, and give the same list.
- That damage to more than one byte is noticed, such as a file that's cut short.
- Saving through power cuts, kills, Ctrl-Z, a closed terminal and a full disk, and keeping a second
  copy out.
- The built program, with 20 people, 120 chores and trips that last until the year 9999.
