# Notes

## Open questions
- **How private can a rating be, when every load is on show?** Someone who moves one chore and
  watches a load change can work out a rating. The spec asks for both, so loads are exact, and no
  shared screen or list shows a rating itself.
- **Can the planning or shopping have a different owner from its chore?** Taken as no. It has its
  own time and its own rating, but it moves with its chore, so that the unseen work is never left
  behind with the last owner.

## Rules that must always hold
1. Every chore is in exactly one lane: its one owner's, or Unclaimed.
2. Nobody is offered a job, or left holding one, at an hour when they're away.
3. A suggested trade makes someone's load lighter and nobody's heavier, by their own ratings.
4. My load goes by my ratings and nobody else's, and it counts the planning and shopping.
5. Nobody else is shown my ratings.
6. What the family has saved isn't lost or written over, whatever goes wrong.
