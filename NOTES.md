# Notes

## Open questions
SPEC.md is a short brief. These are the readings that were chosen.
- **Where do maps come from?** They are built in. The program reads no files and saves nothing.
- **Does a border work both ways?** No. The way back, if there is one, is another border with a
  rule of its own.
- **Can a border that swaps paper for felt be crossed in anything else?** No. Like the border that
  takes off burlap, it admits only the wrapper that it names, and so it refuses a bare gift.
- **Should `map` have a row for a country with no way out?** It has none, so nothing is starred when
  the parcel is in one, as after `c a b c d e` in puzzle 2. The heading still names the country. The
  alternative is a row such as `* Etui  (no way out)` on the maps of puzzles 2 and 3.

## Rules that must always hold
1. Wrappers come off in exactly the reverse of the order they went on. A border looks at the
   outermost layer alone, and never disturbs what's under it.
2. My gift counts as delivered when it's at the right address with no layers left, and only then.
3. If I follow the hints from wherever my parcel is now, it's delivered, in as few crossings as
   possible, however deeply it's wrapped.
4. I'm told that no delivery exists only when none does, however long the detour would be.
5. A refused crossing changes nothing, and undo gives me back exactly the parcel that I had.
6. Every puzzle that I'm offered can be solved.
7. The layers that I'm shown at each stop are the ones on my parcel, in their order.

## Other rules
- A wrapped parcel may pass through its address. A bare arrival ends the trip, though it can still
  be undone.
- A route on one line stops at the first refusal, and keeps the crossings before it. A line with a
  word that can't be read does nothing, and the reply says why. A command has to begin its line.
- Names and commands may be in any case, and any start of a country's name will do.
- A stop shows the outermost 24 layers and counts the rest. `layers` shows them all.
- Undoing more crossings than were made is refused. Undone crossings don't count toward the total,
  and hints are free.
- Of two equally short deliveries, a hint picks the neighbor that's first in the alphabet.
- A surprise has seven countries and takes 12 to 30 crossings. `surprise N` always gives the same
  puzzle for the same N, in every build. `next` gives a random one after the last puzzle, or after a
  surprise.
- `map` names the country where the parcel is now, and stars its row if it has one.
- The game exits with 0 at `quit` or the end of its input, 1 if the input can't be read, 2 for a
  wrong command line, 101 if its output can't be written, and 141 if its output pipe is closed.
