# Notes

## Open questions
- **Should `help` name one of a loaded puzzle's countries too?** Its lines `Bobbin, or b` and `b c d`
  are the same in every puzzle, though a loaded one may have no Bobbin. The ticket only names the
  example for `go`, so they stay.

## Rules that must always hold
1. Wrappers come off in exactly the reverse of the order they went on. A border looks at the
   outermost layer alone, and never disturbs what's under it.
2. My gift counts as delivered when it's at the right address with no layers left, and only then.
3. If I follow the hints from wherever my parcel is now, it's delivered, in as few crossings as
   possible, however deeply it's wrapped.
4. I'm told that no delivery exists only when none does, however long the detour would be.
5. A refused crossing changes nothing, and undo gives me back exactly the parcel that I had.
6. Every puzzle that I'm offered can be solved.
7. The layers that I'm shown at each stop are the ones on my parcel, in their order.
8. The puzzle that I play is exactly the one in the file, and loading an export gives the same map,
   parcel and hints.
9. A well-formed puzzle is refused as impossible only if no bare delivery exists, however long.
   Otherwise its hints lead to a shortest one.
10. A refused load, or any export, leaves my game as it was, and no existing file is ever changed.
11. Asking for a hint of any length leaves my game as it was.
12. From the same stop, a longer hint begins with the crossings of a shorter one.
13. However large the file that I name, `load` starts its puzzle or says why not.
14. Every export can be loaded again.
15. Wherever I may type a number, I may type it as the game writes a count.

## Other rules
- Borders go one way. A swap admits only the wrapper that it names, and so it refuses a bare gift.
- A wrapped parcel may pass through its address. A bare arrival ends the trip, though it can still
  be undone.
- A route on one line stops at the first refusal, and keeps the crossings before it. A line with a
  word that can't be read does nothing, and the reply says why. A command has to begin its line.
- Names and commands may be in any case. A command word always wins, then a country's whole name,
  then a start that only one name has. A shared start refuses the line, and lists every match.
- In a loaded puzzle only its own countries can be named. In any other, all ten built-in ones can.
- `go` alone gives an example: a loaded puzzle's first country in the alphabet, spelled as on its
  map, and Bobbin in any other puzzle.
- A stop shows the outermost 24 layers and counts the rest. `layers` shows them all.
- Undoing more crossings than were made is refused. Undone crossings don't count toward the total,
  and hints are free.
- Of two equally short deliveries, a hint picks the neighbor that's first in the alphabet. Maps and
  exits are in that order too, and it ignores case.
- `hint N` gives the crossings that plain hints would give one after another, on a line that's never
  wrapped. Its N may have a plus sign or leading zeros, as that of `undo` may.
- `hint N` gives a country's whole name, in lower case, where its initial wouldn't do: where that's
  shared, is a command, or is another country's whole name.
- A number with commas may have a plus sign, but no leading zero: `+1,000` is read, and `01,000`
  isn't.
- Counts are written with commas. A surprise's heading, the `undo N` that a hint suggests and the
  number of a faulty line have none.
- A surprise has seven countries and takes 12 to 30 crossings. `surprise N` always gives the same
  puzzle for the same N, in every build. `next` gives a random one after the last puzzle, a
  surprise or a loaded puzzle.
- `map` names the country where the parcel is now, and stars its row. A country with no way out has
  no row.
- In a puzzle file, `->` needs a space on each side, and a colon needs none. An empty `story:` or
  `layers:` is allowed, and counts as given. A wrapper may share its name with a country or a command.
- Each run of spaces in a title or a story becomes one. A tab or a mark that changes the direction of
  text is a control character there, and anywhere else a tab is a space.
- A line of a puzzle file that isn't UTF-8 is faulty, unless it's a comment.
- `load` and `export` are command words, so no country can have those names.
- A line with several faults is refused for its leftmost.
- FILE may be any path, and `~` in it isn't expanded. A pipe can be loaded, but a folder or a device
  "can't be read", whatever its size. To `export`, a folder or a link "already exists", even a link
  that leads nowhere.
- An export's size is that of the file that `export FILE` writes, with its last line's end.
- The game exits with 0 at `quit` or the end of its input, 1 if the input can't be read, 2 for a
  wrong command line or a refused `--load`, 101 if its output can't be written, and 141 if its output
  pipe is closed.
