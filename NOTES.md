# Notes

## Rules that must always hold
1. Wrappers come off in exactly the reverse of the order they went on. A border looks at the
   outermost layer alone, and never disturbs what's under it.
2. My gift counts as delivered when it's at the right address with no layers left, and only then.
3. If a bare delivery exists from where my parcel is, following the hints makes it in as few
   crossings as possible, however long the detour or deep the wrapping. A hint says that none
   exists, or a well-formed puzzle is refused as impossible, only when none does.
4. From the same stop, a longer hint begins with the crossings of a shorter one.
5. A refused crossing, a refused load, a hint of any length and any export leave my game as it was.
   Undo gives me back exactly the parcel that I had, and no existing file is ever changed.
6. Every puzzle that I'm offered can be solved.
7. The layers that I'm shown at each stop are the ones on my parcel, in their order.
8. The puzzle that I play is exactly the one in the file. Every export can be loaded again, and
   gives the same map, parcel and hints.
9. However large the file that I name, `load` starts its puzzle or says why not.
10. Wherever I may type a number, I may type it as the game writes a count.

## Other rules
Playing:
- A wrapped parcel may pass through its address. A bare arrival ends the trip, though it can still
  be undone.
- A stop shows the outermost 24 layers and counts the rest. `layers` shows them all.
- Undoing more crossings than were made is refused. Undone crossings don't count toward the total,
  and hints are free.
- Maps and exits are in the order of the alphabet. That order ignores case, as does a hint's tie.
- The line that `hint N` gives is in lower case, and is never wrapped.
- `map` names the country where the parcel is now, and stars its row. A country with no way out has
  no row.
- `next` gives a random surprise after the last puzzle, a surprise or a loaded puzzle. A surprise
  that the game picks has a number from 1 to 99,999.
- `help` is the same in every puzzle, so it names Bobbin even where there's none.

Typing:
- A typed line has no limit on its length.
- A line with a word that can't be read does nothing, and the reply says why. A command has to begin
  its line.
- Names and commands may be in any case. A country's whole name wins over the start of a longer one.
  A shared start refuses the line, and lists every match.
- In a loaded puzzle only its own countries can be named. In any other, all ten built-in ones can.
- `go` alone gives an example: a loaded puzzle's first country in the alphabet, spelled as on its
  map, and Bobbin in any other puzzle.
- A number may have a plus sign. It may have leading zeros or commas, but not both: `+01` and
  `+1,000` are read, and `01,000` isn't.
- Counts are written with commas. A surprise's heading, the `undo N` that a hint suggests and the
  number of a faulty line have none.

Puzzle files:
- `->` needs a space on each side, and a colon needs none. An empty `story:` or `layers:` is
  allowed, and counts as given. A wrapper may share its name with a country or a command.
- Each run of spaces in a title or a story becomes one. A tab or a mark that changes the direction
  of text is a control character there, and anywhere else a tab is a space.
- A line that isn't UTF-8 is faulty, unless it's a comment.
- A line with several faults is refused for its leftmost.
- FILE may be any path, and `~` in it isn't expanded. A folder or a device "can't be read", whatever
  its size. To `export`, a folder or a link "already exists", even a link that leads nowhere.
- An export's size is that of the file that `export FILE` writes, with its last line's end.

Leaving:
- The game exits with 0 at `quit` or the end of its input, 1 if the input can't be read, 2 for a
  wrong command line or a refused `--load`, 101 if its output can't be written, and 141 if its
  output pipe is closed.
