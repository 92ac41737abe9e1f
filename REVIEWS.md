# Reviews

## 2027-01-07, at cf3663b
**No bug found.** What was tried, on the built program:
- 2,000 random files, in mixed case, order and spacing, with names that share starts or look like
  commands and keywords. A separate solver agreed on every refusal, and on 19,000 hints, moves and
  undos in the 643 playable ones. Each long hint was typed back, and each export loaded again.
- Odd numbers after `hint`, odd command lines, random text, and the program piped into itself.
- Titles with emoji and invisible marks. Files that were empty, doubled, UTF-16, or cut at each byte.
- `load` and `export` with links, devices, a slow pipe, 255-byte and non-UTF-8 names, and a write
  that fails. No existing file was changed, and no partial one was left.
- 5 million layers: a load took 1 s, and with `hint 50` 2.6 s. A game of 400,000 crossings there,
  ending in a hint of how far to undo, took 14 s. Also a 25 MB story, and 3,000 surprises.
- The stop at 2^56 crossings that README.md names wasn't reached. The worst map that a new search
  found takes about 2^25 to shed a layer. With a million layers its hint took 0.5 s.

For the owner to decide:
- **`hint N` doesn't always give initials,** though the ticket says that it does in any puzzle. In
  the pie puzzle, `hint 5` gives `marsh f mill`. This is the open question in NOTES.md. The ticket's
  `m f m` would be refused if typed, so the departure looks right.
- **`load` waits on a named pipe that nobody writes to.** After `mkfifo p`, `load p` had said nothing
  after 40 s. Stopping the program loses the game in progress. NOTES.md allows pipes on purpose.
- **A comma counts as a space in a command,** which no document says. So `hint 2,` gives two
  crossings and `hint ,` a plain hint, where the ticket refuses "anything else after `hint`". But
  `export,x` writes a file named `,x`.

README.md called it proved that each word of a long hint is read back as its country. In a scratch
copy whose long hints always used initials, and so gave `m f m`, `stet prove` still passed. The
committed program gets this right, but only tests tie the printed hint to words that can be typed.
