# Reviews

## 2027-01-07, at cf3663b
**No bug found.** What was tried, on the built program:
- 2,000 random files, in mixed case, order and spacing, with names that share starts or look like
  commands and keywords. A separate solver agreed on every refusal, and on 19,000 hints, moves and
  undos in the 643 playable ones. Each long hint was typed back, and each export loaded again.
- Odd numbers after `hint`, odd command lines, random text, and the program piped into itself.
- Titles with emoji and invisible marks. Files that were empty, doubled, UTF-16, or cut at each byte.
- `load` and `export` with links, devices, a slow pipe, 255-byte and non-UTF-8 names, and a write
  that fails. No existing file was changed, and no partial one was left.
- 5 million layers: a load took 1 s, and with `hint 50` 2.6 s. A game of 400,000 crossings there,
  ending in a hint of how far to undo, took 14 s. Also a 25 MB story, and 3,000 surprises.
- The stop at 2^56 crossings that README.md names wasn't reached. The worst map that a new search
  found takes about 2^25 to shed a layer. With a million layers its hint took 0.5 s.

For the owner to decide:
- **`hint N` doesn't always give initials,** though the ticket says that it does in any puzzle. In
  the pie puzzle, `hint 5` gives `marsh f mill`. This is the open question in NOTES.md. The ticket's
  `m f m` would be refused if typed, so the departure looks right.
- **`load` waits on a named pipe that nobody writes to.** After `mkfifo p`, `load p` had said nothing
  after 40 s. Stopping the program loses the game in progress. NOTES.md allows pipes on purpose.
- **A comma counts as a space in a command,** which no document says. So `hint 2,` gives two
  crossings and `hint ,` a plain hint, where the ticket refuses "anything else after `hint`". But
  `export,x` writes a file named `,x`.

README.md called it proved that each word of a long hint is read back as its country. In a scratch
copy whose long hints always used initials, and so gave `m f m`, `stet prove` still passed. The
committed program gets this right, but only tests tie the printed hint to words that can be typed.

## 2027-01-07, at 790b72c
**One bug found,** which takes a wrong file name and a very large file.

1. **Loading a file that's larger than the memory crashes the program, and loses the game.**
   - Input, with 24 GB of memory: `truncate -s 32G disk.img`, and then the lines `b`,
     `load disk.img` and `hint`. A player could name a disk image or a video by mistake.
   - Right answer: `Can't load disk.img: REASON.`, and then the hint to go to Cruet. The file is no
     puzzle, and a refused load leaves the game as it was (NOTES.md, rule 10). The same kind of file
     at 1 GB is refused for its line 1, and the game goes on.
   - What it did: it printed `stopped: Memory`, `The program ran out of memory.` and a stack trace,
     and exited at once with 102, which isn't among the codes in NOTES.md. `--load disk.img` does the
     same, where it should exit with 2. So does `load` on a 64 GB file with a short, faulty line 1.

What else was tried, on the built program, where the last review hadn't looked:
- A real terminal: Ctrl-D within a line, arrow keys, a stop and a resume, non-blocking input and
  output, and two idle minutes. Closed, full and broken streams, and 20 odd command lines.
- Paths with `-`, commas, NUL, a final slash, or `..` after a link, and `--load` from a pipe.
- 200 loads of a file that was being replaced, 40 kills around an export, and 30 races of eight
  exports to one name. Each load and each export was whole, and each race had one winner.
- The eight puzzles and 500 surprises with numbers up to 2^63, each exported, loaded and played to
  the end beside its original. Every reply was the same.
- Stories in Russian, Chinese and Hebrew, and titles and stories that look like other lines.
- A search of 90 million maps for a count near 2^56, this time also among the counts that are worked
  out on the way to a hint. None reached 2^26.

For the owner to decide:
- **A story is wrapped by its bytes, and only at spaces.** So a Russian one wraps at about 41
  columns and not 78, and a Chinese one isn't wrapped at all. No text is lost.
- **One count has no comma:** `Delivered, bare, in 1,203 crossings! It can be done in 1201.` And
  `undo 1,000` is refused, though that's how the game writes the number.
