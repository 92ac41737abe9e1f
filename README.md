# Wrapped at Every Border

A route puzzle for the terminal. You're mailing a present across fussy little countries, whose
borders add, take off or swap the parcel's outermost wrapper. It has to reach its address with
nothing left around it. There are eight numbered puzzles, any number of made-up ones, and those
that you write yourself.

    stet build
    tmp/main                  # starts at the first puzzle
    tmp/main 5                # starts at the fifth
    tmp/main --load pie.txt   # starts at the puzzle in that file

Type a country's name or initial to cross into it, or several on one line. `hint` gives the next
crossing of a shortest delivery, or says that none exists and how far to `undo`. `map` lists the
borders, `surprise` makes up a puzzle, and `help` has the rest. In the first puzzle, `b c d` prints:

    The border into Bobbin adds oilcloth.
        oilcloth > GIFT (1 layer)
    The border into Cruet waves it through.
        oilcloth > GIFT (1 layer)
    The border into Doily takes off oilcloth.
        GIFT (bare)
    Delivered, bare, in 3 crossings! Nobody could do it in fewer.
    Type "next" for another parcel.

`hint N`, or `h N`, gives the next N crossings, from 1 to 50, or all of them if fewer are left. They
are the ones that plain hints would give in turn. At the start of the first puzzle, `hint 2` prints:

    Hint: the shortest delivery from here takes 3 crossings. Type this next:
        b c

In a loaded puzzle, a country whose initial is shared, is a command or is another country's name is
given by its whole name, so that the line can still be typed. For the pie below, it's
`marsh f mill`.

A number after `undo`, `hint`, `play` or `surprise` may have commas just where the game would put
them in a count, so `undo 1,000` is read and `undo 1,00` is refused. Apart from that, and from
`load` and `export` below, a comma counts as a space, so `hint 2,` is `hint 2`.

Hints don't search through parcels, so they need no limit on depth, and finding the next crossing
takes time in step with the number of layers. Finding the next 50 takes about twice as long.
src/guide.stet explains how, and src/guide_proof.stet why it's right. Finding how far to undo repeats
that work for a few earlier stops: about 20 of them after a million crossings.

## Puzzles of your own
A puzzle file has lines like these, in any order:

    title: A Pie for the Miller
    story: The ford is deep.
    from: Market
    to: Mill
    layers: tin straw
    Ford -> Ford adds straw
    Ford -> Mill takes off straw
    Market -> Marsh swaps tin for wax
    Marsh -> Ford takes off wax
    Mill -> Market waves it through

`story` and `layers` (outermost first, any number) are optional. Blank lines, lines beginning `#`,
extra spaces and Windows line ends are ignored. There may be 10 countries and 4 wrappers, and one
border from any country to any other, or to itself. Names have 1 to 20 letters, A to Z, match in any
case, and are shown as first spelled. A country can't have a command's name, such as `Help` or `M`.

Each line of a story is shown with as many words as fit in 78 columns on a terminal, where a Chinese
character takes two and a combining accent none. Lines break only at spaces, so a wider word gets a
line to itself.

- `load FILE` checks the puzzle and starts it. FILE is the rest of the line. To go to a country,
  type its whole name, or a start that only it has. Command words always win, so `m` is still `map`.
- FILE may be a pipe, and `load` then waits for its writer.
- A comma straight after `load` or `export` refuses the line. After a space, commas are part of
  FILE, so `export ,c` writes `,c`.
- A refused load leaves your game as it was, and gives the first of these reasons that applies: the
  file can't be read, it's too large, a line is faulty (it names the first), `title`, `from` or `to`
  is missing, the gift is already delivered, or no bare delivery exists. With `--load`, that goes to
  standard error, and the exit code is 2. `--load` can't accompany a puzzle number.
- Too large means more than 50,000,000 bytes, whatever they hold. A pipe is refused as soon as it
  has given more than that. If no other reason applies, a puzzle whose export would be too large is
  refused in the same words, so that every export can be loaded again.
- `export` prints the current puzzle as it began, in that form, whether it's numbered, a surprise or
  loaded. `export FILE` writes it to a new file, and refuses a name that's taken.

## What's proved
Where a rule says that no delivery exists, the proof covers routes of up to 2^56 crossings.

For any map and any layers:
- A map has just the borders that were listed for it. A puzzle keeps the map and parcel it's made from.
- A border looks at and changes only the outermost layer, so wrappers come off in reverse order.
- Until the gift is delivered, a crossing is allowed just when there's a border that admits the
  parcel. A gift counts as delivered just when it's at its address with no layers.
- Every puzzle can be solved in its number of crossings, and no fewer. A surprise takes 12 to 30,
  which is checked on every draw.

For every command, once its line has been read (`Game.respond` in src/game.stet):
- A trip begins at its puzzle's start. `play`, `next` and `surprise` begin the right puzzle afresh.
  A surprise that the game picks has a number from 1 to 99,999.
- A route is followed up to its first refused crossing, and no further.
- These leave your game as it was: a refused crossing, a hint of any length, any other question,
  undoing more crossings than were made, an unknown puzzle number, a refused load and any export.
- `undo N` gives back exactly the parcel of N crossings ago, and `restart` the one that was posted.
- A hint names a crossing that's allowed and begins a shortest delivery, and gives its length. A tie
  goes to the neighbor that's first in the alphabet, ignoring case. After you follow it, the next
  hint's count is one less, down to the delivery.
- `hint N` gives that same length, and the next N crossings, or all that are left. Each is the one
  that a plain hint has to name at its stop, so a longer hint begins with those of a shorter one.
  Each is written as its country's initial or whole name. That the hint uses the right one of the
  two, so that typing it takes you there, is only tested.
- A hint of any length says that no delivery exists just when none does. The `undo N` that it then
  suggests goes back to the last stop that had one.
- The parcel's own layers are drawn, from the outside in: all of them for `layers`, and otherwise
  the outermost 24 and a count of the rest. That's so for `look`, for each stop on a route in turn,
  and after an undo, a restart or a new puzzle. These proofs ignore spaces and line breaks.
- A load that's accepted starts the puzzle that was made from that file, and draws its parcel.
- An export is made from the puzzle as it began, however far you've played. Its text is only tested.
- The game is given the command that was just read, and its reply is printed.

For puzzle files, once a line has been split into its parts (src/draft.stet):
- An accepted `from`, `to`, `layers` or border line is taken in as it's written, with its names in
  any case and its layers from the outside in. Nothing that an earlier line gave is changed or lost.
- The puzzle has the start, address, layers and borders that were taken in, and no other borders.
- If every line is accepted and nothing is missing, the puzzle is refused only when the gift is
  already delivered or no bare delivery exists, and always then. That every good line is accepted is
  only tested.
- The program's only way to write a file is `io.save_new`, which needs the name to be free.

For the size of a file:
- The program's only way to read a file by its name is `io.read`, with a limit of 50,000,000 bytes
  at most. That a file within the limit then fits in memory is only tested.
- A loaded puzzle's export is within that limit too, which is checked on every load.

## What's only tested or checked
- Tested: turning a whole line into a command, the reason given when it can't be read, passing every
  command on to the game once, and the exit codes 0, 1 and 2.
- Tested: that counts are written with commas and can be typed that way, and that the example in
  each complaint can be typed, in random puzzles.
- Tested: that typing a long hint's whole line does just what following plain hints does, in
  numbered puzzles, surprises and random files. The built program gives `hint 50` for a million
  layers and 100 borders (test/long_hint.sh).
- Tested: the rest of each reply, such as the list of exits, the reason for a refusal, a puzzle's
  stated length and the congratulations. `map` is proved to be given the parcel's map and country,
  but drawing them is only tested. A model player, who knows only the printed map, checks those
  replies in random games (src/player.tests).
- Tested: splitting a file into lines and words and taking in each one, the title and the story,
  which spelling is shown, and which lines are faulty and why. A model author types random files
  carelessly, and solves them by a plain search (src/author.tests).
- Tested: where a story's lines break, on random stories in several scripts.
- Tested: the text of an export, that loading it gives the same map, parcel and hints, that an
  existing file is left alone even when two games export at once, and `--load`. The built program
  loads and exports a million layers (test/files.sh).
- Tested: that a file, a pipe or an export is too large from 50,000,001 bytes and no sooner, and
  where that comes among the reasons. The built program refuses a 32 GB file (test/huge.py).
- Tested: that random surprises vary, and that a surprise has seven countries and is the same from
  one build to the next. 200 numbers are compared with what they've always given (test/surprises.py).
- Tested: that working out hints and making up a puzzle come to an end. Hints are also compared with
  a plain search on random maps, and the built program is played with 300,000 layers.
- Checked as it runs: indexes and sums, that no border is listed twice, and that the countries have
  names and are in the order of the alphabet. A count of crossings above 2^56 would stop the
  program. The worst map that a search found takes about 2^27 to shed one layer.
