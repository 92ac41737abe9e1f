# Wrapped at Every Border

This is a route puzzle for the terminal. You're mailing a present across fussy little countries,
whose borders add, take off or swap the parcel's outermost wrapper. It has to reach its address with
nothing left around it. There are eight numbered puzzles and any number of made-up ones, and you can
write your own.

## Playing a puzzle
Build the game, and start it:

    stet build
    tmp/main

It opens at the first puzzle, and `tmp/main 5` would open at the fifth. After a short story, it
shows the map and your parcel:

    Borders go one way. The parcel is in Ambry, and its address is Doily.
    * Ambry   -> Bobbin  adds oilcloth
      Bobbin  -> Cruet   waves it through
              -> Doily   waves it through
      Cruet   -> Doily   takes off oilcloth
      Doily   -> Bobbin  waves it through

    The parcel is in Ambry:
        GIFT (bare)
    From Ambry, bound for Doily:
      Bobbin  adds oilcloth

A border that takes off or swaps a wrapper admits the parcel only if that wrapper is outermost. Here
the only way out of Ambry adds oilcloth, and only the border from Cruet takes it off again.

If you're stuck, `hint` names the next crossing of a shortest delivery, or says that none exists and
how far to `undo`. `hint N` gives the next N crossings, from 1 to 50, or all of them if fewer are
left. They are the ones that plain hints would give in turn. Here `hint 2` prints:

    Hint: the shortest delivery from here takes 3 crossings. Type this next:
        b c

To cross into a country, type its name or its initial. You can put several on one line, so `b c d`
delivers this gift:

    The border into Bobbin adds oilcloth.
        oilcloth > GIFT (1 layer)
    The border into Cruet waves it through.
        oilcloth > GIFT (1 layer)
    The border into Doily takes off oilcloth.
        GIFT (bare)
    Delivered, bare, in 3 crossings! Nobody could do it in fewer.
    Type "next" for another parcel.

`undo` takes back a crossing, `map` shows the borders again, and `surprise` makes up a puzzle.
`surprise N` always gives the same one for the same N, so you can pass it on. `help` lists every
command, and `quit` leaves the game.

## Puzzles of your own
Save these lines as pie.txt:

    title: A Pie for the Miller
    story: The ford is deep.
    from: Market
    to: Mill
    layers: tin straw
    Ford -> Ford adds straw
    Ford -> Mill takes off straw
    Market -> Marsh swaps tin for wax
    Marsh -> Ford takes off wax
    Mill -> Market waves it through

Then type `load pie.txt` in the game, or start there:

    tmp/main --load pie.txt

To go to a country, type its whole name, or a start that only it has. Command words always win, so
`m` is still `map`. A long hint gives a country's whole name if its initial is shared, is a command
or is another country's name. For the pie, `hint 3` gives `marsh f mill`.

`export` prints the current puzzle as it began, in that same form, whether it's numbered, a surprise
or loaded. `export FILE` writes it to a new file, and refuses a name that's taken.

### What a file may hold
The lines may come in any order. `story` is optional, and so is `layers`, which lists any number of
wrappers, outermost first. Blank lines, lines that begin with `#`, extra spaces and Windows line
ends are ignored.

There may be 10 countries and 4 wrappers, and one border from any country to any other, or to
itself. Names have 1 to 20 letters, A to Z. They match in any case, and are shown as they were first
spelled. A country can't have a command's name, such as `Help` or `M`.

Each line of a story is shown with as many words as fit in 78 columns on a terminal, where a Chinese
character takes two and a combining accent none. Lines break only at spaces, so a wider word gets a
line to itself.

### When a file is refused
A refused load leaves your game as it was, and gives the first of these reasons that applies:
1. The file can't be read. It may be a pipe, and `load` then waits for its writer.
2. It's too large, which means more than 50,000,000 bytes, whatever they hold. A pipe is refused as
   soon as it has given more than that.
3. A line is faulty, and the reply names the first one.
4. `title`, `from` or `to` is missing.
5. The gift is already delivered.
6. No bare delivery exists.
7. The puzzle's export would be too large to load again. This has the same words as the second.

With `--load`, the reason goes to standard error, and the exit code is 2. `--load` can't accompany a
puzzle number.

## Commas
A comma counts as a space, so `b,c` is `b c`, and `hint 2,` is `hint 2`. There are two exceptions.
- A number after `undo`, `hint`, `play` or `surprise` may have commas just where the game would put
  them in a count. So `undo 1,000` is read, and `undo 1,00` is refused.
- After `load` or `export` and a space, the rest of the line is the file's name, so `export ,c`
  writes a file called `,c`. A comma straight after either word refuses the line.

## What you can rely on
What's proved holds for every map and any number of layers. What's tested has been tried on chosen
and random cases. The proofs about commands begin once a line has been read.

### Borders and deliveries follow the rules
It's proved that a border looks at and changes only the outermost layer, so wrappers come off in
reverse order. Until the gift is delivered, a crossing is allowed just when there's a border that
admits the parcel, and a route is followed up to its first refusal. A gift counts as delivered just
when it's at its address with no layers.

### Every puzzle can be solved
It's proved that every puzzle can be solved in its number of crossings and no fewer, and that
`play`, `next` and `surprise` begin the right puzzle afresh. A surprise takes 12 to 30 crossings,
which is checked on every draw. It's only tested that making one up comes to an end, that it has
seven countries, that random ones vary, and that a number gives the same one in every build.

### Hints are right
It's proved that a hint names a crossing that begins a shortest delivery, gives that delivery's
length, and settles a tie by the alphabet. After you follow it, the next hint's count is one less.
Each crossing of a long hint is the one that a plain hint has to name at its stop. A hint says that
no delivery exists just when none does, and its `undo N` goes back to the last stop that had one.

It's proved that a long hint writes each country as its initial or its whole name, and that the word
which the game picks for a country means that country. It's only tested that the hint prints those
very words, so that typing its whole line takes you there, and that working out a hint comes to an
end.

These proofs, and the one about impossible files below, cover routes of up to 2^56 crossings. A
larger count would stop the program. The worst map that a search found takes about 2^27 crossings to
shed one layer.

### Trying something costs nothing
It's proved that `undo N` gives back exactly the parcel of N crossings ago, and `restart` the one
that was posted. A refused crossing, a hint, any other question, undoing too many crossings, an
unknown puzzle number, a refused load and any export all leave your game as it was.

### You're shown the parcel that you have
Apart from spaces and line breaks, it's proved that the layers which are drawn are the parcel's own,
from the outside in. That covers `look`, `layers`, each stop on a route, an undo, a restart and a
new puzzle. The rest of each reply is only tested, such as the map, the exits, the reason for a
refusal, a puzzle's stated length, the congratulations and where a story's lines break.

### The game does what you typed
It's proved that the game is given the command that was just read, and that its reply is printed.
Once a word has been picked out of a route, it's proved that a country's whole name means that
country. Turning a whole line into a command is only tested, as are numbers, commas, the reason
given when a line can't be read, that each command is passed on just once, and the exit codes 0, 1
and 2.

### A loaded puzzle is the one in its file
It's proved that an accepted load starts the puzzle that was made from that file. Once a line has
been split into its parts and accepted, it's proved that the puzzle gets the start, address, layers
or border that it gives, and that there are no other borders. If every line is accepted and nothing
is missing, the puzzle is called delivered or impossible just when it is. Splitting a file into
lines and words, and taking in each one, is only tested. So are which lines are faulty and why, the
title, the story, the spelling that's shown and `--load`.

It's proved that an export is made from the puzzle as it began. Its text is only tested, and so is
that loading it gives the same map, parcel and hints. That a loaded puzzle's export is within the
size limit is checked on every load.

### Your files are safe
It's proved that the game writes a file only through a call that needs the name to be free, and
reads one by its name only through a call that stops at 50,000,000 bytes. It's only tested that an
existing file is then left alone, even when two games export at once, that a file at the limit fits
in memory, and that one byte more is refused as too large.

## Working on it
`stet prove --thorough` proves the claims, and `stet test --thorough --scripts` runs the tests.
NOTES.md has the rules that must always hold, and the finer ones that this page leaves out. As it
runs, the program also checks its indexes and sums, that no border is listed twice, and that the
countries have names and are in the order of the alphabet.

- src/command.stet reads a line, and `Game.respond` in src/game.stet answers it.
- src/guide.stet works out hints. It doesn't search through parcels, so finding the next crossing
  takes time in step with the number of layers, and finding the next 50 takes about twice as long.
  Finding how far to undo repeats that for about 20 earlier stops after a million crossings.
- src/puzzle_file.stet and src/draft.stet make a puzzle from a file.
- A file whose name ends in `_spec` defines terms for claims, and one that ends in `_proof` has
  lemmas, and rules that exist only to be proved.
- src/sittings/ plays whole sittings word for word. A model player (src/player.tests) checks the
  replies in random games, and a model author (src/author.tests) types random files.
- The scripts in test/ run the built program on large inputs, such as a million layers and a 32 GB
  file.
