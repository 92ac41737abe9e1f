# Wrapped at Every Border

A route puzzle for the terminal. You're mailing a present across fussy little countries, whose
borders add, take off or swap the parcel's outermost wrapper. It has to reach its address with
nothing left around it. There are eight numbered puzzles, and any number of made-up ones.

    stet build
    tmp/main       # starts at the first puzzle
    tmp/main 5     # starts at the fifth

Type a country's name or initial to cross into it, or several on one line. `hint` gives the next
crossing of a shortest delivery, or says that none exists and how far to `undo`. `map` lists the
borders, `surprise` makes up a puzzle, and `help` has the rest. In the first puzzle, `b c d` prints:

    The border into Bobbin adds oilcloth.
        oilcloth > GIFT (1 layer)
    The border into Cruet waves it through.
        oilcloth > GIFT (1 layer)
    The border into Doily takes off oilcloth.
        GIFT (bare)
    Delivered, bare, in 3 crossings! Nobody could do it in fewer.
    Type "next" for another parcel.

Hints don't search through parcels, so they need no limit on depth, and their time grows only in
step with the number of layers. src/guide.stet explains how, and src/guide_proof.stet why it's right.

## What's proved
For any map and any layers:
- A border looks at and changes only the outermost layer, so wrappers come off in reverse order.
- Until the gift is delivered, a crossing is allowed just when there's a border that admits the
  parcel. A refused one changes nothing, and undo gives back exactly the parcel that you had.
- A gift counts as delivered just when it's at its address with no layers.
- A hint's crossing is allowed, and begins a shortest delivery, whose length it gives. After you
  follow it, the next hint's count is one less, down to the delivery.
- A hint says that no delivery exists only when none does (in fewer than 2^63 crossings).
- Every puzzle can be solved in the number of crossings that it states, and no fewer.

## What's only tested or checked
- Tested: reading commands, passing them to the rules above, and wording the replies, including the
  drawing of the layers. So are building a map from its list of borders, and how far a hint says to
  undo.
- Tested: that working out hints and making up a puzzle come to an end. Hints are also compared with
  a plain search on random maps, and the built program is played with 300,000 layers.
- Checked as it runs: indexes and sums. A count of crossings above 2^56 would stop the program.
