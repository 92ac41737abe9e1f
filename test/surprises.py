#!/usr/bin/env python3
# Players pass surprise numbers on, so each has to give the same puzzle in every build. This plays
# 200 of them, and checks that their titles, ends, lengths and borders are what they always were.
import hashlib
import os
import re
import subprocess

numbers = [*range(1, 197), 99_999, 2**32, 2**32 + 1, 2**63 - 1]
typed = "".join(f"surprise {number}\n" for number in numbers)
printed = subprocess.run(
    [os.environ["PROGRAM"]], input=typed, capture_output=True, text=True, check=True
).stdout

puzzles = []
for page in printed.split("== Surprise ")[1:]:
    heading = re.match(r"(.*) ==", page)[1]
    par = int(re.search(r"It can be done in (\d+)", page)[1])
    start, address = re.search(r"The parcel is in (\w+), and its address is (\w+)", page).groups()
    borders = re.findall(r"^[* ] (\w*) +-> (\w+) +(.*)$", page, re.MULTILINE)
    countries = {name for border in borders for name in border[:2] if name} | {start, address}
    assert len(countries) == 7 and 12 <= par <= 30 and "GIFT (bare)" in page, page
    puzzles.append((heading, par, start, address, borders))

assert len(puzzles) == len(numbers)
digest = hashlib.sha256(repr(puzzles).encode()).hexdigest()
assert digest == "4d8ec53a8db2be2ab587a1892f6566cb020ccf1fc790ae4b19314cad1ff0cbf4", (
    f"some number now gives another puzzle: {digest}"
)
