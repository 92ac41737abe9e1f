#!/usr/bin/env python3
# Plays the built program through pipes as a person would, reading each hint before typing the move.
import os
import re
import signal
import subprocess

signal.alarm(60)  # A reply that's held back in a buffer would hang this.
game = subprocess.Popen([os.environ["PROGRAM"]], stdin=subprocess.PIPE, stdout=subprocess.PIPE)


def say(line, until):
    game.stdin.write(line + b"\n")
    game.stdin.flush()
    for reply in game.stdout:
        if found := re.match(until, reply):
            return found
    raise AssertionError(f"the game ended after {line}")


say(b"\xff\x1b[2J", rb"No country or command is called [^\x1b]*$")
for choice in [b"play 8", b"surprise"]:
    par = int(say(choice, rb"It can be done in (\d+)")[1])
    for left in range(par, 0, -1):
        country = say(b"hint", rb"Hint: go to (\w+)\. .* takes %d crossing" % left)[1]
        say(country, rb"From " if left > 1 else rb"Delivered, bare, in %d crossings" % par)

say(b"quit", rb"The post office is closed")
assert game.wait() == 0
