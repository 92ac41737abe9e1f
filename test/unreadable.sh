#!/bin/sh
# Input that can't be read, here a folder, ends the game with a message and exit code 1.
"$PROGRAM" < . > /dev/null 2> errors
test $? -eq 1 && grep -q '^wrapped: .*standard input' errors
