#!/bin/sh
# Wraps the cuckoo clock in 300,000 layers, asks the built program for hints, and delivers it.
set -e

repeat() { yes "$2" | head -n "$1"; }

{
  # It starts in 2 layers. A northern lap adds 3, and a southern lap takes off 4.
  repeat 99999 'b c a'
  echo d          # 299,999 layers can't come out even.
  echo hint
  echo undo
  echo hint       # Three more laps will do it.
  repeat 3 'b c a'
  echo d
  repeat 75002 'e f g d'
} | "$PROGRAM" 4 | grep -E '^(Hint|Type "undo|Delivered|Refused)' > got

cat > expected <<'END'
Hint: no bare delivery exists from here, by any route.
Type "undo 1" to go back to the last stop that had one.
Hint: go to Bobbin. The shortest delivery from here takes 300,018 crossings.
Delivered, bare, in 600,015 crossings! It can be done in 15.
END
diff expected got
