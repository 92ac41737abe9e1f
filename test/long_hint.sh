#!/bin/sh
# Asks for the longest hint with a million layers and all 100 borders, and types what it says.
set -e

countries='Ash Birch Cedar Dogwood Elm Fir Gum Ivy Juniper Oak'
{
  printf 'title: An Onion\nfrom: Ash\nto: Oak\nlayers:'
  yes ' skin' | head -n 1000000 | tr -d '\n'
  echo
  for from in $countries; do
    for to in $countries; do
      case "$from $to" in
        'Ash Birch' | 'Birch Ash') echo "$from -> $to takes off skin" ;;
        *) echo "$from -> $to waves it through" ;;
      esac
    done
  done
} > onion.txt

route=$(yes 'b a' | head -n 25 | paste -s -d ' ')
printf 'hint 50\n%s\nhint 1\n' "$route" | "$PROGRAM" --load onion.txt |
  grep -E '^(Hint|    [a-z]( [a-z])*$)' > got

cat > expected <<END
Hint: the shortest delivery from here takes 1,000,001 crossings. Type this next:
    $route
Hint: the shortest delivery from here takes 999,951 crossings. Type this next:
    b
END
diff expected got
