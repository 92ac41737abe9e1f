#!/bin/sh
# Loads and exports on a real disk: folders, links, devices, and a parcel with a million layers.
set -e

mkdir folder
ln -s nowhere dangling
{
  printf 'title: An Onion\nfrom: Home\nto: Shed\nlayers: net'
  yes ' skin' | head -n 999999 | tr -d '\n'
  printf '\nHome -> Shed takes off net\nHome -> Tip adds wax\nShed -> Shed takes off skin\n'
} > onion.txt

"$PROGRAM" --load onion.txt <<END | grep -E '^(==|It can|Hint|Can|Wrote)' > got
shed
load folder
load dangling
load /dev/zero
export folder
export dangling
export $PWD/folder/../copy.txt
hint
load copy.txt
tip
hint
END

cat > expected <<END
== Loaded: An Onion ==
It can be done in 1,000,000 crossings.
Can't load folder: it can't be read.
Can't load dangling: it can't be read.
Can't load /dev/zero: it can't be read.
Can't export: folder already exists.
Can't export: dangling already exists.
Wrote $PWD/folder/../copy.txt.
Hint: go to Shed. The shortest delivery from here takes 999,999 crossings.
== Loaded: An Onion ==
It can be done in 1,000,000 crossings.
Hint: no bare delivery exists from here, by any route.
END
diff expected got
cmp onion.txt copy.txt
test ! -e nowhere
