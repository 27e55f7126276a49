#!/bin/sh
# Wells with far more outer casings than any real one. Each takes a few seconds. It would take far
# longer than the limit if each ring went through all of the file's lines.
set -eu

count=100000

run() {
  code=0
  timeout 20 "$PROGRAM" "$1" > out 2> err || code=$?
  [ "$code" = "$2" ] || { echo "$1 ended with $code: $(head -n 3 err)"; exit 1; }
}

# Each outer casing is a foot deeper than the one around it, and each ring takes one huge bag.
awk -v n=$count 'BEGIN {
  print "units us\nbag grout 999999999999 waste 0%\ngrout 0", n
  for (k = 0; k < n; k++) {
    i = k * 7919 % n + 1
    print "outer p" i, i, 2 * (n - i) + 3, 2 * (n - i) + 2
    print "grout 0", i, "outside p" i
    print "hole", i - 1, i, 2 * (n - i) + 4
    print "casing", i - 1, i, 1
  }
}' > nested
run nested 0
[ "$(grep -c '^Outside p[0-9]*: bags to load$' out)" = $count ]
grep -Eq "^grout +$((count + 1))\$" out

# One rest line can stand in for all of that grout.
mv out written
{ grep -v '^grout' nested; echo 'rest grout'; } > rest
run rest 0
cmp written out

# Every hole line passes every ring, and so does every outer ring's fill.
awk -v n=$count '
  $1 == "hole" { $2 = 0; $3 = n; $4 = 3 * n }
  $4 == "outside" { $3 = n }
  { print }' nested > overlapping
run overlapping 1
awk -v n=$count 'BEGIN {
  print "annulus: the design is rejected:"
  print "  from 0 to", n, "ft, more than one hole diameter is given"
  for (i = 1; i < n; i++) {
    print "  from", i, "to", n, "ft outside p" i ", the fill runs below the pipe\047s end"
  }
}' | cmp - err

grep -v '^outer' nested > unknown
run unknown 2
[ "$(grep -c 'no outer line for p' err)" = $count ]
