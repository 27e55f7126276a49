#!/bin/sh
# Runs the built program on far more lines, and far larger numbers, than any real well has.
set -eu

# 10,000 lines. Each foot has its own hole, casing and layer, and every third has a screen.
awk 'BEGIN {
  print "units us\nbag gravel 0.5 waste 15%"
  for (top = 2999; top >= 0; top--) {
    print "hole", top, top + 1, 10
    print "casing", top, top + 1, 6
    print "gravel", top, top + 1
    if (top % 3 == 0) print "screen", top, top + 1
  }
}' > long
"$PROGRAM" long > out
[ "$(grep -c ' 0\.35' out)" = 3000 ]
grep -Eq '^gravel +1047\.20 +15 +1204\.28 +0\.5 +2409$' out

# The largest and smallest numbers that a file can hold.
largest=9223372036854.775807
cat > wide <<END
units metric
hole 0 $largest $largest
casing 0 $largest 0.000001
grout 0 $largest
bag grout 0.000001 waste $largest%
END
"$PROGRAM" wide > out
grep -Eq '^grout .* 56839308889954741175662675347398542652176700154055173$' out
