#!/bin/sh
# Runs the built program on far more lines, and far larger numbers, than any real well has.
set -eu

# 10,000 lines. Each foot has its own hole, casing and layer, and every third has a screen.
awk 'BEGIN {
  print "units us\nbag gravel 0.5 waste 15%"
  for (top = 2999; top >= 0; top--) {
    print "hole", top, top + 1, 10
    print "casing", top, top + 1, 6
    print "gravel", top, top + 1
    if (top % 3 == 0) print "screen", top, top + 1
  }
}' > long
"$PROGRAM" long > out
[ "$(grep -c ' 0\.35' out)" = 3000 ]
grep -Eq '^gravel +1047\.20 +15 +1204\.28 +0\.5 +2409$' out

# The largest and smallest numbers that a file can hold.
largest=9223372036854.775807
cat > wide <<END
units metric
hole 0 $largest $largest
casing 0 $largest 0.000001
grout 0 $largest
bag grout 0.000001 waste $largest%
END
"$PROGRAM" wide > out
grep -Eq '^grout .* 56839308889954741175662675347398542652176700154055173$' out

# A caliper log of a 1,000 m hole, with a diameter for each centimeter. It takes under a second.
awk 'BEGIN {
  print "units metric\nbag grout 25 waste 10%\ncasing 0 1000 150\ngrout 0 1000"
  for (cm = 0; cm < 100000; cm++) print "hole", cm / 100, (cm + 1) / 100, 250 + cm % 2 * 10
}' > caliper
timeout 20 "$PROGRAM" caliper > out || { echo "the caliper log ended with $?"; exit 1; }
grep -Eq '^grout +33418\.70 +10 +36760\.57 +25 +1471$' out

# Readings that were all entered from the ground, so that each line overlaps every other.
awk 'BEGIN {
  print "units us\nbag grout 1 waste 10%\ngrout 0 10000"
  for (foot = 1; foot <= 10000; foot++) print "hole 0", foot, 10 "\ncasing 0", foot, 6
}' > overlapping
code=0
timeout 20 "$PROGRAM" overlapping 2> err || code=$?
[ "$code" = 1 ] || { echo "the overlapping lines ended with $code"; exit 1; }
diff - err <<END
annulus: the design is rejected:
  from 0 to 9999 ft, more than one hole diameter is given
  from 0 to 9999 ft, more than one casing diameter is given
END

# 50,000 layers of gravel over open hole, and below the last a stretch with 50,000 diameters.
awk 'BEGIN {
  print "units us\nbag gravel 0.5 waste 10%\ncasing 0 0.5 6"
  for (foot = 0; foot < 100000; foot++) print "hole", foot, foot + 1, 10 + foot % 2
  for (foot = 0; foot < 50000; foot++) print "gravel", foot, foot ".5"
}' > undermined
code=0
timeout 20 "$PROGRAM" undermined 2> err || code=$?
[ "$code" = 1 ] || { echo "the gravel over open hole ended with $code"; exit 1; }
awk 'BEGIN {
  print "annulus: the design is rejected:"
  words = "ft, the hole is left open under gravel, which would fall in"
  for (foot = 0; foot < 49999; foot++) print "  from", foot ".5", "to", foot + 1, words
  print "  from 49999.5 to 100000", words
}' | cmp - err

# 100,000 layers of seal, with a stretch below each for the rest line to fill.
awk 'BEGIN {
  print "units us\nbag seal 0.5 waste 0%\nbag grout 1 waste 0%\nrest grout"
  print "hole 0 100000 10\ncasing 0 100000 6"
  for (foot = 0; foot < 100000; foot++) print "seal", foot, foot ".5"
}' > striped
timeout 20 "$PROGRAM" striped > out || { echo "the striped well ended with $?"; exit 1; }
[ "$(grep -Ec ' grout +0\.18$' out)" = 100000 ]
grep -Eq '^grout +17453\.30 +0 +17453\.30 +1 +17454$' out

# 50,000 thin rows of gravel, and below the casing 50,000 rows of grout.
awk 'BEGIN {
  print "units us\nbag gravel 0.5 waste 0%\nbag grout 1 waste 0%"
  print "casing 0 50000 6\ngravel 0 50000\ngrout 50000 100000"
  for (foot = 0; foot < 100000; foot++) print "hole", foot, foot + 1, 7
}' > doubtful
timeout 20 "$PROGRAM" doubtful > out || { echo "the doubtful well ended with $?"; exit 1; }
sed '1,/^Check before you load$/d' out > cautions
awk 'BEGIN {
  words = "ft, the ring is under 1 in thick; check both diameters"
  for (foot = 0; foot < 50000; foot++) print "  from", foot, "to", foot + 1, words
  print "  from 50000 to 100000 ft, the hole is plugged, and no screen lets water in"
  print "  no seal or grout keeps surface water out of the well"
}' | cmp - cautions
