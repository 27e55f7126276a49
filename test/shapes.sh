#!/bin/sh
# However a file's lines lie against one another, the right answer comes promptly. Each file here has
# 100,000 lines or more, and takes a second or two. It would take far longer than the limit
# if any part of the program compared each line or piece with every other.
set -eu

count=100000
limit=30

# Writes a well that is $count feet deep. Each of the kinds in $1 has $count lines, which lie in the
# shape $2 and come in the order $3. Any other kind has one line, for the whole depth.
write_well() {
  awk -v n=$count -v many="$1" -v shape="$2" -v order="$3" '
    function span(i) {
      if (shape == "end_to_end") return i " " i + 1
      if (shape == "apart") return i ".5 " i + 1
      if (shape == "from_ground") return 0 " " i + 1
      if (shape == "to_bottom") return i " " n
      if (shape == "nested") return sprintf("%.1f %.1f", i / 2, n - i / 2)
      if (shape == "staggered") return sprintf("%.1f %.1f", i / 2, (n + i + 1) / 2)
      if (shape == "repeated") return 0 " " n
    }
    function lines(kind, ending,   k, i) {
      if (!index(many, kind)) { print kind, 0, n, ending; return }
      for (k = 0; k < n; k++) {
        i = order == "down" ? k : order == "up" ? n - 1 - k : k * 7919 % n
        print kind, span(i), ending
      }
    }
    BEGIN {
      print "units us\nbag gravel 0.5 waste 15%"
      lines("hole", 10); lines("casing", 6); lines("screen"); lines("gravel")
    }' > well
}

# Prints the faults of such a well, from the top down.
faults() {
  awk -v n=$count -v many="$1" -v shape="$2" '
    function fault(kind, words) { if (index(many, kind)) print "  from " depths " ft, " words }
    BEGIN {
      if (shape == "end_to_end") exit
      if (shape == "apart") {
        # Each kind is missing from the upper half of each foot.
        for (i = 0; i < n; i++) {
          depths = i " to " i ".5"
          fault("hole", "no hole diameter is given")
          fault("casing", index(many, "screen") ? "no casing diameter is given" \
            : "a screen has no casing line to give its diameter")
          if (many == "gravel") fault("gravel", "the annulus is unfilled")
        }
        exit
      }
      depths = shape == "from_ground" ? "0 to " n - 1 : shape == "to_bottom" ? "1 to " n \
        : shape == "repeated" ? "0 to " n : "0.5 to " n - 1 ".5"
      fault("hole", "more than one hole diameter is given")
      fault("casing", "more than one casing diameter is given")
      fault("gravel", "the annulus is filled more than once")
    }'
}

is_right() {
  if [ -s expected ]; then
    [ "$code" = 1 ] && [ ! -s out ] && tail -n +2 err | cmp -s - expected
  else
    # pi / 4 x (100 - 36) / 144 x 100,000 is 34,906.585 cubic feet.
    [ "$code" = 0 ] && grep -Eq '^gravel +34906\.59 +15 +40142\.58 +0\.5 +80286$' out
  fi
}

try() {
  write_well "$@"
  faults "$@" > expected
  code=0
  timeout $limit "$PROGRAM" well > out 2> err || code=$?
  [ "$code" != 124 ] || { echo "$*: no answer in $limit s"; exit 1; }
  is_right || { echo "$*: a wrong answer, with exit code $code: $(head -n 3 err)"; exit 1; }
}

for shape in end_to_end apart from_ground to_bottom nested staggered repeated; do
  try hole $shape down
  try casing $shape up
  try screen $shape scrambled
  try gravel $shape scrambled
  try hole,casing,screen,gravel $shape scrambled
done
