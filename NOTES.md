# Notes

## Open questions about the spec
None.

## Rules that must always hold
1. I'm never short: the bags cover the true volume and my allowance for waste. Nor am I told to buy a whole bag more than that takes.
2. Every depth is figured with its own hole diameter and the casing's outside diameter there, even within one layer.
3. A design that leaves any of the annulus unfilled, or fills any of it twice, is rejected.
4. A design that puts grout against any part of a screen is rejected.
5. A rejection names all the depths at fault and no others, and a sound design is never rejected.
6. A line that can't be understood is never skipped or guessed at. I get no shopping list until it's mended.
7. I never get a shopping list for gravel that lies directly on open hole, unless the casing stands on a ledge.

## Other rules
- A design is also rejected, with the depths named, where the hole or the casing has no diameter or more than one, where the casing is as wide as the hole, and where a screen lies outside the casing lines.
- The casing's end is the bottom of its deepest line. Where the hole just below it, or the casing just above it, has no diameter or more than one, there's no ledge.
- Faults are listed from the top down. Open hole under gravel comes last among those that start at one depth.
- Grout may end exactly at either end of a screen, with a caution. There's no least clearance, since codes differ, so grout that stops short of a screen by any distance gets none.
- Seal against a screen is accepted, with a caution.
- Two casing diameters at one depth are rejected, which rules out a surface casing around the main one.
- Casing is compared only with the hole at its own depth.
- Two layers that overlap fill the annulus twice even if they're the same material. Screens may overlap each other.
- A negative depth is a mistake. Casing that stands above the ground is entered from 0.
- A number with more than six places is a mistake, and is never rounded. So is one with an exponent, such as 1e8, and one above 9,223,372,036,854.775807, which can't be held. The message asks for at most 12 digits before the point, since those always fit.
- A line ends with LF or CR LF. Any other line break inside a comment, such as a lone CR, is a mistake, since what follows it may look like a line of its own.
- A second `units` line, or a second `bag` line for a material, is a mistake. A `bag` line for a material that isn't used is ignored.
- Every line with a mistake is listed at once. Missing lines are listed only when the others are right, and the design is judged after that.
- Mistakes and rejections go to standard error. Cautions end the report, and don't change the exit code. A caution about depths is given for each row that it applies to, while neighboring faults are joined.
- Unlikely figures are questioned, but still used as given. Those cautions come before the others: the one on the units, given once, and then one for each bag that's used, in the order gravel, seal, grout.
