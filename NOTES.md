# Notes

## Open questions about the spec
None.

## Rules that must always hold
1. I'm never short: each ring's bags cover its own true volume and my allowance for waste. Nor am I told to buy a whole bag more than that ring takes.
2. Every depth of a ring is figured with its own wall's diameter and its pipe's outside diameter there, even within one layer.
3. Every ring is filled exactly once along its whole pipe, or the design is rejected with the depths named. So is one that fills the hole below the casing twice.
4. A design that puts grout against any part of a screen is rejected, whether a layer line or `rest grout` puts it there.
5. A rejection names all the depths at fault and no others, and a sound design is never rejected.
6. A line that can't be understood is never skipped or guessed at. I get no shopping list until it's mended.
7. I never get a shopping list for gravel that lies directly on open hole, unless the casing stands on a ledge.
8. Every well without outer casings or a `rest` line gets the same report or rejection as it did before they could be entered, apart from the cautions for a thin ring, a plugged hole and no surface seal, and the refusal of a number that ends in its point.
9. With a `rest` line, I'm never told that the annulus is unfilled.
10. A `rest` line never replaces or doubles a layer that I wrote.
11. Every file without a `rest` line gets the same report or rejection as it did before one could be entered, with the same exceptions.
12. I never get a shopping list in which a `rest` line puts anything against a screen.
13. A caution changes no figure and no exit code.

## Other rules
- A design is also rejected, with the depths named, where the hole or the casing has no diameter or more than one, where a pipe is as wide as its wall, where a screen lies outside the casing lines, where fill outside an outer casing runs below that pipe's end, and where an outer casing goes below the casing's end.
- The hole needs one diameter down to the deepest depth in the file, which may be that of an outer casing or its fill. A missing or doubled one is named once, among the main ring's faults.
- A ring is called unfilled only where it has a wall. Where its wall is a hole with no diameter, the missing diameter is named instead.
- The casing's end is the bottom of its deepest line. Where the main ring's wall just below it, or the casing just above it, has no diameter or more than one, there's no ledge.
- Faults are listed from the top down. Among those that start at one depth, the outermost ring's come first and the main ring's last. An outer ring's are in the order: as wide as the hole, doesn't fit, unfilled, filled twice, fill below the pipe's end, below the casing's end. In the main ring, open hole under gravel comes last.
- Grout may end exactly at either end of a screen, with a caution, which comes first among those of the row below that depth. There's no least clearance, since codes differ, so grout that stops short of a screen by any distance gets none.
- A `seal` line against a screen is accepted, with a caution. So is a screen inside an outer casing, whose caution names the innermost one and comes after the one for seal. Grout in the main ring is still rejected there.
- Fill outside an outer casing touches no screen, so it gets no fault or caution about one.
- A `rest` line fills the main ring wherever there's a casing line, even where the hole has no diameter. It puts nothing in a gap between casing lines.
- Two casing diameters at one depth are rejected. A pipe around the casing needs an `outer` line.
- Each pipe is compared only with its wall at its own depth.
- Two layers that overlap in one ring fill the annulus twice, even if they're the same material or below the pipe's end. Screens may overlap each other.
- A negative depth is a mistake. Casing that stands above the ground is entered from 0.
- A number with more than six places is a mistake, and is never rounded. So is one with an exponent, such as 1e8, and one above 9,223,372,036,854.775807, which can't be held. The message asks for at most 12 digits before the point, since those always fit.
- A line ends with LF or CR LF. Any other line break inside a comment, such as a lone CR, is a mistake, since what follows it may look like a line of its own.
- A second `units` or `rest` line, or a second `bag` line for a material, is a mistake. Only an earlier line that could be read counts as the first.
- A `bag` line for a material that isn't used is ignored. One that's needed only by a `rest` line with nothing left to fill is never questioned.
- An `outer` line is a mistake if it repeats the name or the bottom of any earlier one that could be read, even one that's a repeat itself.
- After `outside`, a word that can't be a name is a mistake in that line. Names with no `outer` line are listed last among the missing lines, once each, in the order of their first use.
- Every line with a mistake is listed at once. Missing lines are listed only when the others are right, and the design is judged after that.
- Mistakes and rejections go to standard error. Cautions end the report, and don't change the exit code. A caution about depths is given for each row that it applies to, while neighboring faults are joined.
- Unlikely figures are questioned, but still used as given. Those cautions come before the others: the one on the units, given once, and then one for each bag that any ring uses, in the order gravel, seal, grout.
