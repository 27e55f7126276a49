# Notes

## Open questions about the spec
None.

## Rules that must always hold
1. I'm never short: each ring's bags cover its own true volume and my allowance for waste. Nor am I told to buy a whole bag more than that ring takes.
2. Every depth of a ring is figured with its own wall's diameter and its pipe's outside diameter there, even within one layer.
3. Every ring is filled exactly once along its whole pipe, and the hole below the casing at most once, or the design is rejected. A `rest` line never replaces or doubles a layer that I wrote, and with one I'm never told that the annulus is unfilled.
4. A design is rejected if any part of a screen has grout against it, or anything from a `rest` line.
5. I never get a shopping list for gravel that lies directly on open hole, unless the casing stands on a ledge.
6. A rejection names all the depths at fault and no others, and a sound design is never rejected.
7. A line that can't be understood is never skipped or guessed at. I get no shopping list until it's mended.
8. A caution changes no figure and no exit code.

## Other rules
### Reading the file
- A negative depth is a mistake. Casing that stands above the ground is entered from 0.
- A number with more than six places is a mistake, and is never rounded. So is one with an exponent, such as 1e8, and one above 9,223,372,036,854.775807, which can't be held. The message asks for at most 12 digits before the point, since those always fit.
- A line ends with LF or CR LF. Any other line break inside a comment, such as a lone CR, is a mistake, since what follows it may look like a line of its own.
- Only an earlier `units`, `rest` or `bag` line that could be read makes a later one a repeat. The same goes for an earlier `outer` line, even one that's a repeat itself.
- A `bag` line for a material that isn't used is ignored.
- After `outside`, a word that can't be a name is a mistake in that line. Names with no `outer` line are listed last among the missing lines, once each, in the order of their first use.
- Every line with a mistake is listed at once, on standard error. Missing lines are listed only when the others are right, and the design is judged after that.

### Judging the design
- A design is also rejected where the casing has no diameter or more than one, and where a screen lies outside the casing lines. A pipe around the casing needs an `outer` line.
- The deepest depth in the file may be that of an outer casing or its fill. A missing or doubled hole diameter is named once, among the main ring's faults.
- A ring is called unfilled only where it has a wall. Where its wall is a hole with no diameter, the missing diameter is named instead.
- Two layers that overlap in one ring fill the annulus twice, even if they're the same material or below the pipe's end. Screens may overlap each other.
- Grout in the main ring is rejected against a screen even inside an outer casing.
- A `rest` line fills the main ring wherever there's a casing line, even where the hole has no diameter. It puts nothing in a gap between casing lines.
- The casing's end is the bottom of its deepest line. Where the main ring's wall just below it, or the casing just above it, has no diameter or more than one, there's no ledge.
- Faults are listed from the top down, and neighboring stretches with the same fault are joined. Among those that start at one depth, the outermost ring's come first and the main ring's last. An outer ring's are in the order: as wide as the hole, doesn't fit, unfilled, filled twice, fill below the pipe's end, below the casing's end. In the main ring, open hole under gravel comes last.
