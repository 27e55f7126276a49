# annulus

This command tells a well driller how many bags of gravel, clay seal and cement grout to load. They fill the *annulus*, which is the space between the drilled hole and the pipe, or *casing*, inside it. You describe the well in a short text file, and the command prints the volumes by depth and the bags to buy.

It rejects a design that leaves part of the annulus unfilled, fills it twice, or leaves open hole under gravel. It also rejects one that puts grout against a *screen*, which is a slotted stretch of the casing that lets the water in.

## Running it
Build the command, and give it a well's file:

    stet build
    tmp/main examples/farm.well

That reads this file:

```
# A screened farm well. Depths are in feet, and diameters in inches.
units us

#       top  bottom  diameter
hole      0      20  12.25
hole     20     182  9.875
casing    0     150  6.625    # the outside width of 6 inch pipe
casing  150     180  4.5
screen  155     175

grout     0     140
seal    140     145
gravel  145     182

# The cubic feet that one bag fills, once it's mixed and placed
bag grout   1.18  waste 20%
bag seal    0.7   waste 10%
bag gravel  0.5   waste 10%
```

and prints:

```
Volumes by depth
From   To   Hole  Casing  Material  Volume
  ft   ft     in      in             cu ft
   0   20  12.25   6.625  grout      11.59
  20  140  9.875   6.625  grout      35.10
 140  145  9.875   6.625  seal        1.47
 145  150  9.875   6.625  gravel      1.47
 150  155  9.875     4.5  gravel      2.11
 155  175  9.875     4.5  gravel      8.43  screen
 175  180  9.875     4.5  gravel      2.11
 180  182  9.875    none  gravel      1.07

Bags to buy
Material  Volume  Waste  With waste  Per bag  Bags
           cu ft      %       cu ft    cu ft
gravel     15.17     10       16.69      0.5    34
seal        1.47     10        1.61      0.7     3
grout      46.68     20       56.02     1.18    48
```

With `-` for the file, it reads standard input. Here the grout starts too low and runs too deep:

```
$ sed 's/^grout .*/grout 3 157.5/' examples/farm.well | tmp/main -
annulus: the design is rejected:
  from 0 to 3 ft, the annulus is unfilled
  from 140 to 157.5 ft, the annulus is filled more than once
  from 155 to 157.5 ft, grout is against a screen
```

It exits with 0 for a report, 1 for a rejected design, 2 for a wrong command line or a file that can't be read or has a mistake, and 3 if the report couldn't be written.

## The file
Lines may come in any order, capitals don't matter, and `#` starts a comment. Numbers are decimals with up to six places, so write 6⅝ as 6.625. Depths are measured down from the ground.

A number may start with its point, as `.5` does. One that ends in its point, as in `9.` or `20.%`, is a mistake, since it may have been cut off. A number that's cut off elsewhere, such as `9.8` for `9.875`, can't be noticed.

| Line | What it gives |
|-|-|
| `units us` or `units metric` | Depths in feet, diameters in inches and volumes in cubic feet, or else meters, millimeters and liters. |
| `hole TOP BOTTOM DIAMETER` | The drilled hole. It needs one diameter at each depth, from 0 to the deepest in the file. |
| `casing TOP BOTTOM OUTSIDE_DIAMETER` | The pipe, from 0 to its end, **including its screens**. Give the outside width, not the nominal size. |
| `screen TOP BOTTOM` | A slotted stretch of the casing. If it has a width of its own, give it a casing line of its own. |
| `gravel TOP BOTTOM`, and the same for `seal` and `grout` | A layer around the casing. Below the casing, it fills the whole hole. |
| `outer NAME BOTTOM OUTSIDE_DIAMETER INSIDE_DIAMETER` | A wider pipe around the casing, from the ground to BOTTOM. NAME is ASCII letters and digits, and starts with a letter. No two may have the same name or bottom. |
| `grout TOP BOTTOM outside NAME` or `seal TOP BOTTOM outside NAME` | A layer around that outer casing. Gravel can't go there. |
| `rest grout` or `rest seal` | The material for every stretch along a pipe that no layer line covers. |
| `bag MATERIAL VOLUME waste PERCENT%` | The volume that one bag fills, and how much extra to allow. |

A file needs exactly one `units` line, at least one `hole` line and one `casing` line, and a `bag` line for each material that a layer or `rest` line names. A second `rest` line, or a second `bag` line for a material, is a mistake.

Each pipe is compared only with what's around it at its own depth. Nothing checks whether it can be lowered there, past a narrower hole above.

Each printed volume is rounded up by itself, so the rows may add up to a little more than the total. Bags are counted from the exact total.

## Outer casings
An *outer casing* is a wider pipe, such as a conductor or a surface casing, around the upper part of the well's own. examples/deep.well has a 14 in conductor around its top 40 ft:

```
outer conductor 40 14 13.5
grout 0 40 outside conductor
```

Outer casings nest by depth, the shallowest outermost, with the well's casing innermost. They divide the annulus into *rings*, one around each pipe. A ring's *wall* is the inside of the next pipe out, down to that pipe's bottom, and otherwise the hole. Hole lines still give the drilled hole. Layers without `outside` fill the *main ring*, around and below the well's casing. A well with no outer casing has only that ring.

- Every ring must be filled exactly once along its whole pipe, and each pipe must be narrower than its wall. An outer casing can't go below the casing's end, and its fill can't run below its own end.
- Fill outside an outer casing touches no screen.
- The report has both tables for each ring, outermost first. Where the wall is a pipe, the Hole column gives its inside diameter, and the row ends `in NAME`.
- Each ring's bags are rounded up by themselves, since each is filled on its own day. "Bags to buy" adds them up. In that example, the grout is 25 bags outside the conductor and 149 in the main ring, or 174.

## Filling the rest
A `rest` line fills whatever your layers leave, with seal or with grout, so that you needn't work out those depths. In examples/farm.well, this could stand in for `grout 0 140`, and in examples/deep.well for both grout lines:

```
rest grout
```

It gives its material to every stretch of every ring, along that ring's pipe, that no layer line covers. That includes stretches between layers, and rings with no layer line. It adds nothing below a pipe's end, so open hole stays open.

- Its stretches are ordinary rows in the report. In each ring, they're added to that material's layers before the bags are rounded up.
- If nothing is left to fill, the report is the same as without the line. The material still needs its `bag` line.
- It doesn't skip screens. If the main ring's layers leave any part of one uncovered, even inside an outer casing, either `rest` line gets the design rejected, with the depths named. A `seal` line of your own may lie against a screen.
- Overlapping layers and missing diameters are still rejected.

## Open hole
Below the casing's end, the hole needn't be filled. An open stretch runs down to the next layer, or to the deepest depth in the file.
- If gravel ends exactly at its top, the gravel would fall in. The design is rejected, and the whole stretch is named once.
- The exception is a casing that stands on a ledge and shuts the gravel out: the stretch starts exactly at the casing's end, and the hole just below is no wider than the casing just above.
- Open hole under a ledge, grout or seal is accepted, even with a layer deeper down. No bags allow for it.
- Seal or grout of any thickness holds gravel up.

## Cautions
A report may end with cautions, under "Check before you load". They point out what's allowed but may be a slip, and change no figure and no exit code. They come in the order given here. A figure exactly at a limit gets none.

The first two question a figure. A slip inside their limits, such as 25 kg given as 25 L, can't be noticed.
- **The wrong units.** Some hole line's diameter is over 60 in, or in a metric file under 50 mm. This is said once.
- **A bag's weight for its volume.** The bag of a material that fills something is over 10 cu ft or 300 L. This is said once for each such bag, in the order gravel, seal, grout.

The next five are given for each row of the report that they apply to, ring by ring from the outermost, and from the top down.
- **Grout that meets a screen.** Grout ends exactly at a screen's top, or starts exactly at its bottom. This counts as a caution of the row below that depth. Codes differ on the clearance, so grout that stops short by any distance gets none.
- **Seal against a screen.** A `seal` line lies against part of a screen.
- **Open hole.** The hole below the casing is left open.
- **A screen inside an outer casing.** That pipe shuts the water out. The caution names the innermost one.
- **A thin ring.** The space between a pipe and its wall is under 1 in or 25 mm thick, so their diameters differ by less than 2 in or 50 mm. A report that questions the units gives none of these.

The last two are about the whole well.
- **A plugged hole.** The well has no screen, its hole goes below the casing's end, and seal, grout or both fill all of that stretch. One caution names the stretch.
- **No surface seal.** The well has no outer casing, and no seal or grout lies above the top of its highest screen, or above the casing's end if it has no screen. Any thickness counts, and so does a `rest` line's fill.

## What's proved and what's tested
The compiler proves the following for every input. src/promises.stet gathers the promises about what can't go wrong with a design.

**Reading the file.** src/true_reading.stet says what each line means.
- Every hole, casing, outer, screen and layer line is read as you wrote it. So are the units, the `rest` line's material, the bag volumes and the waste. No line is lost or made up.
- A file is refused exactly when a line can't be understood, a `units`, `rest` or `bag` line is repeated, an `outer` line repeats a name or a bottom, or a needed line is missing. Every wrong line is found, and no other is blamed.

**Judging the design.** src/true_rings.stet says what the rings are and what a `rest` line fills, and src/true_faults.stet what each fault is.
- A design is rejected exactly when some ring has a fault at some depth, and the rejection has all those rings and depths and no others.
- In an accepted design, every depth along every pipe is filled exactly once, by a layer line or else by the `rest` line. No layer outside an outer casing runs below that pipe's end.
- In an accepted design, no grout line of the main ring overlaps a screen line. A gravel or seal line covers every part of each screen, so a `rest` line puts nothing there.
- With a `rest` line, no ring is ever found unfilled. The line hides no other fault, and the only one that it can add is its own grout or seal against a screen.
- Under each layer of gravel in an accepted design is another layer of the main ring, a `rest` line's fill around the casing, the bottom of the hole, or a ledge: a hole no wider than a casing line that ends just there.

**The figures.** src/true_volume.stet says what a volume is.
- Every ring is figured, outermost first. Its rows run without a break from the ground to its pipe's end, or in the main ring to the end of the deepest line. Each has the wall, pipe, material and screen that the file gives that ring at every depth in it.
- Wherever a layer line lies, the row has that line's material, whatever a `rest` line says. A row with no pipe is filled only by a layer line.
- Each row's volume, and each material's total in a ring, is what you'd get by adding up the space between the wall and the pipe at every depth.
- Each material that a ring uses is ordered once for that ring, in the fewest bags that hold its volume there and its waste. No other is ordered. Pi is taken as 3.141592653589793239.
- Each material's bags to buy are the sum of the rings' bags.

**The command.**
- Any input that can be read is either refused or judged. Apart from `--help`, all that goes to standard output is one report, made from the estimate for that input and in its units. A rejection is made from that input's faults, in its units, and goes to standard error.
- The report starts with its tables, and adding the cautions changes nothing in them.
- The exit code is 0 once the report is written, with cautions or without, 1 for a rejection, 2 for a file that can't be read or has a mistake, and 3 if the write fails.
- No input makes it panic, or loop forever while it reads the lines, judges them or writes up the answer. That doesn't cover running out of memory, or say how long it takes.

The proofs stop where figures become text. They say which figures and units src/report.stet is given, but not how it writes them. They also rely on Stet's own libraries for splitting lines and words, reading decimals and large numbers.

**The following are only tested.**
- A report or a rejection has the right words, names of units and layout, with each figure in its own column.
- The right cautions are given, in the right order. The rows break where they should, the faults are in order, and neighboring faults are joined into one stretch.
- The mistakes in a file are printed in the right words, and the right missing lines are listed.
- The input is the file named on the command line, and the figure for pi is above the true one.
- A `rest` line with nothing to fill leaves the report the same, word for word.
- A file with 100,000 lines or outer casings gets a prompt answer, whether they lie end to end or overlap. So does one with the largest numbers.

The tests in src/cases run the command on worked examples, with a file for each subject. Those in src/model compare it with a separate model on generated wells. Those have up to three outer casings or none, either `rest` line or none, both units, the wrong units line, unlikely bags, fractional depths, every fault, overlapping screens, thin rings, no surface seal, ledges, and open or plugged hole below the casing, and every word and figure of the output has to match.

To check all of this, run `stet prove --thorough` and then `stet test --thorough --scripts`.
