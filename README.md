# annulus

Works out the gravel, clay seal and cement grout around a well's casing, and the bags to buy. It rejects a design that leaves part of the annulus unfilled, fills it twice or puts grout against a screen.

    stet build
    tmp/main examples/farm.well

That reads this file:

```
# A screened farm well. Depths are in feet, and diameters in inches.
units us

#       top  bottom  diameter
hole      0      20  12.25
hole     20     182  9.875
casing    0     150  6.625    # the outside width of 6 inch pipe
casing  150     180  4.5
screen  155     175

grout     0     140
seal    140     145
gravel  145     182

# The cubic feet that one bag fills, once it's mixed and placed
bag grout   1.18  waste 20%
bag seal    0.7   waste 10%
bag gravel  0.5   waste 10%
```

and prints:

```
Volumes by depth
From   To   Hole  Casing  Material  Volume
  ft   ft     in      in             cu ft
   0   20  12.25   6.625  grout      11.59
  20  140  9.875   6.625  grout      35.10
 140  145  9.875   6.625  seal        1.47
 145  150  9.875   6.625  gravel      1.47
 150  155  9.875     4.5  gravel      2.11
 155  175  9.875     4.5  gravel      8.43  screen
 175  180  9.875     4.5  gravel      2.11
 180  182  9.875    none  gravel      1.07

Bags to buy
Material  Volume  Waste  With waste  Per bag  Bags
           cu ft      %       cu ft    cu ft
gravel     15.17     10       16.69      0.5    34
seal        1.47     10        1.61      0.7     3
grout      46.68     20       56.02     1.18    48
```

With `-` for the file, it reads standard input. Here the grout starts too low and runs too deep:

```
$ sed 's/^grout .*/grout 3 157.5/' examples/farm.well | tmp/main -
annulus: the design is rejected:
  from 0 to 3 ft, the annulus is unfilled
  from 140 to 157.5 ft, the annulus is filled more than once
  from 155 to 157.5 ft, grout is against a screen
```

It exits with 0 for a report, 1 for a rejected design, 2 for a file that can't be read or has a mistake, and 3 if the report couldn't be written.

## The file
Lines may come in any order, capitals don't matter, and `#` starts a comment. Numbers are decimals with up to six places, so write 6⅝ as 6.625. Depths are measured down from the ground.

| Line | What it gives |
|-|-|
| `units us` or `units metric` | Depths in feet, diameters in inches and volumes in cubic feet, or else meters, millimeters and liters. |
| `hole TOP BOTTOM DIAMETER` | The drilled hole. It needs one diameter at each depth, from 0 to the deepest in the file. |
| `casing TOP BOTTOM OUTSIDE_DIAMETER` | The pipe, from 0 to its end, **including its screens**. Give the outside width, not the nominal size. |
| `screen TOP BOTTOM` | A slotted stretch of the casing. If it has a width of its own, give it a casing line of its own. |
| `gravel TOP BOTTOM`, and the same for `seal` and `grout` | A layer. Below the casing, it fills the whole hole. |
| `bag MATERIAL VOLUME waste PERCENT%` | The volume that one bag fills, and how much extra to allow. Each material that's used needs one. |

Each printed volume is rounded up by itself, so the rows may add up to a little more than the total. Bags are counted from the exact total.

## What's proved and what's tested
Proved, for every design, from the point where the file has been read to the point where the figures are laid out:
- A design is rejected exactly when it has one of the faults in src/faults.stet at some depth, and the rejection has all those depths and no others.
- An accepted design has exactly one layer at each depth along its casing, and no grout overlaps a screen.
- Each row's volume, and each material's total, is what you'd get by adding up the ring between the hole and the casing at every depth.
- Each material that's used is ordered, in the fewest bags that hold its volume and its waste. Pi is taken as 3.141592653589793239.
- No report is written unless the file was read without a mistake and the design was accepted.

Only tested: reading the file, the report's wording and layout, its cautions, the joining of neighboring faults into one stretch, the exit codes, and that the figure for pi is above the true one. The tests compare the whole command with a model that works a foot at a time. That the program doesn't crash is also only tested, on damaged files, 10,000 lines and the largest numbers.
