# Reviews

## 2027-01-06, at 8e9aa95
**No bug found.**

### Tried
- The 24 given cases, which all match.
- 6,000 generated wells against a model written for this review, in exact fractions. They had shuffled lines, both units, fractional depths, up to three outer casings, and either `rest` line or none. The 2,606 reports agreed on each filled row's material and volume, and on the bags to buy. The 3,394 rejections agreed on each fault and its depths.
- Odd numbers (commas, signs, fractions, exponents, seven places, the largest and one above it), odd text (CR, CR LF, a byte order mark, UTF-16, tabs, no-break spaces, control characters), and outer casings named `rest`, `outside` and `grout`.
- examples/farm.well cut short at every byte, given twice over, read through a link and a pipe, and its report fed back in. Also a folder, a missing file, and output that's full or closed.
- 100,000 layers, overlapping layers, outer casings, unknown names and wrong lines, a 10 MB number and a 20 MB comment. None took more than 1.1 s or about 155 MB.

### For the owner to decide
Each of these follows the ticket, README.md or NOTES.md, so none is a bug, but each could hurt a driller. All exit with 0, and get no caution unless one is named. "The farm well" is examples/farm.well.

1. **`rest seal` can plug a screen.** In the farm well, put `rest seal` for the grout line, and mistype the gravel as `gravel 145 162`. Clay goes against the screen from 162 to 175 ft, with only a caution. Should seal that no layer line asked for be rejected there, as grout is?
2. **A `rest` line hides a mistyped or lost line.** In the farm well, put `rest grout` for the grout line, and `seal 14 14.5` for `seal 140 145`. Grout then lies straight on the gravel, and the list has 1 bag of seal, not 3. Likewise, a file with its `bag` and `rest grout` lines first, cut off before its screen and gravel lines, is grouted from top to bottom. Should grout directly on gravel, or a well with neither a screen nor open hole, get a caution?
3. **Grout may stop a hair short of a screen.** In the farm well, use `rest grout` and `gravel 154.99 182` as the only fill. Grout ends ⅛ in above the screen. Should there be a least clearance?
4. **Grout outside an outer casing may end right at a screen.** Give `hole 0 100 16`, `casing 0 100 6`, `outer a 80 12 11`, `screen 80 100`, `gravel 70 100` and `rest grout`. The outer ring's grout stands on the gravel around the screen, level with the screen's top. In the main ring that gets a caution. Should it here?
5. **A wrong bag inside the limits leaves the driller short.** In the farm well, `bag gravel 5` for `0.5` gives 4 bags, not 34. In a metric job, 25 kg given as 25 L passes too. Should the limits of 10 cu ft and 300 L be lower?
6. **Any thickness of seal holds gravel up.** Give `hole 0 200 10`, `casing 0 100 6`, `gravel 70 100`, `seal 100 100.000001` and `rest grout`. It gets just the caution for open hole. Should a plug need a least thickness?
7. **A pipe that can't be lowered into place is accepted.** Give `hole 0 50 6`, `hole 50 100 12`, `casing 0 50 4`, `casing 50 100 8` and `rest grout`. The 8 in pipe would have to pass the 6 in hole. Should that get a caution?

## 2027-01-06, at b3bcac0
**No bug found.** This review looked where the one above didn't.

### Tried
- The parts that aren't proved, on 30,000 generated files against a new model. They had many tied depths, ledges, up to five outer casings, and figures at each caution's limit and a millionth past it.
  - The 11,716 reports matched byte for byte, including layout, row breaks and every kind of caution.
  - So did the 6,306 rejections, including the order and joining of every kind of fault.
  - The 11,978 refused files had the right lines blamed, or the right missing lines in the right order.
  - Shuffling the lines changed no report or rejection.
- "The same as before", against real builds of the older program. 9,009 wells with no `rest` line got the same output and exit code from 6d3f4b5, and 4,684 with no `outer` line either got the same from ed26c32.
- 33 volumes within a hair of a whole bag. None left the driller short. README.md's figure for pi can add a bag when the margin is under 2 parts in 10^19, as with `hole 0 4738.167652 25`, `casing 0 4738.167652 7`, `rest grout` and `bag grout 14885.392687 waste 0%`, which gets 2 bags for 1. No real job is that close, so the model uses that figure too.
- The command line: no file, two files, `--`, unknown options, files named `-`, `-x` and `help`, names with a line break or invalid UTF-8, `..` through a link, closed standard input, and a pipe that stalls for 35 s.
- Broken UTF-8 at a comment's end, `50#` for pounds, and 1 MB of random bytes, whose messages had no control characters.
- A screen with 400,000 cautions (0.8 s), a million hole lines (2.8 s, 436 MB), and a name of a million letters.

### For the owner to decide
These add to the seven above. None breaks a stated rule, but each could hurt a driller. All exit with 0 and get no caution.

8. **A file cut off inside its last number leaves the driller short.** Move the farm well's `hole 20 182 9.875` to the end, and cut the file off after `9.`. The list has 27 bags of gravel and 37 of grout, not 34 and 48. Should a number that ends in a point be a mistake, or a last line with no line break get a caution?
9. **A well with no seal or grout at all is accepted.** Give `hole 0 100 10`, `casing 0 100 6`, `screen 80 100` and `gravel 0 100`. Surface water has a path straight to the screen. Adding `rest grout` changes nothing. Should gravel from the ground to a screen get a caution?
10. **Grout may fill all of a bedrock well's open hole.** Give `hole 0 100 10`, `hole 100 300 6`, `casing 0 100 6`, and `grout 0 300` for `grout 0 100`. That plugs the well, though it has no screen. Should a well that's left with no way in for water get a caution? See also 2.
11. **A ring too thin to fill is accepted.** In the farm well, mistype the hole's 9.875 as 6.875. That leaves ⅛ in around the pipe, and the list has 15 bags of grout, not 48. Should a very thin ring get a caution?
12. **Waste given as a fraction passes if it has a percent sign.** In the farm well, `waste 0.2%` for `20%` gives 40 bags of grout, not 48. Should waste between 0 and 1% be questioned?
