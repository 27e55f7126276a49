# Reviews

## 2027-01-06, at 8e9aa95
**No bug found.**

### Tried
- The 24 given cases, which all match.
- 6,000 generated wells against a model written for this review, in exact fractions. They had shuffled lines, both units, fractional depths, up to three outer casings, and either `rest` line or none. The 2,606 reports agreed on each filled row's material and volume, and on the bags to buy. The 3,394 rejections agreed on each fault and its depths.
- Odd numbers (commas, signs, fractions, exponents, seven places, the largest and one above it), odd text (CR, CR LF, a byte order mark, UTF-16, tabs, no-break spaces, control characters), and outer casings named `rest`, `outside` and `grout`.
- examples/farm.well cut short at every byte, given twice over, read through a link and a pipe, and its report fed back in. Also a folder, a missing file, and output that's full or closed.
- 100,000 layers, overlapping layers, outer casings, unknown names and wrong lines, a 10 MB number and a 20 MB comment. None took more than 1.1 s or about 155 MB.

### For the owner to decide
Each of these follows the ticket, README.md or NOTES.md, so none is a bug, but each could hurt a driller. All exit with 0, and get no caution unless one is named. "The farm well" is examples/farm.well.

1. **`rest seal` can plug a screen.** In the farm well, put `rest seal` for the grout line, and mistype the gravel as `gravel 145 162`. Clay goes against the screen from 162 to 175 ft, with only a caution. Should seal that no layer line asked for be rejected there, as grout is?
2. **A `rest` line hides a mistyped or lost line.** In the farm well, put `rest grout` for the grout line, and `seal 14 14.5` for `seal 140 145`. Grout then lies straight on the gravel, and the list has 1 bag of seal, not 3. Likewise, a file with its `bag` and `rest grout` lines first, cut off before its screen and gravel lines, is grouted from top to bottom. Should grout directly on gravel, or a well with neither a screen nor open hole, get a caution?
3. **Grout may stop a hair short of a screen.** In the farm well, use `rest grout` and `gravel 154.99 182` as the only fill. Grout ends ⅛ in above the screen. Should there be a least clearance?
4. **Grout outside an outer casing may end right at a screen.** Give `hole 0 100 16`, `casing 0 100 6`, `outer a 80 12 11`, `screen 80 100`, `gravel 70 100` and `rest grout`. The outer ring's grout stands on the gravel around the screen, level with the screen's top. In the main ring that gets a caution. Should it here?
5. **A wrong bag inside the limits leaves the driller short.** In the farm well, `bag gravel 5` for `0.5` gives 4 bags, not 34. In a metric job, 25 kg given as 25 L passes too. Should the limits of 10 cu ft and 300 L be lower?
6. **Any thickness of seal holds gravel up.** Give `hole 0 200 10`, `casing 0 100 6`, `gravel 70 100`, `seal 100 100.000001` and `rest grout`. It gets just the caution for open hole. Should a plug need a least thickness?
7. **A pipe that can't be lowered into place is accepted.** Give `hole 0 50 6`, `hole 50 100 12`, `casing 0 50 4`, `casing 50 100 8` and `rest grout`. The 8 in pipe would have to pass the 6 in hole. Should that get a caution?
