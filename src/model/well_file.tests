// Writes the file that describes a well, which is all that the program is given.
import random
import ./wells { Contents, Fill, Stretch, Well, runs, written }

fn lines_for(
  stretches: [Stretch],
  keyword: Str,
  ending: Str,
  is_in: fn(Contents) -> Bool,
) -> List<Text> {
  runs(stretches, stretch => is_in(stretch.has))
    .map(((top, bottom)) => "{keyword} {written(top)} {written(bottom)} {ending}")
}

// Each line is as long as it can be, so layers cross changes of diameter. The lines are shuffled.
pub fn of(well: Well, line_order: u16) -> Text {
  widths = Set.of(well.stretches.flat_map(stretch => stretch.has.holes + stretch.has.pipes))
  var lines: List<Text> = ["units {well.units.name}"]
  for index in 0..2 {
    for width in widths {
      lines += lines_for(
        well.stretches,
        "hole",
        written(width),
        has => has.holes.get(index) == width,
      )
      lines += lines_for(
        well.stretches,
        "casing",
        written(width),
        has => has.pipes.get(index) == width,
      )
    }

    for fill in Fill.all {
      lines += lines_for(well.stretches, fill.name, "", has => has.fills.get(index) == fill)
    }
  }

  for ring, pipe in well.outer_pipes {
    (_, bottom) = runs(well.stretches, stretch => stretch.has.outer[ring].pipes.size > 0)[0]
    lines.push("outer {pipe.name} {written(bottom)} {written(pipe.outside)} {written(pipe.inside)}")
    ending = "outside {pipe.name}"
    for index in 0..2 {
      for fill in Fill.all {
        lines += lines_for(
          well.stretches,
          fill.name,
          ending,
          has => has.outer[ring].fills.get(index) == fill,
        )
      }
    }
  }

  lines += lines_for(well.stretches, "screen", "", has => has.screens.0)
  lines += lines_for(well.stretches, "screen", "", has => has.screens.1)
  if well.rest_line is some(fill) { lines.push("rest {fill.name}") }
  for fill in Fill.all {
    bag = well.bag(fill)
    lines.push("bag {fill.name} {written(bag.size)} waste {written(bag.waste)}%")
  }

  var rng = random.new(line_order)
  rng.shuffle(edit lines)
  lines.join("\n")
}
